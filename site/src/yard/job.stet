// What a job is made of.
import ../physics/body { Body }
import ../physics/polygon { Polygon }
import ./layout
import ./placement { Placement }

// A concrete wall that stands on the ground.
pub data Block { left: F64, right: F64, height: F64 }

pub fn Block.shape(self) -> Polygon { polygon.between(@left, 0.0, @right, @height) }

// It's smooth, so that whatever gets wedged between two blocks can be pulled out again.
fn Block.body(self) -> Body { Body { ..Body.wall(@shape()), friction: 0.1 } }

// A job earns a star if it's done within `seconds_allowed`, and a night shift ends when they're up.
// If the magnet can't take the blue one by itself, there's a `hint`, which the cab shows.
pub data Job {
  title: Text,
  brief: Text,
  seconds_allowed: Int,
  heap: List<Placement>,
  blocks: List<Block> = [],
  hint: Text? = none,
}

pub fn Job.walls(self) -> List<Body> {
  layout.bounds.map(Body.wall) + @blocks.map(block => block.body())
}
