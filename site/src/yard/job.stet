// What a job is made of, and how its pieces are set out.
import ../physics/body { Body }
import ../physics/contact
import ../physics/polygon { Polygon }
import ../physics/vector { xy }
import ../rules/pieces { Kind, Paint }
import ../rules/shifts { ShiftNumber, loads_in_a_shift }
import ./layout
import ./load { Load }
import ./shapes

// A piece is lowered at `x` until it meets the ground or what was put down before it.
pub data Placement {
  kind: Kind,
  x: F64,
  paint: Paint = :bare,
  degrees: F64 = 0.0,
  is_in_mud: Bool = false,
}

// A concrete wall that stands on the ground.
pub data Block { left: F64, right: F64, height: F64 }

pub fn Block.shape(self) -> Polygon { polygon.between(@left, 0.0, @right, @height) }

// It's smooth, so that whatever gets wedged between two blocks can be pulled out again.
fn Block.body(self) -> Body { Body { ..Body.wall(@shape()), friction: 0.1 } }

pub data Shift { number: ShiftNumber, loads: List<Load> } where loads.size == loads_in_a_shift

// `par` is the time to beat, in seconds. A job that isn't done by lifting the blue one straight up
// has a `tip`, which the cab shows. A night shift's scrap comes in its loads, and not in its heap.
pub data Job {
  title: Text,
  brief: Text,
  par: Int,
  heap: List<Placement>,
  blocks: List<Block> = [],
  tip: Text? = none,
  shift: Shift? = none,
} where shift is none or heap.all(placement => placement.paint != :blue)

pub fn Job.noun(self) -> Str {
  if @shift is none { "job" } else { "shift" }
}

pub fn Job.walls(self) -> List<Body> {
  layout.bounds.map(Body.wall) + @blocks.map(block => block.body())
}

// A body for each placement, in the same order.
pub fn Job.bodies(self) -> List<Body> {
  var obstacles = @walls().flat_map(wall => wall.outline), bodies = List<Body>()
  for placement in @heap {
    body = lowered(placement, obstacles)
    obstacles.extend(body.parts())
    bodies.push(body)
  }

  bodies
}

pub fn lowered(placement: Placement, obstacles: [Polygon], from: F64 = 10.0) -> Body {
  var body = shapes.body(placement.kind)
  body.position = xy(placement.x, from)
  body.angle = placement.degrees.to_radians()

  // Long strides find the place roughly, and short ones finish.
  for stride in [0.2, 0.02] {
    while body.position.y > 0.0 and contact.all_touches(body.parts(), obstacles, 0.0).is_empty() {
      body.position.y -= stride
    }

    body.position.y += stride
  }

  body
}
