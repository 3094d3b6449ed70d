// Where a piece is to go, and how a job's heap or a shift's load is put down there.
import ../physics/body { Body }
import ../physics/contact
import ../physics/polygon { Polygon }
import ../physics/vector { xy }
import ../rules/pieces { Kind, Paint }
import ./layout
import ./shapes

// A piece is lowered at `x` until it meets the ground or what was put down before it.
pub data Placement {
  kind: Kind,
  x: F64,
  paint: Paint = :bare,
  degrees: F64 = 0.0,
  is_in_mud: Bool = false,
}

pub fn at(x: F64, kind: Kind, paint: Paint = :bare, degrees: F64 = 0.0) -> Placement {
  Placement { kind, x, paint, degrees }
}

pub fn in_mud(placement: Placement) -> Placement { Placement { ..placement, is_in_mud: true } }

// Lowering can leave two corners just crossed. A heap is left to settle before anyone sees it,
// which parts them, and only then does its mud set.
pub fn heap_bodies(placements: [Placement], walls: [Body]) -> List<Body> {
  outlines = walls.flat_map(wall => wall.outline)
  one_by_one(placements, [], (placement, scrap) => lowered(placement, outlines + scrap, 10.0))
}

// A load appears in the middle of play, on top of the scrap that's `lying` there. It has no time to
// settle, so each piece is raised until it's inside nothing, and its mud sets at once.
pub fn load_bodies(placements: [Placement], lying: [Body]) -> List<Body> {
  claim result.size == placements.size
  claim every body in result { body.freedom != :gone }

  one_by_one(placements, lying, (placement, scrap) => {
    obstacles = layout.bounds + scrap
    highest = scrap.flat_map(part => part.corners).map(corner => corner.y).max() else 0.0
    var body = lowered(placement, obstacles, highest + shapes.body(placement.kind).radius)
    while body.parts().any(part => obstacles.any(obstacle => part.meets(obstacle))) {
      body.position.y += 0.02
    }

    if placement.is_in_mud { body.freedom = :fixed }
    body
  })
}

// A body for each placement, in the same order. `put_down` is given the parts of the scrap so far.
fn one_by_one(
  placements: [Placement],
  lying: [Body],
  put_down: fn(Placement, [Polygon]) -> Body,
) -> List<Body> {
  var scrap = lying.flat_map(body => body.parts()), bodies = List<Body>()
  for placement in placements {
    body = put_down(placement, scrap)
    scrap.extend(body.parts())
    bodies.push(body)
  }

  bodies
}

fn lowered(placement: Placement, obstacles: [Polygon], from: F64) -> Body {
  var body = shapes.body(placement.kind)
  body.position = xy(placement.x, from)
  body.angle = placement.degrees.to_radians()

  // Long strides find the place roughly, and short ones finish.
  for stride in [0.2, 0.02] {
    while body.position.y > 0.0 and contact.all_touches(body.parts(), obstacles, 0.0).is_empty() {
      body.position.y -= stride
    }

    body.position.y += stride
  }

  body
}
