// Convex polygons, and where two of them touch.
import math { tau }
import ./vector { Vector, xy }

// The corners go counterclockwise. Side i runs from corner i to the next.
pub data Polygon { corners: List<Vector> }

pub fn through(points: [(F64, F64)]) -> Polygon {
  Polygon { corners: points.map(((x, y)) => xy(x, y)) }
}

pub fn between(left: F64, bottom: F64, right: F64, top: F64) -> Polygon {
  through([(left, bottom), (right, bottom), (right, top), (left, top)])
}

pub fn box(width: F64, height: F64) -> Polygon {
  between(-width / 2.0, -height / 2.0, width / 2.0, height / 2.0)
}

// Twelve sides are round enough to roll, and flat enough to come to rest.
pub fn wheel(radius: F64) -> Polygon {
  Polygon { corners: List.filled_by(12, i => xy(radius, 0.0).turned((F64(i) + 0.5) * tau / 12.0)) }
}

pub fn Polygon.placed(self, position: Vector, angle: F64) -> Polygon {
  (cos, sin) = (angle.cos(), angle.sin())
  Polygon { corners: @corners.map(corner => position + corner * cos + corner.across() * sin) }
}

fn Polygon.side(self, i: Int) -> (Vector, Vector) {
  (@corners[i], @corners[(i + 1) % @corners.size])
}

fn Polygon.outward(self, i: Int) -> Vector {
  (from, to) = @side(i)
  (from - to).across().unit()
}

// The point of the outline that's nearest to a target.
pub fn Polygon.nearest(self, target: Vector) -> Vector {
  var best = @corners[0]
  for i in 0..@corners.size {
    (from, to) = @side(i)
    along = to - from
    point = from + along * ((target - from).dot(along) / along.dot(along)).clamp(0.0, 1.0)
    if (point - target).length() < (best - target).length() { best = point }
  }

  best
}

// A place where two polygons touch, or nearly do. `normal` points from the first to the second, and
// `gap` is negative where they overlap.
pub data Touch { at: Vector, normal: Vector, gap: F64 }

// Returns at most two touches, in their order along the surface, with gaps of up to `margin`.
pub fn touches(first: Polygon, second: Polygon, margin: F64) -> List<Touch> {
  (first_side, first_gap) = first.clearest_side(second)
  if first_gap > margin { return [] }
  (second_side, second_gap) = second.clearest_side(first)
  if second_gap > margin { return [] }

  // A tie goes to the first, so that a resting pair doesn't flip between two answers.
  if second_gap < first_gap + 0.002 { return first.touches_on(first_side, second, margin) }
  found = second.touches_on(second_side, first, margin)
  found.reversed().map(touch => Touch { ..touch, normal: -touch.normal })
}

// Unlike `touches`, this doesn't miss two corners that only just cross.
pub fn Polygon.meets(self, other: Polygon) -> Bool {
  @clearest_side(other).1 <= 0.0 and other.clearest_side(self).1 <= 0.0
}

// The side that the other polygon stands furthest outside of, and by how much.
fn Polygon.clearest_side(self, other: Polygon) -> (Int, F64) {
  var best = (0, -F64.infinity())
  for i, start in @corners {
    normal = @outward(i)
    var gap = F64.infinity()
    for corner in other.corners { gap = min(gap, (corner - start).dot(normal)) }
    if gap > best.1 { best = (i, gap) }
  }

  best
}

fn Polygon.side_facing(self, direction: Vector) -> Int {
  var best = (0, -F64.infinity())
  for i in 0..@corners.size {
    alignment = @outward(i).dot(direction)
    if alignment > best.1 { best = (i, alignment) }
  }

  best.0
}

// Trims the other polygon's facing side to the length of this side, and measures its two ends.
fn Polygon.touches_on(self, side: Int, other: Polygon, margin: F64) -> List<Touch> {
  (start, end) = @side(side)
  normal = @outward(side)
  (far, near) = other.side(other.side_facing(-normal))
  length = (end - start).length()
  from = (near - start).dot(normal.across())
  to = (far - start).dot(normal.across())
  if to < 0.0 or from > length or to - from < 0.0001 { return [] }

  [max(from, 0.0), min(to, length)].filter_map(distance => {
    point = near + (far - near) * ((distance - from) / (to - from))
    gap = (point - start).dot(normal)
    if gap > margin { none } else { Touch { at: point - normal * (gap / 2.0), normal, gap } }
  })
}
