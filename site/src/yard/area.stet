// An upright rectangle of the yard, for keeping one thing clear of another.
import ../physics/body { Body }
import ../physics/vector { Vector, xy }

pub data Area { left: F64, bottom: F64, right: F64, top: F64 }

pub fn Area.new(middle: Vector, size: Vector) -> Area {
  (low, high) = (middle - size / 2.0, middle + size / 2.0)
  Area { left: low.x, bottom: low.y, right: high.x, top: high.y }
}

// The smallest area that holds a body's outline.
pub fn around(body: Body) -> Area {
  corners = body.parts().flat_map(part => part.corners)
  (xs, ys) = (corners.map(corner => corner.x), corners.map(corner => corner.y))
  Area {
    left: xs.min() else body.position.x,
    bottom: ys.min() else body.position.y,
    right: xs.max() else body.position.x,
    top: ys.max() else body.position.y,
  }
}

pub fn Area.middle(self) -> Vector { xy(@left + @right, @bottom + @top) / 2.0 }
pub fn Area.size(self) -> Vector { xy(@right - @left, @top - @bottom) }

// The distance between two areas, along whichever axis it's greater. It's negative if they overlap.
pub fn Area.gap_to(self, other: Area) -> F64 {
  max(max(@left - other.right, other.left - @right), max(@bottom - other.top, other.bottom - @top))
}

pub fn Area.holds(self, other: Area) -> Bool {
  @left <= other.left and other.right <= @right and @bottom <= other.bottom and other.top <= @top
}
