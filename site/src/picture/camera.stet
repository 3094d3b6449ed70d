// Which part of the yard the canvas shows.
import ../physics/vector { Vector, xy }
import ../yard/area { Area }
import ../yard/layout

const lowest = -3.2
const height_needed = 17.2
const side_margin = 0.7

// A canvas that's narrower than this for its height shows part of the yard, and follows the crane.
const narrowest_whole = 1.15
const following_width = 17.0

// `width` is the canvas's width in pixels, and `scale` is the pixels in a meter.
pub data Camera { width: F64, scale: F64, left: F64, top: F64 }

pub fn Camera.new(width: F64, height: F64, follow_x: F64) -> Camera {
  whole_width = layout.width + 2.0 * side_margin
  width_needed = if width < height * narrowest_whole { following_width } else { whole_width }
  scale = min(width / width_needed, height / height_needed)
  shown = width / scale
  left = if shown >= whole_width {
    (layout.width - shown) / 2.0
  } else {
    (follow_x - shown / 2.0).clamp(-side_margin, layout.width + side_margin - shown)
  }

  Camera { width, scale, left, top: lowest + height / scale }
}

pub fn Camera.right(self) -> F64 { @left + @width / @scale }

pub fn Camera.view(self) -> Area {
  Area { left: @left, bottom: lowest, right: @right(), top: @top }
}

pub fn Camera.in_yard(self, pixel: Vector) -> Vector {
  xy(@left + pixel.x / @scale, @top - pixel.y / @scale)
}
