// Simple marks on the canvas. They're all measured in the yard's meters, with y pointing up.
import browser
import math { tau }
import ../physics/vector { Vector, xy }
import ./camera { Camera }
import ./light { Light }

// Blue is kept for the piece that's wanted, and for what points to it.
pub const ink = "#241719"
pub const cream = "#fff3dc"
pub const amber = "#ffc233"
pub const alarm_red = "#ff5140"

const font = `bold 40px "Arial Narrow", "Liberation Sans Narrow", "Avenir Next Condensed", sans-serif-condensed, sans-serif`

pub type Brush { pub readonly pen: CanvasRenderingContext2D, pub readonly light: Light }

pub fn Brush.new(
  pen: CanvasRenderingContext2D,
  camera: Camera,
  pixel_ratio: F64,
  light: Light,
) -> Brush {
  scale = camera.scale * pixel_ratio
  pen.set_transform(scale, 0, 0, -scale, -camera.left * scale, camera.top * scale)
  pen.line_join = :round
  pen.line_cap = :round
  Brush { pen, light }
}

pub fn Brush.box(self, color: Str, left: F64, bottom: F64, width: F64, height: F64) {
  @pen.fill_style = color
  @pen.fill_rect(left, bottom, width, height)
}

pub fn Brush.rounded(
  self,
  color: Str,
  left: F64,
  bottom: F64,
  width: F64,
  height: F64,
  radius: F64,
) {
  @pen.fill_style = color
  @pen.begin_path()
  @pen.round_rect(left, bottom, width, height, radius)
  @pen.fill()
}

pub fn Brush.disc(self, color: Str, x: F64, y: F64, radius: F64) {
  @pen.fill_style = color
  @pen.begin_path()
  @pen.arc(x, y, radius, 0, tau)
  @pen.fill()
}

// A disc that fades from its middle to nothing. `rgb` is three numbers, such as "255 200 80".
pub fn Brush.glow(self, rgb: Str, opacity: F64, center: Vector, radius: F64) {
  fade = @pen.create_radial_gradient(center.x, center.y, 0, center.x, center.y, radius)
  fade.add_color_stop(0, "rgb({rgb} / {opacity})")
  fade.add_color_stop(1, "rgb({rgb} / 0)")
  @pen.fill_style = fade
  @pen.fill_rect(center.x - radius, center.y - radius, radius * 2.0, radius * 2.0)
}

pub fn Brush.trace(self, points: [Vector]) {
  @pen.begin_path()
  for point in points { @pen.line_to(point.x, point.y) }
}

pub fn Brush.fill(self, color: Str, points: [Vector]) {
  @pen.fill_style = color
  @trace(points)
  @pen.fill()
}

pub fn Brush.stroke(self, color: Str, width: F64) {
  @pen.stroke_style = color
  @pen.line_width = width
  @pen.stroke()
}

pub fn Brush.shape(self, color: Str, points: [(F64, F64)]) {
  @fill(color, points.map(((x, y)) => xy(x, y)))
}

pub fn Brush.line(self, color: Str, width: F64, points: [(F64, F64)]) {
  @trace(points.map(((x, y)) => xy(x, y)))
  @stroke(color, width)
}

// Draws with the origin moved and turned, and then puts every setting back.
pub fn Brush.at(self, position: Vector, angle: F64, draw: fn()) {
  @pen.save()
  @pen.translate(position.x, position.y)
  @pen.rotate(angle)
  draw()
  @pen.restore()
}

// Writes text centered on a point. Browsers round tiny fonts, so it's set large and scaled down.
pub fn Brush.text(self, color: Str, words: Str, center: Vector, height: F64) {
  @at(center, 0.0, () => {
    @pen.scale(height / 40.0, -height / 40.0)
    @pen.font = font
    @pen.text_align = :center
    @pen.text_baseline = :middle
    @pen.fill_style = color
    @pen.fill_text(words, 0, 2)
  })
}

// Yellow and black warning stripes.
pub fn Brush.stripes(self, left: F64, bottom: F64, width: F64, height: F64) {
  @at(xy(left, bottom), 0.0, () => {
    @pen.begin_path()
    @pen.rect(0, 0, width, height)
    @pen.clip()
    @box(amber, 0.0, 0.0, width, height)
    for i in 0..=((width + height) / 0.5).to_int_clamped() {
      x = F64(i) * 0.5
      @shape(ink, [(x - height, 0.0), (x - height + 0.25, 0.0), (x + 0.25, height), (x, height)])
    }
  })
}

// A number from 0 to 1 that looks random, and is the same every time for the same seed.
pub fn scatter(seed: Int) -> F64 { ((F64(seed) * 12.9898).sin() * 43758.5453).floor_mod(1.0) }
