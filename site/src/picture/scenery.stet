// Everything that stays still: the sky, the far heaps, the fence, the ground, its mud and
// its blocks.
import browser
import ../physics/vector { Vector, xy }
import ../yard/job { Block }
import ../yard/layout
import ./brush { Brush, ink, scatter }
import ./camera { Camera }

pub fn draw_backdrop(brush: Brush, camera: Camera) {
  draw_sky(brush, camera)
  draw_chimneys(brush)
  draw_far_heaps(brush, camera, brush.light.far_heap, 5.2, 0)
  draw_far_heaps(brush, camera, brush.light.near_heap, 3.7, 500)
  draw_fence(brush, camera)
}

// The whole numbers whose multiples of `spacing` cover what the camera sees.
fn columns(camera: Camera, spacing: F64) -> List<Int> {
  first = (camera.left / spacing).floor().to_int_clamped() - 1
  List.filled_by(
    ((camera.right() - camera.left) / spacing).to_int_clamped(low: 0, high: 2000) + 4,
    i => first + i,
  )
}

fn draw_sky(brush: Brush, camera: Camera) {
  sky = brush.pen.create_linear_gradient(0, 19, 0, 3)
  for i, stop in [0.0, 0.35, 0.68, 1.0] { sky.add_color_stop(stop, brush.light.sky()[i]) }
  brush.pen.fill_style = sky
  brush.pen.fill_rect(camera.left, -1, camera.right() - camera.left, camera.top + 1.0)
  match brush.light {
    :sunset => draw_sun(brush)
    :night => draw_stars(brush, camera)
  }

  for i in 0..12 {
    x = -12.0 + F64(i) * 4.6 + scatter(i) * 3.0
    y = 7.0 + scatter(i + 40) * 4.2
    length = 2.5 + scatter(i + 80) * 4.0
    brush.rounded(brush.light.cloud, x, y, length, 0.32, 0.16)
    brush.rounded(brush.light.cloud, x + length * 0.3, y + 0.32, length * 0.5, 0.26, 0.13)
  }
}

fn draw_sun(brush: Brush) {
  brush.glow("255 226 160", 0.65, xy(11.5, 6.2), 7.5)
  brush.disc("#ffeab8", 11.5, 6.2, 1.7)
}

// They're faint, so that none is taken for a spark or a link.
fn draw_stars(brush: Brush, camera: Camera) {
  for i in columns(camera, 0.3) {
    (x, y) = (F64(i) * 0.3, 7.0 + scatter(i + 700) * 19.0)
    brush.disc("rgb(255 243 220 / 0.5)", x, y, 0.025 + scatter(i + 900) * 0.035)
  }
}

fn draw_chimneys(brush: Brush) {
  haze = brush.light.haze
  for (x, height) in [(2.2, 8.2), (3.5, 7.3), (27.4, 7.8)] {
    brush.shape(haze, [(x - 0.4, 0.0), (x + 0.4, 0.0), (x + 0.22, height), (x - 0.22, height)])
  }

  for i in 0..3 {
    x = 23.0 + F64(i) * 1.4
    brush.shape(haze, [(x, 0.0), (x + 1.42, 0.0), (x + 1.42, 6.4), (x, 5.6)])
  }
}

fn draw_far_heaps(brush: Brush, camera: Camera, color: Str, height: F64, seed: Int) {
  var ridge: List<Vector> = [xy(camera.right() + 2.0, 0.0), xy(camera.left - 2.0, 0.0)]
  for i in columns(camera, 0.6) {
    x = F64(i) * 0.6
    y = height + (x * 0.42 + F64(seed)).sin() * 0.9 + (x * 0.17).cos() * 0.4
    ridge.push(xy(x, y + scatter(i + seed) * 0.4))
    ridge.push(xy(x + 0.45, y + scatter(i + seed + 99) * 0.4))
  }

  brush.fill(color, ridge)
}

fn draw_fence(brush: Brush, camera: Camera) {
  for i in columns(camera, 1.5) {
    x = F64(i) * 1.5
    height = 2.35 + scatter(i) * 0.25
    brush.box(if scatter(i + 7) < 0.6 { "#965a4b" } else { "#8d5347" }, x, 0.0, 1.52, height)
    for rib in 0..5 {
      brush.box("rgb(60 25 25 / 0.13)", x + F64(rib) * 0.3, 0.0, 0.07, height)
    }
  }
}

pub fn draw_ground(brush: Brush, camera: Camera) {
  for (left, right) in [
    (camera.left - 1.0, layout.pit_left),
    (layout.pit_right, camera.right() + 1.0),
  ] {
    if left >= right { continue }
    brush.box("#33211f", left, -4.0, right - left, 4.0)
    brush.box("#422b26", left, -1.0, right - left, 1.0)
    brush.box("#6b4a3a", left, -0.2, right - left, 0.2)
  }

  for i in columns(camera, 0.7) {
    at = xy(F64(i) * 0.7, -0.5 - scatter(i + 300) * 2.5)
    if layout.pit_left - 0.9 < at.x < layout.pit_right + 0.9 { continue }
    brush.at(at, scatter(i) - 0.5, () => {
      brush.rounded("#4f352d", 0.0, 0.0, 0.15 + scatter(i + 9) * 0.3, 0.13, 0.06)
    })
  }
}

pub fn draw_block(brush: Brush, block: Block) {
  width = block.right - block.left
  brush.box(ink, block.left - 0.03, 0.0, width + 0.06, block.height + 0.03)
  brush.box("#b3a394", block.left + 0.03, 0.0, width - 0.06, block.height - 0.03)
  for course in 1..=(block.height - 0.4).to_int_clamped() {
    brush.box("#8c7c70", block.left + 0.03, F64(course), width - 0.06, 0.05)
  }

  brush.stripes(block.left + 0.03, block.height - 0.28, width - 0.06, 0.25)
}

pub fn draw_mud(brush: Brush, middle: F64, half_width: F64) {
  for i in 0..12 {
    x = middle + (F64(i) / 5.5 - 1.0) * (half_width - 0.15)
    brush.disc("#4d3020", x, -0.05, 0.3 + scatter(i + 20) * 0.14)
    brush.disc("#73502f", x - 0.05, 0.14, 0.06)
  }
}
