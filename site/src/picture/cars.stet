// Draws the cars. Each is drawn around its own middle, facing right.
import browser
import ../physics/vector { xy }
import ../rules/pieces { Kind }
import ../yard/shapes
import ./brush { Brush, amber, ink }

const glass = "#3a2c33"
const shade = "rgb(30 10 20 / 0.25)"
const sill = -0.5

pub fn draw(brush: Brush, kind: Kind, color: Str) {
  [chassis, cabin] = shapes.outline(kind) else panic("a car has two parts")
  half_length = chassis.corners.map(corner => corner.x).max() else 0.0

  // The outline goes down to the road, and the bodywork stops at the sill.
  panels = [chassis.corners.map(corner => xy(corner.x, max(corner.y, sill))), cabin.corners]
  for panel in panels {
    brush.trace(panel + [panel[0]])
    brush.stroke(ink, 0.12)
  }

  for panel in panels { brush.fill(color, panel) }
  brush.box(
    color,
    cabin.corners[0].x + 0.05,
    0.15,
    cabin.corners[1].x - cabin.corners[0].x - 0.1,
    0.1,
  )
  for window in windows(kind) { brush.shape(glass, window) }
  draw_trim(brush, half_length)
  if kind == :managers_car { draw_polish(brush) } else { draw_rust(brush, half_length) }
  for x in [0.72 - half_length, half_length - 0.75] {
    draw_wheel(brush, x, if kind == :managers_car { amber } else { "#a89a8e" })
  }
}

fn windows(kind: Kind) -> List<List<(F64, F64)>> {
  match kind {
    :hatchback => [
      [(-1.48, 0.24), (-0.6, 0.24), (-0.6, 0.64), (-1.17, 0.64)],
      [(-0.48, 0.24), (0.6, 0.24), (0.24, 0.64), (-0.48, 0.64)],
    ]
    :van => [[(0.25, 0.35), (1.17, 0.35), (0.83, 1.03), (0.25, 1.03)]]
    else => [
      [(-1.2, 0.24), (-0.28, 0.24), (-0.28, 0.61), (-0.88, 0.61)],
      [(-0.16, 0.24), (0.8, 0.24), (0.44, 0.61), (-0.16, 0.61)],
    ]
  }
}

fn draw_trim(brush: Brush, half_length: F64) {
  brush.box(shade, 0.15 - half_length, sill, 2.0 * half_length - 0.3, 0.17)
  brush.line("rgb(255 255 255 / 0.35)", 0.04, [
    (0.12 - half_length, 0.08),
    (half_length - 0.6, 0.06),
  ])
  brush.line(shade, 0.04, [(-0.35, 0.18), (-0.35, sill)])
  brush.box(shade, -0.25, -0.08, 0.22, 0.05)
  brush.rounded("#ffe9b0", half_length - 0.2, -0.2, 0.2, 0.15, 0.05)
  brush.rounded("#e0452f", -half_length, -0.12, 0.13, 0.2, 0.04)
  for x in [-half_length - 0.03, half_length - 0.33] {
    brush.rounded("#cfc3b6", x, -0.43, 0.36, 0.13, 0.05)
  }
}

fn draw_rust(brush: Brush, half_length: F64) {
  rust = "rgb(120 60 25 / 0.6)"
  brush.disc(rust, 0.5, -0.36, 0.11)
  brush.disc(rust, 0.36, -0.41, 0.07)
  brush.disc(rust, 0.32 - half_length, -0.14, 0.08)
}

fn draw_polish(brush: Brush) {
  brush.line("#d9a11f", 0.05, [(-1.85, -0.02), (1.75, -0.06)])
  brush.line("rgb(255 255 255 / 0.6)", 0.07, [(0.05, 0.3), (0.25, 0.55)])
  brush.shape(amber, [(1.78, 0.03), (1.9, 0.0), (1.93, 0.2)])
}

fn draw_wheel(brush: Brush, x: F64, hub: Str) {
  brush.disc(ink, x, -0.35, 0.37)
  brush.disc("#413638", x, -0.38, 0.29)
  brush.disc(hub, x, -0.38, 0.16)
  brush.disc(ink, x, -0.38, 0.05)
}
