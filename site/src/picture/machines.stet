// Draws the crane and the crusher.
import browser
import math { tau }
import ../physics/body { Body }
import ../physics/cable { Cable }
import ../physics/vector { Vector, xy }
import ../rules/pieces { Percent }
import ../yard/crane
import ../yard/layout { pit_left, pit_right, rail_height }
import ./brush { Brush, amber, cream, ink }
import ./scrap { draw_outlined }

const steel = "#3b2a2c"
const gantry_paint = "#d99a26"

// How thick the striped wall is on each side of the crusher.
pub const pit_wall = 0.6

pub fn draw_gantry(brush: Brush) {
  for left in [-0.65, layout.width + 0.05] {
    draw_truss(brush, xy(left + 0.6, 0.0), tau / 4.0, rail_height + 0.4, 0.6)
    brush.stripes(left - 0.08, 0.0, 0.76, 1.0)
  }

  draw_truss(brush, xy(-0.65, rail_height + 0.4), 0.0, layout.width + 1.3, 0.75)
}

fn draw_truss(brush: Brush, start: Vector, angle: F64, length: F64, depth: F64) {
  count = (length / depth).to_int_clamped(low: 1, high: 100)
  braces = List.filled_by(count + 1, i => (F64(i) * length / F64(count), F64(i % 2) * depth))
  frame = [(0.0, 0.0), (length, 0.0), (length, depth), (0.0, depth), (0.0, 0.0)]
  brush.at(start, angle, () => {
    for (color, extra) in [(ink, 0.08), (gantry_paint, 0.0)] {
      brush.line(color, 0.07 + extra, braces)
      brush.line(color, 0.14 + extra, frame)
    }
  })
}

pub fn draw_trolley(brush: Brush, cable: Cable) {
  brush.at(cable.top, 0.0, () => {
    for x in [-0.55, 0.55] { draw_wheel(brush, xy(x, 0.68), 0.22, -cable.top.x / 0.22) }
    brush.rounded(ink, -0.95, -0.15, 1.9, 0.72, 0.14)
    brush.rounded("#d2402f", -0.89, -0.09, 1.78, 0.6, 0.1)
    draw_wheel(brush, xy(0.0, 0.12), 0.34, cable.length / 0.34)
  })
}

fn draw_wheel(brush: Brush, center: Vector, radius: F64, angle: F64) {
  brush.at(center, angle, () => {
    brush.disc(ink, 0.0, 0.0, radius)
    brush.disc("#b0a8a0", 0.0, 0.0, radius - 0.06)
    brush.line(ink, 0.05, [(-radius * 0.7, 0.0), (radius * 0.7, 0.0)])
    brush.line(ink, 0.05, [(0.0, -radius * 0.7), (0.0, radius * 0.7)])
  })
}

// A slack cable bows to one side.
pub fn draw_cable(brush: Brush, cable: Cable, magnet: Body) {
  eye = magnet.point(cable.eye)
  slack = max(cable.length - (cable.top - eye).length(), 0.0)
  bow = (cable.top + eye) / 2.0 + xy(min(slack * 3.0, 1.2), 0.0)
  brush.pen.begin_path()
  brush.pen.move_to(cable.top.x, cable.top.y)
  brush.pen.quadratic_curve_to(bow.x, bow.y, eye.x, eye.y)
  brush.stroke(brush.light.edge, 0.09)
}

pub fn draw_magnet(brush: Brush, magnet: Body, current: Percent) {
  brush.at(magnet.position, magnet.angle, () => {
    for x in [-0.5, 0.0, 0.5] {
      brush.line(brush.light.edge, 0.06, [(x, 0.3), (crane.eye.x, crane.eye.y)])
    }

    brush.disc(brush.light.edge, crane.eye.x, crane.eye.y, 0.14)
    brush.disc(amber, crane.eye.x, crane.eye.y, 0.07)
    draw_outlined(brush, "#54444a", crane.magnet_outline.corners, edge: brush.light.edge)
    brush.stripes(-0.82, -0.27, 1.64, 0.17)

    // The lamps along its side light up with the current.
    for lamp in 0..5 {
      color = if current > lamp * 20 { cream } else { ink }
      brush.rounded(color, -0.56 + F64(lamp) * 0.23, 0.0, 0.19, 0.16, 0.04)
    }
  })
}

pub fn draw_pit(brush: Brush) {
  brush.box("#170e10", pit_left, -4.0, pit_right - pit_left, 4.0)
  brush.glow("255 90 30", 0.55, xy((pit_left + pit_right) / 2.0, -2.6), 3.0)
}

// This goes in front of the pieces, so that they sink behind the rollers.
pub fn draw_crusher(brush: Brush, seconds: F64) {
  spacing = (pit_right - pit_left) / 4.0
  teeth = List.filled_by(
    20,
    i => xy(if i % 2 == 0 { 0.82 } else { 0.56 }, 0.0).turned(F64(i) * tau / 20.0),
  )
  brush.box("#170e10", pit_left, -4.0, pit_right - pit_left, 1.6)
  for i in 0..4 {
    turn = if i % 2 == 0 { -seconds * 2.0 } else { seconds * 2.0 }
    brush.at(xy(pit_left + (F64(i) + 0.5) * spacing, -2.2), turn, () => {
      draw_outlined(brush, "#8d8078", teeth)
      brush.disc(steel, 0.0, 0.0, 0.36)
      brush.box(amber, -0.11, -0.11, 0.22, 0.22)
    })
  }

  for left in [pit_left - pit_wall, pit_right] {
    brush.box("#54444a", left, -4.0, pit_wall, 4.0)
    brush.stripes(left, -1.0, pit_wall, 1.0)
  }
}
