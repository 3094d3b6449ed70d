// Draws what a driver couldn't really see: the field, the links, where the magnet is headed, and
// the arrow over the blue one.
import browser
import math { tau }
import ../physics/body { Body }
import ../physics/vector { Vector, xy }
import ../physics/world { gravity }
import ../rules/pieces { Percent }
import ../yard/area
import ../yard/field { Tug }
import ../yard/yard { Yard }
import ./brush { Brush, cream }

// Ripples run in toward the magnet's face, from further out as the current rises.
pub fn draw_field(brush: Brush, magnet: Body, current: Percent, seconds: F64) {
  if current == 0 { return }
  level = F64(current) / 100.0
  reach = 0.9 + 2.9 * level
  brush.at(magnet.point(xy(0.0, -0.3)), magnet.angle, () => {
    brush.glow("255 240 170", 0.2 + 0.35 * level, Vector {}, reach)
    for ripple in 0..4 {
      progress = (seconds * 0.7 + F64(ripple) / 4.0).floor_mod(1.0)
      radius = reach * (1.0 - progress)
      brush.pen.begin_path()
      brush.pen.ellipse(0, 0, radius + 0.7, radius, 0, tau * 0.5, tau)
      brush.stroke("rgb(255 248 215 / {progress * (0.3 + 0.5 * level)})", 0.05)
    }
  })
}

// A dotted line from each piece that's being pulled, which is brighter the nearer it is to moving.
pub fn draw_tugs(brush: Brush, tugs: [Tug], seconds: F64) {
  brush.pen.set_line_dash([0.01, 0.2])
  brush.pen.line_dash_offset = -seconds * 1.2
  for tug in tugs {
    share = tug.force / (F64(tug.piece.kind.weight) * gravity)
    brush.trace([tug.to, tug.from])
    brush.stroke("rgb(255 250 225 / {min(share * 4.0, 1.0)})", 0.09)
  }

  brush.pen.set_line_dash([])
}

// The plumb line shows where the magnet would hang if it weren't swinging.
pub fn draw_plumb_line(brush: Brush, top: Vector) {
  brush.pen.set_line_dash([0.18, 0.3])
  brush.pen.line_dash_offset = 0
  brush.trace([top, xy(top.x, 0.0)])
  brush.stroke("rgb(255 243 220 / 0.35)", 0.04)
  brush.pen.set_line_dash([])
}

pub fn draw_target(brush: Brush, target: Vector) {
  brush.pen.begin_path()
  brush.pen.arc(target.x, target.y, 0.3, 0, tau)
  brush.stroke("rgb(255 243 220 / 0.75)", 0.06)
  brush.disc(cream, target.x, target.y, 0.06)
}

// Each link glows.
pub fn draw_links(brush: Brush, yard: Yard) {
  for pin in yard.world.pins {
    at = pin.position(yard.world.bodies)
    brush.glow("255 240 170", 0.95, at, 0.42)
    brush.disc("white", at.x, at.y, 0.07)
  }
}

// An arrow bobs over the blue one unless it's hanging, so that it can be found without its color.
pub fn draw_arrow(brush: Brush, body: Body, seconds: F64) {
  top = area.around(body).top
  brush.at(xy(body.position.x - 0.2, top + 0.3 + (seconds * 4.0).sin() * 0.1), 0.0, () => {
    brush.shape("#1f86ff", [(0.0, 0.0), (0.32, 0.45), (-0.32, 0.45)])
    brush.pen.close_path()
    brush.stroke(cream, 0.07)
  })
}
