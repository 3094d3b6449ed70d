// Paints the whole yard, from back to front.
import browser
import ../physics/vector { Vector, xy }
import ../yard/yard { Yard }
import ./brush { Brush }
import ./camera { Camera }
import ./effects { Effects }
import ./machines
import ./markers
import ./marks
import ./scenery
import ./scrap
import ./signs
import ./tags

// `seconds` drives whatever moves by itself, such as the crusher's rollers.
pub fn draw(
  brush: Brush,
  camera: Camera,
  yard: Yard,
  effects: Effects,
  target: Vector?,
  seconds: F64,
) {
  scenery.draw_backdrop(brush, camera)
  draw_signs(brush, yard)
  marks.draw_plumb_line(brush, yard.world.cable.top)
  marks.draw_field(brush, yard.magnet_body(), yard.magnet.chains.current, seconds)
  machines.draw_pit(brush)
  effects.draw_crushings(brush)
  scenery.draw_ground(brush, camera)
  for block in yard.job.blocks { scenery.draw_block(brush, block) }
  tagged = tags.lay_out(yard, camera.view())
  tags.draw_strings(brush, tagged, yard)
  draw_pieces(brush, yard, seconds)
  draw_crane(brush, yard)
  machines.draw_crusher(brush, seconds)
  marks.draw_tugs(brush, yard.magnet.tugs, seconds)
  marks.draw_links(brush, yard)
  for marker in markers.lay_out(yard, camera.view()) { markers.draw(brush, marker) }
  tags.draw(brush, tagged, yard.magnet.chains.current)
  effects.draw_sparks(brush)
  effects.draw_prices(brush)
  if target is some(point) { marks.draw_target(brush, point) }
}

fn draw_signs(brush: Brush, yard: Yard) {
  signs.draw_office(brush, yard.alarm_went_off)
  signs.draw_crusher_sign(brush)
  for placement in yard.job.heap {
    if placement.kind == :managers_car { signs.draw_parking_sign(brush, placement.x) }
  }
}

fn draw_pieces(brush: Brush, yard: Yard, seconds: F64) {
  pieces = yard.pieces.filter(piece => not yard.crusher.has(piece.id))
  for piece in pieces {
    body = yard.body(piece)
    brush.at(body.position, body.angle, () => {
      scrap.draw(brush, piece)
      if piece.kind == :managers_car and yard.alarm_went_off { draw_hazard_lights(brush, seconds) }
    })

    if body.freedom == :fixed { scenery.draw_mud(brush, body.position.x, body.radius) }
  }

  for piece in pieces {
    if piece.is_blue() and not yard.magnet.chains.holds(piece.id) {
      marks.draw_arrow(brush, yard.body(piece), seconds)
    }
  }
}

fn draw_hazard_lights(brush: Brush, seconds: F64) {
  for x in [-1.95, 1.95] {
    brush.glow("255 190 40", 0.55 + 0.45 * (seconds * 9.0).sin(), xy(x, -0.1), 0.9)
  }
}

fn draw_crane(brush: Brush, yard: Yard) {
  machines.draw_gantry(brush)
  machines.draw_cable(brush, yard.world.cable, yard.magnet_body())
  machines.draw_trolley(brush, yard.world.cable)
  machines.draw_magnet(brush, yard.magnet_body(), yard.magnet.chains.current)
}
