// Paints the whole yard, from back to front.
import browser
import ../yard/yard { Yard }
import ./brush { Brush }
import ./camera { Camera }
import ./machines
import ./scenery
import ./scrap
import ./signs

// `seconds` drives whatever moves by itself, such as the crusher's rollers.
pub fn draw(brush: Brush, camera: Camera, yard: Yard, seconds: F64) {
  scenery.draw_backdrop(brush, camera)
  draw_signs(brush, yard)
  machines.draw_pit(brush)
  scenery.draw_ground(brush, camera)
  for block in yard.job.blocks { scenery.draw_block(brush, block) }
  machines.draw_gantry(brush)
  machines.draw_cable(brush, yard.world.cable, yard.magnet_body())
  machines.draw_trolley(brush, yard.world.cable)
  draw_pieces(brush, yard)
  machines.draw_magnet(brush, yard.magnet_body(), yard.magnet.chains.current)
  machines.draw_crusher(brush, seconds)
}

fn draw_signs(brush: Brush, yard: Yard) {
  signs.draw_office(brush, yard.alarm_went_off)
  signs.draw_crusher_sign(brush)
  for placement in yard.job.heap {
    if placement.kind == :managers_car { signs.draw_parking_sign(brush, placement.x) }
  }
}

fn draw_pieces(brush: Brush, yard: Yard) {
  for piece in yard.pieces {
    body = yard.body(piece)
    if body.freedom == :gone { continue }
    brush.at(body.position, body.angle, () => scrap.draw(brush, piece))
  }
}
