// Paints the whole yard, from back to front.
import browser
import ../yard/yard { Yard }
import ./brush { Brush }
import ./camera { Camera }
import ./scenery

pub fn draw(pen: CanvasRenderingContext2D, camera: Camera, pixel_ratio: F64, yard: Yard) {
  scale = camera.scale * pixel_ratio
  pen.set_transform(scale, 0, 0, -scale, -camera.left * scale, camera.top * scale)
  pen.line_join = :round
  pen.line_cap = :round

  brush = Brush { pen }
  scenery.draw_backdrop(brush, camera)
  scenery.draw_ground(brush, camera)
  for block in yard.job.blocks { scenery.draw_block(brush, block) }
}
