// The canvas, and the loop that paints it.
import browser
import ./game
import ./picture/brush { Brush }
import ./picture/camera { Camera }
import ./picture/scene

fn animate(canvas: HTMLCanvasElement) {
  pen = canvas.get_context("2d") else return
  loop {
    now = await Window.next_frame()
    paint(canvas, pen, now / 1000.0)
  }
}

fn paint(canvas: HTMLCanvasElement, pen: CanvasRenderingContext2D, seconds: F64) {
  (width, height) = (F64(canvas.client_width), F64(canvas.client_height))
  if width < 1.0 or height < 1.0 { return }

  // Setting a size wipes the canvas, even if it's the same size.
  ratio = min(window.device_pixel_ratio, 2.0)
  size = ((width * ratio).to_int_clamped(), (height * ratio).to_int_clamped())
  if (canvas.width, canvas.height) != size {
    canvas.width = size.0
    canvas.height = size.1
  }

  camera = Camera(width, height, game.yard.world.cable.top.x)
  scene.draw(Brush(pen, camera, ratio), camera, game.yard, seconds)
}

pub view Stage() {
  <div class="stage">
    <canvas role="img" aria-label="The scrapyard" on.mount={await animate(element)}></canvas>
  </div>
}
