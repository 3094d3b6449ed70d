// The canvas, and the loop that paints it.
import browser
import ./game
import ./picture/camera { Camera }
import ./picture/scene

fn animate(canvas: HTMLCanvasElement) {
  pen = canvas.get_context("2d") else return
  loop {
    _ = await Window.next_frame()
    paint(canvas, pen)
  }
}

fn paint(canvas: HTMLCanvasElement, pen: CanvasRenderingContext2D) {
  (width, height) = (F64(canvas.client_width), F64(canvas.client_height))
  if width < 1.0 or height < 1.0 { return }

  // Setting a size wipes the canvas, even if it's the same size.
  ratio = min(window.device_pixel_ratio, 2.0)
  size = ((width * ratio).to_int_clamped(), (height * ratio).to_int_clamped())
  if (canvas.width, canvas.height) != size {
    canvas.width = size.0
    canvas.height = size.1
  }

  scene.draw(pen, Camera(width, height, game.yard.world.cable.top.x), ratio, game.yard)
}

pub view Stage() {
  <div class="stage">
    <canvas role="img" aria-label="The scrapyard" on.mount={await animate(element)}></canvas>
  </div>
}
