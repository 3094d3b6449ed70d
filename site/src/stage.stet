// The canvas, the loop that paints it, and the pointer that steers the magnet over it.
import browser
import ./controls
import ./game
import ./picture/brush { Brush }
import ./picture/camera { Camera }
import ./picture/light { Light }
import ./picture/scene

// A hidden tab gets no frames, so a long gap counts as a short one.
const longest_frame = 0.2

fn animate(canvas: HTMLCanvasElement) {
  pen = canvas.get_context("2d") else return
  var last_frame = await Window.next_frame()
  loop {
    now = await Window.next_frame()
    game.advance(min((now - last_frame) / 1000.0, longest_frame))
    last_frame = now
    paint(canvas, pen, now / 1000.0)
  }
}

fn camera_for(width: F64, height: F64) -> Camera {
  Camera(width, height, game.yard.world.cable.top.x)
}

fn paint(canvas: HTMLCanvasElement, pen: CanvasRenderingContext2D, seconds: F64) {
  (width, height) = (F64(canvas.client_width), F64(canvas.client_height))
  if width < 1.0 or height < 1.0 { return }

  // Setting a size wipes the canvas, even if it's the same size.
  ratio = min(window.device_pixel_ratio, 2.0)
  size = ((width * ratio).to_int_clamped(), (height * ratio).to_int_clamped())
  if (canvas.width, canvas.height) != size {
    canvas.width = size.0
    canvas.height = size.1
  }

  camera = camera_for(width, height)
  controls.aim(camera)
  brush = Brush(pen, camera, ratio, Light.of(game.yard))
  scene.draw(brush, camera, game.yard, game.effects, controls.target, seconds)
}

pub view Stage() {
  <div class="stage">
    <canvas
      role="img"
      aria-label="The scrapyard"
      on.mount={await animate(element)}
      on.pointerdown={controls.take_hold(event, camera_for(event.width, event.height))}
      on.pointermove={controls.drag(event)}
      on.pointerup={controls.end_drag(event, camera_for(event.width, event.height))}
      on.pointercancel={controls.end_drag(event, camera_for(event.width, event.height))}
      on.wheel.prevent={controls.turn_dial((-event.dy / 25.0).clamp(-4.0, 4.0))}
    ></canvas>
  </div>
}
