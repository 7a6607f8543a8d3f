// The canvas, and the loop that draws it.
import browser
import ./picture/brush { Brush }
import ./picture/camera { Camera }
import ./picture/preview { Preview }
import ./picture/scene { Scene, Shot }
import ./show
import ./voyage

live preview = voyage.plan.map(plan => Preview(voyage.game, voyage.word, plan, voyage.can_crack))

pub view Board() {
  <canvas role="img" aria-label="The sea ice" on.mount={await animate(element)}></canvas>
}

fn animate(canvas: HTMLCanvasElement) {
  pen = canvas.get_context("2d") else return
  var scene = Scene(), last_frame = await Window.next_frame()
  loop {
    now = await Window.next_frame()

    shot = Shot { game: voyage.game, preview: @preview, breakup: show.breakup, age: show.age() }
    if show.prefers_stillness() {
      scene.hold_still(shot)
    } else {
      // A hidden tab gets no frames, so a long gap counts as a short one.
      scene.advance(shot, min(now - last_frame, 250.0) / 1000.0)
    }

    scene.draw(fitted_brush(canvas, pen), shot)
    last_frame = now
  }
}

// Gives the canvas a pixel for each of the screen's, up to a point where more wouldn't show.
fn fitted_brush(canvas: HTMLCanvasElement, pen: CanvasRenderingContext2D) -> Brush {
  camera = Camera { width: F64(canvas.client_width), height: F64(canvas.client_height) }
  sharpness = min(window.device_pixel_ratio, 2.0)
  width = (camera.width * sharpness).to_int_clamped(1, 16384)
  height = (camera.height * sharpness).to_int_clamped(1, 16384)
  if canvas.width != width or canvas.height != height {
    canvas.width = width
    canvas.height = height
  }

  Brush { pen, camera, sharpness }
}
