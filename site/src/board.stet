// The canvas, and the loop that draws it.
import browser
import page
import ./picture/brush { Brush }
import ./picture/camera { Camera, turns_in }
import ./picture/preview { Preview }
import ./picture/scene { Scene, Shot }
import ./picture/shapes
import ./picture/vector { Vector }
import ./show
import ./voyage
import ./word_bar

live preview = voyage.plan.map(plan => Preview(voyage.game, voyage.word, plan, voyage.can_crack))

live description = {
  letters = voyage.game.spots().sorted_by(spot => spot.node.x).map(spot => "{Char(spot.letter)}")
  "The sea ice. Its weak spots, from the start of the route to the end, are {letters.join(", ")}."
}

pub view Board() {
  var is_over_spot = false

  // The pointer is only a shortcut, since every letter can be typed.
  <div
    class="board"
    role="presentation"
    class.over-spot={@is_over_spot}
    on.pointermove={@is_over_spot = letter_under(event) is not none}
    on.click={tap(event)}
  >
    <canvas role="img" aria-label={@description} on.mount={await animate(element)}></canvas>
  </div>
}

fn camera_for(width: F64, height: F64) -> Camera {
  whole = page.rect(".game") else panic("the board is drawn inside the game")
  Camera { width, height, is_turned: turns_in(whole.width, whole.height) }
}

fn tap(event: PointerEvent) {
  if letter_under(event) is some(letter) { voyage.add_character("{Char(letter)}") }
  word_bar.focus_after_click(event)
}

// A finger is less exact than the spots are small, so the nearest within this many pixels counts.
const tap_radius = 28.0

fn letter_under(event: PointerEvent) -> u8? {
  camera = camera_for(event.width, event.height)
  pointer = Vector { x: event.x, y: event.y }
  distances = voyage.game.spots()
    .map(spot => ((camera.to_screen(shapes.position(spot.node)) - pointer).length(), spot.letter))
  (distance, letter) = try distances.min_by(pair => pair.0)
  if distance <= max(tap_radius, camera.scale()) { letter } else { none }
}

// Whether the browser's graphics have restarted since the last frame, which wipes every canvas.
var was_wiped = false

fn animate(canvas: HTMLCanvasElement) {
  pen = canvas.get_context("2d") else return
  canvas.on_contextrestored(_ => @was_wiped = true)
  var scene = Scene(), last_frame = await Window.next_frame()
  loop {
    now = await Window.next_frame()
    if @was_wiped {
      scene.forget_layer()
      @was_wiped = false
    }

    shot = Shot { game: voyage.game, preview: @preview, breakup: show.breakup, age: show.age() }
    if show.prefers_stillness() {
      scene.hold_still(shot)
    } else {
      // A hidden tab gets no frames, so a long gap counts as a short one.
      scene.advance(shot, min(now - last_frame, 250.0) / 1000.0)
    }

    scene.draw(fitted_brush(canvas, pen), shot)
    last_frame = now
  }
}

// Gives the canvas a pixel for each of the screen's, up to a point where more wouldn't show.
fn fitted_brush(canvas: HTMLCanvasElement, pen: CanvasRenderingContext2D) -> Brush {
  camera = camera_for(F64(canvas.client_width), F64(canvas.client_height))
  sharpness = min(window.device_pixel_ratio, 2.0)
  width = (camera.width * sharpness).to_int_clamped(1, 16384)
  height = (camera.height * sharpness).to_int_clamped(1, 16384)
  if canvas.width != width or canvas.height != height {
    canvas.width = width
    canvas.height = height
  }

  Brush { pen, camera, sharpness }
}
