// Puts the whole picture together, a frame at a time.
import browser
import ../rules/game { Game }
import ../rules/ice { Sheet }
import ./breakup { Breakup }
import ./brush { Brush }
import ./camera { Camera }
import ./marks
import ./pod { Course, Pod }
import ./preview { Preview }
import ./sea
import ./shapes
import ./terrain

// What a frame shows. `age` is how many seconds ago the breakup began.
pub data Shot { game: read Game, preview: read Preview?, breakup: read Breakup?, age: F64 }

// The painted ice and land, and what they were painted from.
data Layer { picture: OffscreenCanvas, sheet: Sheet, camera: Camera, sharpness: F64 }

// What lasts from one frame to the next.
pub type Scene { pod: Pod? = none, layer: Layer? = none, seconds: F64 = 0.0 }

pub fn Scene.new() -> Scene { Scene {} }

fn Shot.course(self) -> Course {
  if @breakup is some(breakup) { return breakup.course(@age) }
  Course { route: shapes.fairway(@game.chart.route), place: F64(@game.place) }
}

pub fn Scene.advance(edit self, shot: Shot, seconds: F64) {
  @seconds += seconds
  if edit @pod is some(pod) { pod.swim(shot.course(), seconds) } else { @hold_still(shot) }
}

// Puts the whales straight where they belong.
pub fn Scene.hold_still(edit self, shot: Shot) { @pod = Pod(shot.course()) }

// Has the next frame paint the ice and land afresh.
pub fn Scene.forget_layer(edit self) { @layer = none }

pub fn Scene.draw(edit self, brush: Brush, shot: Shot) {
  // Until the crack has run its length, the ice is shown as it was.
  if shot.breakup is some(breakup) and shot.age < breakup.parts_at() {
    @draw_game(brush, breakup.before, Shot { ..shot, preview: none })
  } else {
    @draw_game(brush, shot.game, shot)
  }
}

fn Scene.draw_game(edit self, brush: Brush, game: Game, shot: Shot) {
  brush.begin_frame()
  sea.draw(brush, @seconds)
  if @pod is some(pod) { pod.draw_under_ice(brush) }
  if shot.breakup is some(breakup) { breakup.draw_floes(brush, shot.age) }
  brush.cover(@terrain_of(game.sheet, brush))
  if @pod is some(pod) { pod.draw_over_ice(brush) }
  if shot.breakup is some(breakup) { breakup.draw_crack(brush, shot.age) }
  if shot.preview is some(preview) { preview.draw_cracks(brush, @seconds) }
  marks.draw_route(brush, game, shot.course().place.round().to_int_clamped(0, game.place))
  marks.draw_spots(brush, game)
  if shot.preview is some(preview) { preview.draw_stops(brush, @seconds) }
}

fn Scene.terrain_of(edit self, sheet: Sheet, brush: Brush) -> OffscreenCanvas {
  if @layer is some(layer)
      and layer.camera == brush.camera
      and layer.sharpness == brush.sharpness
      and layer.sheet == sheet {
    return layer.picture
  }

  picture = terrain.paint(sheet, brush.camera, brush.sharpness)
  @layer = Layer { picture, sheet, camera: brush.camera, sharpness: brush.sharpness }
  picture
}
