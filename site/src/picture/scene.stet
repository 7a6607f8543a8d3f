// Puts the whole picture together, a frame at a time.
import browser
import ../rules/game { Game }
import ../rules/ice { Sheet }
import ./brush { Brush }
import ./camera { Camera }
import ./marks
import ./pod { Course, Pod }
import ./preview { Preview }
import ./sea
import ./shapes
import ./terrain

// The painted ice and land, and what they were painted from.
data Layer { picture: OffscreenCanvas, sheet: Sheet, camera: Camera, sharpness: F64 }

// What lasts from one frame to the next.
pub type Scene { pod: Pod, layer: Layer? = none, seconds: F64 = 0.0 }

pub fn Scene.new(game: Game) -> Scene { Scene { pod: Pod(course(game)) } }

pub fn Scene.advance(edit self, game: Game, seconds: F64) {
  @seconds += seconds
  @pod.swim(course(game), seconds)
}

fn course(game: Game) -> Course {
  Course { route: shapes.route_points(game.chart.route), place: F64(game.place) }
}

pub fn Scene.draw(edit self, brush: Brush, game: Game, preview: Preview?) {
  brush.begin_frame()
  sea.draw(brush, @seconds)
  @pod.draw_under_ice(brush)
  brush.cover(@terrain_of(game.sheet, brush))
  @pod.draw_over_ice(brush)
  if preview is some(shown) { shown.draw_cracks(brush, @seconds) }
  marks.draw_route(brush, game)
  marks.draw_spots(brush, game.chart.spots, game.sheet)
  if preview is some(shown) { shown.draw_stops(brush, @seconds) }
}

fn Scene.terrain_of(edit self, sheet: Sheet, brush: Brush) -> OffscreenCanvas {
  if @layer is some(layer)
      and layer.camera == brush.camera
      and layer.sharpness == brush.sharpness
      and layer.sheet == sheet {
    return layer.picture
  }

  picture = terrain.paint(sheet, brush.camera, brush.sharpness)
  @layer = Layer { picture, sheet, camera: brush.camera, sharpness: brush.sharpness }
  picture
}
