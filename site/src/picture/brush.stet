// Draws on the canvas in the chart's own lengths, whatever the size and turn of the camera.
import browser
import ./camera { Camera }
import ./paths
import ./vector { Vector }

pub data Brush { pen: CanvasRenderingContext2D, camera: Camera, sharpness: F64 }

pub fn Brush.begin_frame(self) {
  origin = @camera.to_screen(Vector {}) * @sharpness
  across = vector.heading(@camera.angle()) * @camera.scale() * @sharpness
  @pen.set_transform(across.x, across.y, -across.y, across.x, origin.x, origin.y)
  @pen.line_join = :round
  @pen.line_cap = :round
}

// A length in steps, made larger if it would otherwise be fewer pixels than this.
pub fn Brush.at_least(self, steps: F64, pixels: F64) -> F64 { max(steps, pixels / @camera.scale()) }

pub fn Brush.fill(self, path: Path2D, color: Str) {
  @pen.fill_style = color
  @pen.fill(path)
}

pub fn Brush.stroke(self, path: Path2D, color: Str, width: F64) {
  @pen.stroke_style = color
  @pen.line_width = width
  @pen.stroke(path)
}

pub fn Brush.disc(self, center: Vector, radius: F64, color: Str) {
  @fill(paths.circle(center, radius), color)
}

// Text is always upright. `size` is in steps.
pub fn Brush.write(self, text: Str, center: Vector, size: F64, color: Str) {
  point = @camera.to_screen(center)
  pixels = size * @camera.scale()
  @pen.save()
  @pen.set_transform(@sharpness, 0, 0, @sharpness, 0, 0)
  @pen.font = "700 {pixels.to_fixed(1)}px system-ui, sans-serif"
  @pen.text_align = :center
  @pen.fill_style = color
  @pen.fill_text(text, point.x, point.y + pixels * 0.36)
  @pen.restore()
}

// Lays a picture of the canvas's own size over it.
pub fn Brush.cover(self, layer: OffscreenCanvas) {
  @pen.save()
  @pen.reset_transform()
  @pen.draw_image(layer, 0, 0)
  @pen.restore()
}
