// The open water, which lies under everything else.
import browser
import ./brush { Brush }
import ./paths
import ./shapes
import ./vector { Vector, noise }

pub fn draw(brush: Brush, seconds: F64) {
  depth = brush.pen.create_linear_gradient(0, 0, shapes.width, shapes.height)
  depth.add_color_stop(0, "#14607f")
  depth.add_color_stop(1, "#0f5377")
  brush.pen.fill_style = depth
  brush.pen.fill_rect(-100, -100, 250, 250)

  // Each glint swells and fades in its own time.
  glints = List.filled_by(260, i => {
    wave = seconds * 0.7 + noise(i, 3) * 40.0
    center = Vector {
      x: (noise(i, 1) * 1.4 - 0.2) * shapes.width + (wave * 0.5).sin() * 0.3,
      y: noise(i, 2) * shapes.height,
    }

    half = Vector { x: 0.32 * max(wave.sin(), 0.0) }
    points: List<Vector> = [center - half, center + Vector { y: half.x * 0.2 }, center + half]
    points
  })

  brush.stroke(paths.lines(glints), "rgb(170 230 245 / 0.17)", 0.05)
}
