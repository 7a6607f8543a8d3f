// Paints the ice and the land. They only change when a word is cracked, so they're painted once on
// a layer of their own, which each frame then copies.
import browser
import ../rules/ice { Sheet }
import ../rules/lattice { seam_count }
import ./camera { Camera }
import ./paths
import ./shapes
import ./vector { Vector, noise, scatter }

type Pen = OffscreenCanvasRenderingContext2D

pub const ice_color = "#e9f4f8"
pub const ice_edge_color = "#7cc4d9"
pub const crack_color = "#17506e"

// `sharpness` is how many of the screen's pixels there are to one of the camera's.
pub fn paint(sheet: Sheet, camera: Camera, sharpness: F64) -> OffscreenCanvas {
  layer = OffscreenCanvas(max(camera.width * sharpness, 1.0), max(camera.height * sharpness, 1.0))
  pen = layer.get_context("2d") else return layer
  origin = camera.to_screen(Vector {})
  pen.scale(sharpness, sharpness)
  pen.translate(origin.x, origin.y)
  pen.rotate(camera.angle())
  pen.scale(camera.scale(), camera.scale())
  pen.line_join = :round
  pen.line_cap = :round

  paint_ice(pen, paths.areas(shapes.outline(ice.cells_of(sheet.ground, :ice))))
  paint_land(pen, paths.areas(shapes.outline(ice.cells_of(sheet.ground, :land))))
  paint_cracks(pen, sheet)
  layer
}

fn stroke(pen: Pen, path: Path2D, color: Str, width: F64) {
  pen.stroke_style = color
  pen.line_width = width
  pen.stroke(path)
}

fn paint_ice(pen: Pen, area: Path2D) {
  // Most of the ice is under water, where it shows as a glow round the edge.
  for width in [1.1, 0.7, 0.35] { stroke(pen, area, "rgb(110 225 235 / 0.11)", width) }
  pen.fill_style = ice_color
  pen.fill(area)

  pen.save()
  pen.clip(area)
  paint_patches(pen, seed: 1, color: "rgb(150 200 225 / 0.13)", size: 4.5)
  paint_patches(pen, seed: 2, color: "rgb(255 255 255 / 0.42)", size: 3.0)
  paint_drifts(pen)
  stroke(pen, area, "rgb(255 255 255 / 0.8)", 0.36)
  pen.restore()
  stroke(pen, area, ice_edge_color, 0.07)
}

fn paint_land(pen: Pen, area: Path2D) {
  stroke(pen, area, "rgb(40 75 110 / 0.18)", 0.5)
  pen.fill_style = "#76808f"
  pen.fill(area)

  // Bands of rock rise from the shore to the snowy tundra.
  pen.save()
  pen.clip(area)
  stroke(pen, area, "#687282", 3.4)
  paint_patches(pen, seed: 3, color: "rgb(225 235 245 / 0.22)", size: 3.0)
  paint_patches(pen, seed: 5, color: "rgb(235 242 250 / 0.5)", size: 1.1)
  stroke(pen, area, "#565f70", 1.7)
  stroke(pen, area, "#444c5c", 0.95)
  stroke(pen, area, "#2f3644", 0.36)
  pen.restore()
}

// A place on the chart or a little way off it, which is always the same for the same arguments.
fn somewhere(seed: Int, i: Int) -> Vector {
  Vector {
    x: (noise(i, seed * 7) * 1.4 - 0.2) * shapes.width,
    y: (noise(seed * 13, i) * 1.4 - 0.2) * shapes.height,
  }
}

// Patches that the wind has drawn out, all in the same direction.
fn paint_patches(pen: Pen, seed: Int, color: Str, size: F64) {
  pen.fill_style = color
  for i in 0..170 {
    center = somewhere(seed, i)
    radius = size * (0.2 + 0.5 * noise(i, seed))
    pen.fill(paths.blob(List.filled_by(9, k => {
      out = vector.heading(F64(k) * 0.7) * radius * (0.55 + 0.6 * noise(i, k))
      center + Vector { x: out.x, y: out.y * 0.42 - out.x * 0.22 }
    })))
  }
}

fn paint_drifts(pen: Pen) {
  drifts = List.filled_by(520, i => {
    start = somewhere(4, i)
    end = start + Vector { x: 1.0, y: -0.24 } * (0.25 + 0.7 * noise(i, 5))
    points: List<Vector> = [start, start.toward(end, 0.5) + scatter(i, 6) * 0.12, end]
    points
  })

  stroke(pen, paths.lines(drifts), "rgb(130 180 210 / 0.2)", 0.035)
}

// A crack that has open water on one side has become the edge of a pool, which is already drawn.
fn paint_cracks(pen: Pen, sheet: Sheet) {
  var cracks = List<List<Vector>>()
  for seam in 0..seam_count {
    (a, b) = lattice.sides(seam)
    if sheet.cracked[seam] and sheet.ground[a] != :water and sheet.ground[b] != :water {
      cracks.push(shapes.seam_points(seam))
    }
  }

  path = paths.lines(cracks)
  stroke(pen, path, "rgb(124 196 217 / 0.45)", 0.26)
  stroke(pen, path, crack_color, 0.09)
}
