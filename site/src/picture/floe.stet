// A slab that has come loose, and drifts off until it's out of sight.
import browser
import ../rules/game { Game }
import ../rules/lattice { Cell }
import ../rules/spelling { Spot }
import ./brush { Brush }
import ./marks
import ./paths
import ./shapes { Outline }
import ./terrain
import ./vector { Vector, noise, scatter }

pub const seconds_in_sight = 3.0

// The current runs against the whales.
const current = Vector { x: -1.1, y: 0.5 }

// `spots` are the weak spots that go with it.
pub type Floe { outline: Outline, center: Vector, travel: Vector, spin: F64, spots: List<Spot> }

pub fn Floe.new(cells: [Cell], before: Game, after: Game) -> Floe {
  require cells.size > 0

  center = vector.middle(cells.map(shapes.cell_middle))
  water = cells.flat_map(
    cell => lattice.neighbors(cell).filter(next => before.sheet.ground[next] == :water)
  )

  // A slab heads for open water if there's any beside it. Otherwise the current drags it under.
  way_out = vector.middle(water.map(shapes.cell_middle)) - center
  course = if water.is_empty() { current } else { vector.heading(way_out.angle()) * 3.5 }
  Floe {
    outline: shapes.outline(cells),
    center,
    travel: course + scatter(cells[0], 1),
    spin: (noise(cells[0], 2) - 0.5) * 5.0 / F64(cells.size).sqrt(),
    spots: before.chart.spots.filter(spot => {
      // A spot may have had water or rock on some sides, and ice from more than one slab.
      first_ice = spot.node.cells().first_where(cell => before.sheet.ground[cell] == :ice)
      first_ice is some(cell) and cells.has(cell) and not after.sheet.has_ice_at(spot.node)
    }),
  }
}

// Where a point of the slab has got to, when `part` of its drift is over.
fn Floe.carry(self, point: Vector, part: F64) -> Vector {
  offset = point - @center
  size = 1.0 - 0.12 * part.sqrt() - 0.4 * part * part
  @center
    + @travel * part * part.sqrt()
    + vector.heading(offset.angle() + @spin * part) * offset.length() * size
}

pub fn Floe.draw(self, brush: Brush, seconds_adrift: F64) {
  part = seconds_adrift / seconds_in_sight
  if not 0.0 <= part < 1.0 { return }

  area = paths.areas(@outline.map(points => points.map(point => @carry(point, part))))
  brush.pen.global_alpha = min(1.0, 2.0 * (1.0 - part))
  brush.stroke(area, "rgb(110 225 235 / 0.2)", 0.5)
  brush.fill(area, terrain.ice_color)
  brush.stroke(area, terrain.ice_edge_color, 0.07)
  for spot in @spots {
    marks.draw_spot(brush, spot, @carry(shapes.position(spot.node), part))
  }

  brush.pen.global_alpha = 1
}
