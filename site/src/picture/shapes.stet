// Turns the lattice into shapes to draw. Lengths here are in steps, so a seam is about 1 long.
import ../rules/ice { Sheet }
import ../rules/lattice { Cell, Node, Seam, cell_count, columns, rows }
import ./vector { Vector, scatter }

const row_height = 0.866

pub const width = F64(columns - 1) / 2.0
pub const height = F64(rows) * row_height

// The chart's outermost corners are pushed this far out, so that it fills a window of any shape.
const horizon = 80.0

// A cell's corner. Unlike a Node, it may be on the chart's edge.
type Corner = (Int, Int)

// The outlines of an area, which run clockwise round it and the other way round its holes.
pub type Outline = List<List<Vector>>

pub fn position(node: Node) -> Vector { corner_position((node.x, node.y)) }

// Each corner is nudged, so that the ice doesn't look tiled.
fn corner_position(corner: Corner) -> Vector {
  (x, y) = corner
  even = Vector {
    x: if x <= 0 { -horizon } else if x >= columns - 1 { width + horizon } else { F64(x) / 2.0 },
    y: if y <= 0 { -horizon } else if y >= rows { height + horizon } else { F64(y) * row_height },
  }

  even + scatter(x, y) * 0.42
}

// The point where a seam bends on its way between two corners.
fn kink(a: Corner, b: Corner) -> Vector {
  corner_position(a).toward(corner_position(b), 0.5) + scatter(a.0 + b.0, a.1 + b.1 + 100) * 0.24
}

// A cell's edges, each running clockwise, in the same order as its neighbors.
fn edges(cell: Cell) -> [(Corner, Corner); 3] {
  (x, y) = (cell % columns, cell / columns)
  if lattice.points_up(cell) {
    tip = (x, y)
    west = (x - 1, y + 1)
    east = (x + 1, y + 1)
    [(west, tip), (tip, east), (east, west)]
  } else {
    tip = (x, y + 1)
    west = (x - 1, y)
    east = (x + 1, y)
    [(tip, west), (east, tip), (west, east)]
  }
}

pub fn cell_middle(cell: Cell) -> Vector {
  vector.middle(edges(cell).map(edge => corner_position(edge.0)))
}

pub fn seam_points(seam: Seam) -> List<Vector> {
  (from, to) = edges(seam / 2)[1 + seam % 2]
  [corner_position(from), kink(from, to), corner_position(to)]
}

// The points of a crack that passes these nodes. Node i is point 2 * i.
pub fn crack_points(nodes: [Node]) -> List<Vector> {
  var points = List<Vector>()
  for i, node in nodes {
    if i > 0 {
      points.push(kink((nodes[i - 1].x, nodes[i - 1].y), (node.x, node.y)))
    }

    points.push(position(node))
  }

  points
}

// Where the route's dots are drawn. Each is right on its node, so it's seen to touch any ice that
// keeps the calf from breathing there.
pub fn route_points(route: [Node]) -> List<Vector> { route.map(position) }

// The way that the whales swim, which is the route with its zigzags evened out.
pub fn fairway(route: [Node]) -> List<Vector> { smoothed(route_points(route)) }

pub fn smoothed(points: [Vector]) -> List<Vector> {
  List.filled_by(points.size, i => {
    if 0 < i < points.size - 1 { vector.middle(points[i - 1..i + 2]) } else { points[i] }
  })
}

pub fn outline(cells: [Cell]) -> Outline {
  inside = Set.of(cells)
  var exits = Map<Corner, List<Corner>>()
  for cell in cells {
    for side, neighbor in lattice.neighbors(cell) {
      (from, to) = edges(cell)[side]
      if neighbor == cell or not inside.has(neighbor) { exits.get_or_insert(from, []).push(to) }
    }
  }

  var loops = Outline()
  for start in exits.keys() {
    while exits.get(start) is some([_, ..]) { loops.push(follow(edit exits, start)) }
  }

  loops
}

// Uses up edges until there's no way on. Every corner has as many ways out as in, so that only
// happens back at the start.
fn follow(edit exits: Map<Corner, List<Corner>>, start: Corner) -> List<Vector> {
  var points = List<Vector>(), here = start
  while exits.get_or_insert(here, []).pop() is some(next) {
    points.extend([corner_position(here), kink(here, next)])
    here = next
  }

  points
}

// The ice that a word set loose, in the pieces that its cracks have cut it into.
pub fn slabs(before: Sheet, after: Sheet) -> List<List<Cell>> {
  var loose = Set.of(ice.cells_of(before.ground, :ice).filter(cell => after.ground[cell] == :water))
  var found = List<List<Cell>>()
  for first in 0..cell_count {
    if not loose.swap_remove(first) { continue }
    var slab = List<Cell>(), waiting: List<Cell> = [first]
    while waiting.pop() is some(cell) {
      slab.push(cell)
      for next in lattice.neighbors(cell) {
        is_joined = not after.cracked[lattice.seam_between(cell, next)]
        if is_joined and loose.swap_remove(next) { waiting.push(next) }
      }
    }

    found.push(slab)
  }

  found
}
