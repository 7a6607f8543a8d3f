// The sea is tiled with small triangles, called cells. Two cells meet along a seam, and six seams
// meet at a node. A crack only ever runs along seams, so no rule has to round anything.
//
//        x = 0   1   2   3   4
//    y = 0   o-------o-------o       x counts half steps, so a node's x + y is even.
//           / \  1  / \  3  / \
//          / 0 \   / 2 \   / 4 \     A cell is numbered by where its middle is, row by row.
//    y = 1 -----o-------o-------

// The number of columns is odd, so the cells that point up are just those with even numbers.
pub const columns = 73
pub const rows = 22
pub const cell_count = columns * rows
pub const seam_count = 2 * cell_count

pub type Cell = Int where 0 <= it < cell_count

// Seam 2n is on the east side of cell n, and seam 2n + 1 is on its south side.
pub type Seam = Int where 0 <= it < seam_count

// A node that has six cells round it.
pub data Node { x: Int, y: Int } where is_node(x, y)

const steps = [(2, 0), (1, 1), (-1, 1), (-2, 0), (-1, -1), (1, -1)]

fn is_node(x: Int, y: Int) -> Bool { 0 < x < columns - 1 and 0 < y < rows and (x + y) % 2 == 0 }

pub fn node_at(x: Int, y: Int) -> Node? {
  if is_node(x, y) { Node { x, y } } else { none }
}

// The picture above, as the claims use it. A cell has its tip on one row of nodes, and its two
// other corners on the row above or below. A corner may be on the chart's edge.
pub spec fn has_corner(cell: Cell, x: Int, y: Int) -> Bool {
  (tip, base) = tip_and_base(cell)
  (x == cell % columns and y == tip) or ((x - cell % columns).abs() == 1 and y == base)
}

pub spec fn tip_and_base(cell: Cell) -> (Int, Int) {
  row = cell / columns
  if (cell % columns + row) % 2 == 0 { (row, row + 1) } else { (row + 1, row) }
}

pub spec fn touches(cell: Cell, node: Node) -> Bool { has_corner(cell, node.x, node.y) }

// Whether two cells have two corners in common, and so a whole side.
pub spec fn share_a_side(a: Cell, b: Cell) -> Bool {
  x = a % columns
  (tip, base) = tip_and_base(a)
  (at_tip, at_west, at_east) =
    (has_corner(b, x, tip), has_corner(b, x - 1, base), has_corner(b, x + 1, base))
  a != b and ((at_tip and at_west) or (at_tip and at_east) or (at_west and at_east))
}

// Whether this seam runs from one of these nodes to the other.
pub spec fn joins(seam: Seam, from: Node, to: Node) -> Bool {
  (a, b) = sides(seam)
  from != to
    and a != b
    and neighbors(a).has(b)
    and touches(a, from)
    and touches(a, to)
    and touches(b, from)
    and touches(b, to)
}

pub fn Node.cells(self) -> [Cell; 6] {
  claim every cell: Cell { result.has(cell) == touches(cell, self) }

  below = @y * columns + @x
  above = below - columns
  [above - 1, above, above + 1, below - 1, below, below + 1]
}

pub fn points_up(cell: Cell) -> Bool { cell % 2 == 0 }

// The cells that share a seam with this one. A cell stands in for a neighbor that's off the chart.
pub fn neighbors(cell: Cell) -> [Cell; 3] {
  claim every other: Cell {
    other == cell or result.has(other) == share_a_side(cell, other)
  }

  column = cell % columns
  across = if points_up(cell) { cell + columns } else { cell - columns }
  [
    if column > 0 { cell - 1 } else { cell },
    if column < columns - 1 { cell + 1 } else { cell },
    Cell.of(across) else cell,
  ]
}

// The seam that two neighboring cells share.
pub fn seam_between(a: Cell, b: Cell) -> Seam {
  claim if a != b and neighbors(a).has(b) { sides(result) == (min(a, b), max(a, b)) }

  2 * min(a, b) + if (a - b).abs() == 1 { 0 } else { 1 }
}

// The cells on either side of a seam.
pub fn sides(seam: Seam) -> (Cell, Cell) {
  cell = seam / 2
  (cell, Cell.of(cell + if seam % 2 == 0 { 1 } else { columns }) else cell)
}

// The seam that joins two nodes which are one step apart.
pub fn seam_along(a: Node, b: Node) -> Seam {
  claim if distance(a, b) == 1 {
    every seam: Seam { joins(seam, a, b) == (seam == result) }
  }

  if a.y == b.y {
    2 * ((a.y - 1) * columns + (a.x + b.x) / 2) + 1
  } else {
    2 * (min(a.y, b.y) * columns + min(a.x, b.x))
  }
}

// The fewest seams that lead from one node to another.
pub fn distance(a: Node, b: Node) -> Int {
  (across, down) = ((a.x - b.x).abs(), (a.y - b.y).abs())
  down + max(across - down, 0) / 2
}

// `line` shows that there's a way of that length, and this shows that none is shorter.
pub proof fn no_way_is_shorter(from: Node, next: Node, to: Node) {
  claim (distance(from, to) == 0) == (from == to) and distance(from, to) >= 0
  claim (distance(from, next) == 1) == any seam: Seam { joins(seam, from, next) }
  claim distance(from, to) <= distance(from, next) + distance(next, to)

  prove if distance(from, next) == 1 { joins(seam_along(from, next), from, next) }
}

// So a word that retraces an old crack backward breaks nothing.
pub proof fn the_way_back_is_the_same(from: Node, to: Node) {
  claim line(to, from) == line(from, to).reversed()
}

// The nodes on the straightest way from one node to another, including both. The way back is over
// the same nodes, so a word that retraces a crack makes no new one.
pub fn line(from: Node, to: Node) -> List<Node> {
  claim never panics
  claim terminates
  claim result.size == distance(from, to) + 1
    and result[0] == from
    and result[result.size - 1] == to
  claim every i in 1..result.size { distance(result[i - 1], result[i]) == 1 }

  if (from.x, from.y) <= (to.x, to.y) { walk(from, to) } else { walk(to, from).reversed() }
}

fn walk(from: Node, to: Node) -> List<Node> {
  claim result.size == distance(from, to) + 1
    and result[0] == from
    and result[result.size - 1] == to
  claim every i in 1..result.size { distance(result[i - 1], result[i]) == 1 }

  var nodes: List<Node> = [from], here = from
  while here != to {
    invariant nodes.size + distance(here, to) == distance(from, to) + 1
    invariant nodes[0] == from and nodes[nodes.size - 1] == here
    decreases distance(here, to)

    here = step_toward(here, from, to)
    nodes.push(here)
  }

  nodes
}

// Of the steps that get nearer to `to`, this takes the one that strays least from a ruled line.
fn step_toward(here: Node, from: Node, to: Node) -> Node {
  require here != to
  claim distance(here, result) == 1 and distance(result, to) == distance(here, to) - 1

  var best = here
  for (dx, dy) in steps {
    next = node_at(here.x + dx, here.y + dy) else continue
    is_straighter = best == here or stray(next, from, to) < stray(best, from, to)
    if distance(next, to) < distance(here, to) and is_straighter { best = next }
  }

  best
}

fn stray(node: Node, from: Node, to: Node) -> Int {
  ((node.x - from.x) * (to.y - from.y) - (node.y - from.y) * (to.x - from.x)).abs()
}
