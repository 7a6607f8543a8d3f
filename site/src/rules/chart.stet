// A chart is one stretch of the migration, as it is before any word has cracked it.
import ./ice { Ground, Sheet }
import ./lattice { Node, cell_count }
import ./spelling { Spot }

pub type Chart {
  pub readonly sheet: Sheet,
  pub readonly spots: List<Spot>,
  pub readonly route: List<Node>,
}
  // The whales start in open water.
  claim @route.size > 0 and @sheet.is_clear_at(@route[0])
  // The route's dots are a step apart, so the calf's reach in dots is a distance.
  claim every i in 1..@route.size { lattice.distance(@route[i - 1], @route[i]) == 1 }
  claim every seam in 0..lattice.seam_count { not @sheet.cracked[seam] }

// Reads a drawing that has a character for each node, or gives none if the route doesn't begin in
// open water.
//
//     #  land         A to Z  a weak spot
//     ~  open water   *       a bend in the route, which runs from west to east
//     .  ice          @       a bend in open water
pub fn parse(drawing: Str) -> Chart? {
  var ground = List.filled(cell_count, Ground.ice), spots = List<Spot>(), bends = List<Node>()
  for y, row in drawing.lines() {
    for x, mark in row.bytes {
      if mark is '#' { cover(edit ground, x, y, :land) }
      if mark is '~' | '@' { cover(edit ground, x, y, :water) }
      node = lattice.node_at(x, y) else continue
      if mark is 'A'..='Z' { spots.push(Spot { letter: mark, node }) }
      if mark is '*' | '@' { bends.push(node) }
    }
  }

  sheet = Sheet(ground)
  route = spelling.trail(bends.sorted_by(bend => bend.x))
  if not sheet.is_clear_at(try route.first()) { return none }
  Chart { sheet, spots, route }
}

// Fills the cells round a mark, which may be on the chart's edge. Land wins over water.
fn cover(edit ground: [Ground], x: Size, y: Size, kind: Ground) {
  for row in max(y - 1, 0)..min(y + 1, lattice.rows) {
    for column in max(x - 1, 0)..min(x + 2, lattice.columns) {
      edit cell = ground[row * lattice.columns + column]
      if cell != :land { cell = kind }
    }
  }
}
