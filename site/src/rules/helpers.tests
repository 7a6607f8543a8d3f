import ./ice { Ground, Sheet }
import ./lattice { Node, Seam, cell_count, columns, rows }

pub fn at(x: Int, y: Int) -> Node { Node { x, y } }

// Unbroken ice between a north shore and a south shore, which are each one row deep.
pub fn channel() -> List<Ground> {
  List.filled_by(cell_count, cell => if 0 < cell / columns < rows - 1 {
    Ground.ice
  } else {
    Ground.land
  })
}

// The seams of a crack that goes through these nodes.
pub fn seams_through(stops: [Node]) -> List<Seam> {
  var seams = List<Seam>()
  for i in 1..stops.size {
    nodes = lattice.line(stops[i - 1], stops[i])
    for k in 1..nodes.size { seams.push(lattice.seam_along(nodes[k - 1], nodes[k])) }
  }

  seams
}

pub fn water_in(sheet: Sheet) -> Int { sheet.ground.count(ground => ground == :water) }

// A drawing of a channel that has open water at each end, and these marks on its ice. Its route
// runs along row 10, from x = 4 to x = 68.
pub fn drawing_with(marks: [(u8, Int, Int)]) -> Text {
  var drawing = ""
  for y in 0..=rows {
    for x in 0..columns {
      mark = marks.first_where(mark => (mark.1, mark.2) == (x, y))
      drawing.push_char(Char(mark?.0 else plain_mark(x, y)))
    }

    drawing.push('\n')
  }

  drawing
}

fn plain_mark(x: Int, y: Int) -> u8 {
  if (x + y) % 2 == 1 { return ' ' }
  match (x, y) {
    (_, 0 | 22) => '#'
    (4 | 68, 10) => '@'
    (7..=39, _) => '.'
    else => '~'
  }
}
