test "neighbors agree on the seam between them, and no other pair has it" {
  for cell in 0..cell_count {
    for other in neighbors(cell) {
      if other == cell { continue }
      expect neighbors(other).has(cell)
      expect sides(seam_between(cell, other)) == (min(cell, other), max(cell, other))
    }
  }
}

test "the seam along a step parts the two cells that touch both of its ends" {
  for y in 0..rows {
    for x in 0..columns {
      node = node_at(x, y) else continue
      for (dx, dy) in steps {
        next = node_at(x + dx, y + dy) else continue
        (a, b) = sides(seam_along(node, next))
        expect node.cells().filter(cell => next.cells().has(cell)) == [a, b]
        expect neighbors(a).has(b)
      }
    }
  }
}

test "a line stays within half a step of a ruled one" (a: Cell, b: Cell) {
  from = node_at(a % columns, a / columns) else return
  to = node_at(b % columns, b / columns) else return
  length = (F64(to.x - from.x) / 2.0).hypot(F64(to.y - from.y) * 0.866)
  expect line(from, to).all(node => F64(stray(node, from, to)) * 0.433 <= 0.501 * length)
  expect line(to, from) == line(from, to).reversed()
}

expect distance(Node { x: 2, y: 2 }, Node { x: 10, y: 2 }) == 4
expect distance(Node { x: 2, y: 2 }, Node { x: 2, y: 8 }) == 6
expect distance(Node { x: 2, y: 2 }, Node { x: 11, y: 5 }) == 6
