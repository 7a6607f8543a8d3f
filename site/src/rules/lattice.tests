test "neighbors agree on the seam between them, and no other pair has it" {
  for cell in 0..cell_count {
    for other in neighbors(cell) {
      if other == cell { continue }
      expect neighbors(other).has(cell)
      expect sides(seam_between(cell, other)) == (min(cell, other), max(cell, other))
    }
  }
}

test "the seam along a step parts the two cells that touch both of its ends" {
  for y in 0..rows {
    for x in 0..columns {
      node = node_at(x, y) else continue
      for (dx, dy) in steps {
        next = node_at(x + dx, y + dy) else continue
        (a, b) = sides(seam_along(node, next))
        expect node.cells().filter(cell => next.cells().has(cell)) == [a, b]
        expect neighbors(a).has(b)
      }
    }
  }
}

test "a line stays within half a step of a ruled one" (a: Cell, b: Cell) {
  from = node_at(a % columns, a / columns) else return
  to = node_at(b % columns, b / columns) else return
  length = (F64(to.x - from.x) / 2.0).hypot(F64(to.y - from.y) * 0.866)
  expect line(from, to).all(node => F64(stray(node, from, to)) * 0.433 <= 0.501 * length)
  expect line(to, from) == line(from, to).reversed()
}

// The chart's edges leave a line fewer steps to choose from, and random pairs seldom run along one.
test "so does every line from a corner or the middle" {
  (x0, y0) = each((1, 1), (2, 2), (71, 1), (1, 21), (71, 21), (70, 20), (36, 10))
  for cell in 0..cell_count {
    to = node_at(cell % columns, cell / columns) else continue
    (east, south) = (F64(to.x - x0) * 0.5, F64(to.y - y0) * 0.866)
    for node in line(Node { x: x0, y: y0 }, to) {
      aside = F64(node.x - x0) * 0.5 * south - F64(node.y - y0) * 0.866 * east
      expect aside.abs() <= 0.501 * east.hypot(south)
    }
  }
}

expect distance(Node { x: 2, y: 2 }, Node { x: 10, y: 2 }) == 4
expect distance(Node { x: 2, y: 2 }, Node { x: 2, y: 8 }) == 6
expect distance(Node { x: 2, y: 2 }, Node { x: 11, y: 5 }) == 6
