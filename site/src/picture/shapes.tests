import math
import ../rules/helpers { at, channel, seams_through }

// The area that some loops enclose, where a hole counts against it.
fn area(loops: Outline) -> F64 {
  var twice = 0.0
  for points in loops {
    for i, a in points {
      b = points[(i + 1) % points.size]
      twice += a.x * b.y - a.y * b.x
    }
  }

  twice / 2.0
}

test "an outline encloses its cells and no others" (chosen: List<u8>) {
  cells = Set.of(chosen.map(n => (5 + Int(n) / 16 % 4) * columns + 20 + Int(n) % 8))
  var list = List<Cell>()
  for cell in cells { list.push(cell) }
  apart = list.map(cell => area(outline([cell])))
  expect apart.all(size => size > 0.0)
  expect (area(outline(list)) - math.sum(apart)).abs() < 0.0001
}

test "a crack is drawn through the same points as its seams" {
  for to in [at(22, 10), at(21, 11), at(19, 11), at(18, 10), at(19, 9), at(21, 9)] {
    points = crack_points([at(20, 10), to])
    seam = seam_points(lattice.seam_along(at(20, 10), to))
    expect seam == points or seam == points.reversed()
  }
}

test "a crack through a loose slab makes two of it" {
  before = Sheet(channel())
  var after = copy before
  after.crack(seams_through([
    at(22, 10), at(18, 10), at(20, 8), at(24, 12), at(16, 12), at(18, 10),
  ]))
  expect slabs(before, after).map(slab => slab.size) == [4, 12]
  expect slabs(after, after).is_empty()
}
