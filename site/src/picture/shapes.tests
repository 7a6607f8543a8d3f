import math
import ../rules/helpers { at, channel, seams_through }
import ../rules/legs { Leg }
import ../rules/numbered

// The area that some loops enclose, where a hole counts against it.
fn area(loops: Outline) -> F64 {
  var twice = 0.0
  for points in loops {
    for i, a in points {
      b = points[(i + 1) % points.size]
      twice += a.x * b.y - a.y * b.x
    }
  }

  twice / 2.0
}

test "an outline encloses its cells and no others" (chosen: List<u8>) {
  cells = Set.of(chosen.map(n => (5 + Int(n) / 16 % 4) * columns + 20 + Int(n) % 8))
  var list = List<Cell>()
  for cell in cells { list.push(cell) }
  apart = list.map(cell => area(outline([cell])))
  expect apart.all(size => size > 0.0)
  expect (area(outline(list)) - math.sum(apart)).abs() < 0.0001
}

test "a crack is drawn through the same points as its seams" {
  for to in [at(22, 10), at(21, 11), at(19, 11), at(18, 10), at(19, 9), at(21, 9)] {
    points = crack_points([at(20, 10), to])
    seam = seam_points(lattice.seam_along(at(20, 10), to))
    expect seam == points or seam == points.reversed()
  }
}

test "a crack through a loose slab makes two of it" {
  before = Sheet(channel())
  var after = copy before
  after.crack(seams_through([
    at(22, 10), at(18, 10), at(20, 8), at(24, 12), at(16, 12), at(18, 10),
  ]))
  expect slabs(before, after).map(slab => slab.size) == [4, 12]
  expect slabs(after, after).is_empty()
}

// Whether a disc lies over any of a cell's edge.
fn overlaps(center: Vector, radius: F64, cell: Cell) -> Bool {
  points = outline([cell])[0]
  around = points + [points[0]]
  List
    .filled_by(20 * points.size, i => vector.along(around, F64(i) / 20.0))
    .any(point => (point - center).length() < radius)
}

// So whichever slabs have gone, a dot is seen to have water all round it just when it has air.
test "every dot is drawn over the six cells that decide if it has air, and over no others" {
  route = each(Leg.all).start().chart.route
  (gray, gold) = (0.11, 0.2)
  for i, dot in route_points(route) {
    cells = route[i].cells()
    beyond = cells.flat_map(cell => lattice.neighbors(cell).filter(next => not cells.has(next)))
    expect cells.all(cell => overlaps(dot, gray, cell))
    expect not beyond.any(cell => overlaps(dot, gold, cell))
  }
}

// A spot is drawn at least 24 pixels across, and 37 steps fit across the phone.
test "no numbered ice has spots that overlap on a phone that's 320 pixels wide" {
  set_time_limit(120s)
  for number in 1..=numbered.last {
    points = numbered.chart_of(number).spots.map(spot => position(spot.node) * (320.0 / 37.0))
    are_apart = points.all(a => points.count(b => (a - b).length() < 24.0) == 1)
    expect (number, are_apart) == (number, true)
  }
}
