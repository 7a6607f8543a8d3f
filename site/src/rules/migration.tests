import ./helpers { at, channel }

// A route from west to east along the middle of the channel.
fn route() -> List<Node> { List.filled_by(30, i => at(4 + 2 * i, 10)) }

fn with_holes(places: [Int]) -> List<ice.Ground> {
  var ground = channel()
  for place in places {
    for cell in route()[place].cells() { ground[cell] = :water }
  }

  ground
}

test "the calf goes from pool to pool, up to the first gap that's too long" {
  sheet = Sheet(with_holes([0, 5, 10, 16, 20]))
  expect furthest(sheet, route(), 4) == 0
  expect furthest(sheet, route(), 5) == 10
  expect furthest(sheet, route(), 6) == 20
}

test "a hole with ice still touching the route is too small to breathe in" (blocked: u8) {
  var ground = with_holes([0, 4])
  ground[route()[4].cells()[blocked % 6]] = :ice
  expect furthest(Sheet(ground), route(), 5) == 0
}
