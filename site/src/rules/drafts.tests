type Seed = Int where 0 <= it <= 9999

test "any draft has its spots on ice and apart, and its route clear of land" (
  number: Seed,
  draft: u8,
) {
  charted = draw(number, draft)
  for spot in charted.spots {
    expect charted.sheet.has_ice_at(spot.node)
    expect charted.spots.count(other => lattice.distance(spot.node, other.node) < 4) == 1
    expect charted.spots.count(other => other.letter == spot.letter) <= 3
  }

  for node in charted.route {
    expect node.cells().all(cell => charted.sheet.ground[cell] != :land)
  }
}

test "a draft is the same each time, and unlike the next one and the next number's" {
  expect draw(9, 0) == draw(9, 0)
  expect draw(9, 0) != draw(9, 1) and draw(9, 1) != draw(10, 0)
}
