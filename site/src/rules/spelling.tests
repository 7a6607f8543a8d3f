import ./helpers { at, channel, seams_through }

const whales = Node { x: 4, y: 10 }

fn spot(letter: u8, x: Int, y: Int) -> Spot { Spot { letter, node: at(x, y) } }

test "a crack costs the distance that it covers" {
  expect cost(Sheet(channel()), [at(10, 4), at(20, 4), at(20, 10)]) == 5 + 6
}

test "a crack takes its stops in the word's order, even if it passes a later one on the way" {
  stops = [at(10, 4), at(16, 4), at(12, 4), at(12, 4), at(13, 5)]
  expect trail(stops).map(node => node.x) == [10, 12, 14, 16, 14, 12, 13]
  expect trail([]) == [] and trail([at(10, 4)]) == [at(10, 4)]
}

test "a stretch is paid for once, whether an earlier word cracked it or this one did" {
  var sheet = Sheet(channel())
  expect cost(sheet, [at(10, 4), at(25, 9), at(10, 4)]) == 10
  sheet.crack(seams_through([at(14, 4), at(20, 4)]))
  expect cost(sheet, [at(10, 4), at(24, 4)]) == 4
  expect cost(sheet, [at(20, 4), at(14, 4)]) == 0
}

test "the nearest letter is passed over if the whole word is cheaper without it" {
  spots = [spot('S', 30, 4), spot('E', 26, 4), spot('E', 36, 4), spot('A', 39, 7)]
  expect cheapest_stops(Sheet(channel()), spots, "SEA", whales) == [at(30, 4), at(36, 4), at(39, 7)]
}

test "a word goes a long way round if that's along old cracks" {
  spots = [spot('A', 30, 10), spot('T', 34, 10), spot('T', 10, 10)]
  var sheet = Sheet(channel())
  expect cheapest_stops(sheet, spots, "AT", whales) == [at(30, 10), at(34, 10)]
  sheet.crack(seams_through([at(10, 10), at(28, 10)]))
  expect cheapest_stops(sheet, spots, "AT", whales) == [at(30, 10), at(10, 10)]
}

test "a word doubles back along its own crack, though another spot is nearer" {
  spots = [spot('D', 10, 10), spot('U', 20, 10), spot('D', 23, 13), spot('S', 10, 8)]
  expect cheapest_stops(Sheet(channel()), spots, "SDUD", whales)
    == [at(10, 8), at(10, 10), at(20, 10), at(10, 10)]
}

test "a doubled letter is two knocks on one spot" {
  spots = [spot('B', 10, 10), spot('E', 14, 10), spot('E', 18, 10)]
  expect cheapest_stops(Sheet(channel()), spots, "BEE", whales)
    == [at(10, 10), at(14, 10), at(14, 10)]
}

test "a spot goes with its slab, but one on the rim stays" {
  spots = [spot('A', 20, 10), spot('B', 20, 8)]
  var sheet = Sheet(channel())
  sheet.crack(seams_through([at(20, 8), at(24, 12), at(16, 12), at(20, 8)]))
  expect cheapest_stops(sheet, spots, "A", whales) is none
  expect cheapest_stops(sheet, spots, "B", whales) == [at(20, 8)]
}

test "a tie goes to the spots that are nearest the whales" {
  spots = [spot('A', 30, 10), spot('T', 36, 10), spot('T', 24, 10)]
  expect cheapest_stops(Sheet(channel()), spots, "AT", whales) == [at(30, 10), at(24, 10)]
  expect cheapest_stops(Sheet(channel()), spots, "AT", at(60, 10)) == [at(30, 10), at(36, 10)]
}
