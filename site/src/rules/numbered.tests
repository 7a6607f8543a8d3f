import crc
import ./lattice
import ./trials

expect [100, 101, 104, 105].map(hinted => par_for(hinted)) == [120, 125, 125, 130]

expect ["1", "9999", " 426 ", "009"].map(text => read_number(text)) == [1, 9999, 426, 9]

expect [
  "0", "10000", "1.5", "9.0", "abc", "", "-9", "+9", "1e3", "0x9", "4 26", "18446744073709551625",
].all(text => read_number(text) is none)

// slow/check_every_ice.stet does these two for all the numbers.
test "the hints cross in three to six words, and par follows from what they take" {
  set_time_limit(120s)
  number: IceNumber = each(1, 2, 9, 426, 1000, 2500, 4000, 5500, 7000, 8500, 9999)
  expect (start(number).breath, start(number).strength) == (55, Strength { lungs: 55, reach: 7 })
  crossing = trials.by_hints(:ice(number))
  expect crossing.game.has_arrived() and 3 <= crossing.moves.size <= 6
  expect par(number) == par_for(crossing.game.spent)
}

test "where the survey's hints had a grim word, par follows from what those took" {
  set_time_limit(120s)
  number: IceNumber = each(23, 80, 629, 708)
  surveyed = trials.as_surveyed(start(number))
  expect trials.has_grim_word(surveyed) and par(number) == par_for(surveyed.game.spent)
}

fn coast_of(charted: Chart) -> List<u8> {
  charted.sheet.ground.map(ground => if ground == :land { u8(1) } else { u8(0) })
}

fn route_of(charted: Chart) -> List<u8> { charted.route.flat_map(node => [u8(node.x), u8(node.y)]) }

fn letters_of(charted: Chart) -> List<u8> { charted.spots.map(spot => spot.letter).sorted() }

// Whether some land isn't joined by land to the north or the south edge.
fn has_island(charted: Chart) -> Bool {
  var unseen = charted.sheet.ground.map(ground => ground == :land)
  var waiting: List<lattice.Cell> = [0, lattice.cell_count - 1]
  while waiting.pop() is some(cell) {
    if not unseen[cell] { continue }
    unseen[cell] = false
    waiting.extend(lattice.neighbors(cell))
  }

  unseen.has(true)
}

test "every number has 22 to 28 spots on ice and apart, and a route that's clear of land" {
  set_time_limit(120s)
  for number in 1..=last {
    charted = chart_of(number)
    spots = charted.spots
    is_well_made = 22 <= spots.size <= 28
      and spots.all(spot => {
        charted.sheet.has_ice_at(spot.node)
          and spots.count(other => lattice.distance(spot.node, other.node) < 4) == 1
          and spots.count(other => other.letter == spot.letter) <= 3
      })
      and charted.route.all(node => node.cells().all(cell => charted.sheet.ground[cell] != :land))
    expect (number, is_well_made) == (number, true)
  }
}

test "no two numbers have the same coast, route or letters" {
  set_time_limit(120s)
  var coasts = Set<List<u8>>(), routes = Set<List<u8>>(), letters = Set<List<u8>>()
  for number in 1..=last {
    charted = chart_of(number)
    coasts.add(coast_of(charted))
    routes.add(route_of(charted))
    letters.add(letters_of(charted))
  }

  expect (coasts.size, routes.size, letters.size) == (9999, 9999, 9999)
}

test "some of the first month's have islands, and some have none" {
  expect 5 < List.filled_by(31, i => chart_of(i + 1)).count(has_island) < 26
}

// If this fails, mend the code and not the sum. Players have saved and compared these crossings.
test "every number's ice and par are as players have had them" {
  set_time_limit(120s)
  var sum: u32 = 0
  for number in 1..=last {
    charted = chart_of(number)
    sum = crc.crc32(sum, charted.sheet.ground.map(ground => u8(Int(ground))))
    sum = crc.crc32(sum, route_of(charted))
    for spot in charted.spots {
      sum = crc.crc32(sum, [spot.letter, u8(spot.node.x), u8(spot.node.y)])
    }

    sum = crc.crc32(sum, "{par(number)}")
  }

  expect sum == 3563235792
}
