import ./helpers { at, drawing_with, water_in }
import ./legs { Leg }

// The ice lies between x = 7 and x = 39, and the whales wait at x = 6, which is place 1. DEAD goes
// round x = 16 and 18 for 12 breath, and TORT goes round x = 30 and 32 for the same.
fn game_with(lungs: Breath, reach: Size) -> Game {
  drawing = drawing_with([
    ('D', 17, 7), ('E', 21, 11), ('A', 13, 11),
    ('T', 31, 7), ('O', 35, 11), ('R', 27, 11),
  ])
  Game(chart.parse(drawing) else panic("the drawing is sound"), Strength { lungs, reach })
}

test "a pool within the calf's reach moves the whales on, and fills the mother's lungs" {
  var game = game_with(lungs: 20, reach: 7)
  expect game.chart.route[game.place] == at(6, 10)
  game.play("DEAD")
  expect game.chart.route[game.place] == at(18, 10)
  expect (game.breath, game.spent, game.has_arrived()) == (20, 12, false)
  game.play("TORT")
  expect (game.spent, game.has_arrived()) == (24, true)
  expect game.play("TEA") fails Refusal.arrived
}

test "a pool that's too far off gives no air until the gap is closed" {
  var game = game_with(lungs: 24, reach: 7)
  water = water_in(game.sheet)
  game.play("TORT")
  expect (game.place, game.breath, water_in(game.sheet) - water) == (1, 12, 16)
  game.play("DEAD")
  expect game.has_arrived()
}

test "a word can take the last of the breath, but no more" {
  var game = game_with(lungs: 12, reach: 7)
  game.play("DEAD")
  var weaker = game_with(lungs: 11, reach: 7)
  expect weaker.play("DEAD") fails Refusal.out_of_breath
}

test "each mistake is refused for its own reason" {
  var game = game_with(lungs: 40, reach: 2)
  expect game.play("") fails Refusal.too_short
  expect game.play("AT") fails Refusal.too_short
  expect game.play("DAED") fails Refusal.not_a_word
  expect game.play("DOG") fails Refusal.missing_letter
  game.play("DEAD")
  expect game.play("DEAD") fails Refusal.nothing_new
  expect game.play("ADD") fails Refusal.nothing_new
  expect (game.breath, game.spent) == (28, 12)
}

test "a weak spot beside rock goes with the last of its ice" {
  // The rock at (20, 4) takes two of the cells round T. DEAD cuts off the other four.
  drawing = drawing_with([
    ('#', 20, 4), ('T', 21, 5),
    ('D', 19, 5), ('E', 22, 4), ('A', 22, 8),
  ])
  var game =
    Game(chart.parse(drawing) else panic("the drawing is sound"), Strength { lungs: 60, reach: 7 })
  expect game.spots().has(Spot { letter: 'T', node: at(21, 5) }) and game.plan("TEA") is not none
  game.play("DEAD")
  expect at(21, 5).cells().map(cell => game.sheet.ground[cell])
    == [:land, :land, :water, :water, :water, :water]
  expect game.spots().map(spot => spot.letter) == ['E', 'D', 'A']
  expect game.play("TEA") fails Refusal.missing_letter
}

test "a tie goes to the spots that are nearest to where the whales have got to" {
  var game = Leg.anadyr.start()
  game.play("SEAS")
  southern: List<Node> = [at(20, 18), at(23, 15), at(40, 14), at(54, 14), at(55, 7)]
  northern: List<Node> = [at(20, 18), at(23, 15), at(28, 4), at(54, 2), at(55, 7)]
  expect spelling.cost(game.sheet, southern) == spelling.cost(game.sheet, northern)
  expect game.plan("LATER")?.stops == southern
}
