import ../rules/helpers { at }
import ../rules/legs { Leg }

test "only the new crack is bold, and the ring is where the whales would surface" {
  var game = Leg.anadyr.start()
  game.play("SEA")
  plan = game.plan("SEAS") else panic("its letters are on the ice")
  preview = Preview(game, "SEAS", plan, true)
  expect preview.fresh_seams.size == 7 and preview.trail.size == 2 * 19 + 1
  expect preview.landing == shapes.route_points(game.chart.route)[9]
  expect Preview(game, "SEAS", plan, false).landing is none
}

test "the stops are numbered from 1, in the word's order" {
  game = Leg.anadyr.start()
  plan = game.plan("SEALS") else panic("its letters are on the ice")
  expect Preview(game, "SEALS", plan, true).stops == [
    Stop { center: position(at(22, 8)), letter: "S", number: 1 },
    Stop { center: position(at(31, 11)), letter: "E", number: 2 },
    Stop { center: position(at(23, 15)), letter: "A", number: 3 },
    Stop { center: position(at(20, 18)), letter: "L", number: 4 },
    Stop { center: position(at(22, 8)), letter: "S", number: 5 },
  ]
}
