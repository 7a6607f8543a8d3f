import ../rules/legs { Leg }

test "only the new crack is bold, and the ring is where the whales would surface" {
  var game = Leg.anadyr.start()
  game.play("SEA")
  plan = game.plan("SEAS") else panic("its letters are on the ice")
  preview = Preview(game, "SEAS", plan, true)
  expect preview.fresh_seams.size == 7 and preview.trail.size == 2 * 19 + 1
  expect preview.landing == shapes.route_points(game.chart.route)[9]
  expect Preview(game, "SEAS", plan, false).landing is none
}
