import ../rules/legs { Leg }

test "the calf waits for the slab to part, and then swims to where the game has her" {
  before = Leg.anadyr.start()
  var after = copy before
  after.play("SEAS")
  breakup = Breakup(before, after, before.plan("SEAS")?.stops else [])
  expect breakup.floes.size == 1
  expect breakup.course(breakup.parts_at()).place == 1.0
  expect breakup.course(1.0).errand is not none and breakup.course(1.0).is_diving

  end = breakup.course(breakup.ends_at())
  expect end.place == 9.0 and end.errand is none and not end.is_diving
}
