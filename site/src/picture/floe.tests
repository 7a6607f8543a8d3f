import ../rules/legs { Leg }

// C is at the ice's edge, so it has open water on one side before its slab goes.
test "each weak spot that goes rides off on one slab, even from the ice's edge" {
  before = Leg.anadyr.start()
  var after = copy before
  after.play(each("CLAMP", "CLAMPS", "MARCH", "WORLD"))
  gone = before.spots().filter(spot => not after.spots().has(spot))
  floes = shapes.slabs(before.sheet, after.sheet).map(cells => Floe(cells, before, after))
  expect not gone.is_empty()
  expect floes.flat_map(floe => floe.spots).sorted_by(spot => (spot.node.y, spot.node.x)) == gone
}
