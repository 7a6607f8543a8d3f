import ./lattice

table solution(leg: Leg) -> Str {
  :anadyr       => "CLAM TALENT"
  :st_lawrence  => "BOAT SMELL MAIL"
  :bering       => "SLUSH AURA CASTLE BOOM"
  :point_hope   => "TERN RUIN PULP LAST"
  :icy_cape     => "BATH TILT POND DEAD POKE"
  :point_barrow => "BEING BRIDGE RATIO"
  :bathurst     => "FEAT FIST SMOKE CRACK HUSH"
}

test "everyday words can cross each leg for three stars" {
  for leg in Leg.all {
    var game = leg.start()
    for word in solution(leg).words() { game.play(word) }
    expect game.has_arrived() and leg.stars(game.spent) == 3
  }
}

// The search for the cheapest spelling tries every one, so it relies on there being few.
test "no letter is on a chart more than three times" {
  for leg in Leg.all {
    spots = leg.start().chart.spots
    expect spots.all(spot => spots.count(other => other.letter == spot.letter) <= 3)
  }
}

test "each chart has its spots on ice and apart, and its route clear of land" {
  for leg in Leg.all {
    charted = leg.start().chart
    for spot in charted.spots {
      expect charted.sheet.has_ice_at(spot.node)
      expect charted.spots.count(other => lattice.distance(spot.node, other.node) < 3) == 1
    }

    for node in charted.route {
      expect node.cells().all(cell => charted.sheet.ground[cell] != :land)
    }
  }
}

expect [70, 71, 105, 106].map(spent => Leg.anadyr.stars(spent)) == [3, 2, 2, 1]
expect Leg.anadyr.next() == :st_lawrence and Leg.bathurst.next() is none
