import ./hints
import ./ice { Ground }
import ./lattice
import ./passages { Passage }

// A way across in everyday words.
table solution(leg: Leg) -> Str {
  :anadyr       => "CLAM TALENT"
  :st_lawrence  => "BOAT SMELL MAIL"
  :bering       => "SLUSH AURA CASTLE BOOM"
  :point_hope   => "TERN RUIN PULP LAST"
  :icy_cape     => "HAS ATLAS SODA LODGE ANKLE"
  :point_barrow => "BEING BRIDGE RATIO"
  :bathurst     => "FEAT FIST SMOKE CRACK HUSH"
}

test "everyday words can cross each leg for three stars" {
  for leg in Leg.all {
    var game = leg.start()
    for word in solution(leg).words() {
      expect (word, hints.is_everyday(word)) == (word, true)
      game.play(word)
    }

    expect game.has_arrived() and Passage.leg(leg).stars(game.spent) == 3
  }
}

// The search for the cheapest spelling tries every one, so it relies on there being few.
test "no letter is on a chart more than three times" {
  for leg in Leg.all {
    spots = leg.start().chart.spots
    expect spots.all(spot => spots.count(other => other.letter == spot.letter) <= 3)
  }
}

test "each chart has its spots on ice and apart, and its route clear of land" {
  for leg in Leg.all {
    charted = leg.start().chart
    for spot in charted.spots {
      expect charted.sheet.has_ice_at(spot.node)
      expect charted.spots.count(other => lattice.distance(spot.node, other.node) < 3) == 1
    }

    for node in charted.route {
      expect node.cells().all(cell => charted.sheet.ground[cell] != :land)
    }
  }
}

// What a drawing says is in a cell, going by the marks at its three corners.
fn drawn_ground(lines: [Str], cell: Int) -> Ground {
  (x, y) = (cell % lattice.columns, cell / lattice.columns)
  (tip, base) = if (x + y) % 2 == 0 { (y, y + 1) } else { (y + 1, y) }
  marks = [(x, tip), (x - 1, base), (x + 1, base)].filter_map(
    ((column, row)) => lines[row].bytes.get(column)
  )
  if marks.has('#') { :land } else if marks.has('~') or marks.has('@') { :water } else { :ice }
}

// A letter that's typed a column out would otherwise be dropped without a word, and so would ice
// that's drawn adrift.
test "each chart is just as it's drawn" {
  leg = each(Leg.all)
  charted = leg.start().chart
  lines = drawing(leg).lines()
  for cell, ground in charted.sheet.ground {
    expect (cell, ground) == (cell, drawn_ground(lines, cell))
  }

  expect charted.spots.map(spot => spot.letter)
    == drawing(leg).bytes.filter(mark => mark is 'A'..='Z')
  expect charted.spots.all(spot => lines[spot.node.y][spot.node.x] == spot.letter)
  expect charted.route.count(node => lines[node.y][node.x] is '*' | '@')
    == drawing(leg).bytes.count(mark => mark is '*' | '@')
}

expect Leg.anadyr.next() == :st_lawrence and Leg.bathurst.next() is none

// A crossing is saved as its words and played again, and a best score is judged by today's par. So
// a change to these figures can drop words or stars that a player has saved.
test "each leg's lungs, reach and par, and what its solution takes, are as players have had them" {
  figures = Leg.all.map(leg => {
    var game = leg.start()
    for word in solution(leg).words() { game.play(word) }
    (Int(game.strength.lungs), Int(game.strength.reach), Int(leg.par), game.spent)
  })

  expect figures == [
    (60, 8, 70, 47),
    (60, 8, 100, 69),
    (55, 7, 120, 98),
    (55, 7, 115, 93),
    (50, 6, 120, 109),
    (50, 6, 115, 96),
    (45, 6, 145, 130),
  ]
}

test "a crossing with a word that isn't an everyday one takes what it did when players saved it" {
  var game = Leg.icy_cape.start()
  for word in ["BATH", "TILT", "POND", "DEAD", "POKE"] { game.play(word) }
  expect game.has_arrived() and game.spent == 101
}
