test "a replay lists what each word cost, and stops at one that's refused" {
  crossing = replay(:anadyr, ["SEA", "SEAS", "EEEEEEEEEEEEEEEEEEEEEEEEEEEEEE", "REASON"])
  expect crossing.moves == [Move { word: "SEA", cost: 12 }, Move { word: "SEAS", cost: 7 }]
  expect crossing.game.spent == 19
}

// Records as a tab does that has seen all that's saved.
fn record_afresh(edit book: Logbook, leg: Leg, played: [Text]) {
  seen = book.entry(leg).words
  expect book.record(leg, seen, played)
}

test "the best score is the least of the finished crossings" {
  var book = Logbook {}
  record_afresh(edit book, :anadyr, ["SEAS"])
  expect book.entry(:anadyr).best is none and book.stars(:anadyr) == 0
  record_afresh(edit book, :anadyr, ["SEAS", "REASON"])
  expect book.entry(:anadyr).best == 49
  record_afresh(edit book, :anadyr, ["CLAM", "TALENT"])
  record_afresh(edit book, :anadyr, ["SEAS", "REASON"])
  record_afresh(edit book, :anadyr, [])
  expect book.entry(:anadyr) == Entry { best: 47 }
  expect book.stars(:anadyr) == 3 and book.stars(:bering) == 0
}

test "starting one leg over leaves the others' crossings and stars" {
  var book = Logbook { leg: :bering }
  record_afresh(edit book, :anadyr, ["SEAS", "REASON"])
  record_afresh(edit book, :st_lawrence, ["BOAT"])
  record_afresh(edit book, :bering, ["SLUSH"])
  record_afresh(edit book, :bering, [])
  expect book.entry(:anadyr) == Entry { words: ["SEAS", "REASON"], best: 49 }
  expect book.entry(:st_lawrence) == Entry { words: ["BOAT"] }
  expect book.entry(:bering) == Entry {} and book.leg == :bering
}

test "a replay of each word so far gives the game that was being played" {
  played: List<Text> = ["BATH", "TILT", "POND", "DEAD", "POKE"]
  var game = Leg.icy_cape.start()
  for i, word in played {
    expect replay(:icy_cape, played[..i]).game == game
    game.play(word)
  }

  // Nothing is played after the whales have arrived.
  crossing = replay(:icy_cape, played + ["BATH"])
  expect crossing.game == game and game.has_arrived() and crossing.moves.size == 5
}

test "a replay doesn't go on past a word that's refused" {
  var book = Logbook {}
  record_afresh(edit book, :anadyr, ["SEAS", "QQQ", "REASON"])
  expect book.entry(:anadyr).best is none
}
