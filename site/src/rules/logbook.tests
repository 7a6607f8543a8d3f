test "a replay lists what each word cost, and stops at one that's refused" {
  crossing = replay(:leg(:anadyr), ["SEA", "SEAS", "EEEEEEEEEEEEEEEEEEEEEEEEEEEEEE", "REASON"])
  expect crossing.moves == [Move { word: "SEA", cost: 12 }, Move { word: "SEAS", cost: 7 }]
  expect crossing.game.spent == 19
}

// Records as a tab does that has seen all that's saved.
fn record_afresh(edit book: Logbook, passage: Passage, played: [Text]) {
  seen = book.entry(passage).words
  expect book.record(passage, seen, played)
}

test "the best score is the least of the finished crossings" {
  var book = Logbook {}
  record_afresh(edit book, :leg(:anadyr), ["SEAS"])
  expect book.entry(:leg(:anadyr)).best is none and book.stars(:leg(:anadyr)) == 0
  record_afresh(edit book, :leg(:anadyr), ["SEAS", "REASON"])
  expect book.entry(:leg(:anadyr)).best == 49
  record_afresh(edit book, :leg(:anadyr), ["CLAM", "TALENT"])
  record_afresh(edit book, :leg(:anadyr), ["SEAS", "REASON"])
  record_afresh(edit book, :leg(:anadyr), [])
  expect book.entry(:leg(:anadyr)) == Entry { best: 47 }
  expect book.stars(:leg(:anadyr)) == 3 and book.stars(:leg(:bering)) == 0
}

test "starting one leg over leaves the others' crossings and stars" {
  var book = Logbook { leg: :bering }
  record_afresh(edit book, :leg(:anadyr), ["SEAS", "REASON"])
  record_afresh(edit book, :leg(:st_lawrence), ["BOAT"])
  record_afresh(edit book, :leg(:bering), ["SLUSH"])
  record_afresh(edit book, :leg(:bering), [])
  expect book.entry(:leg(:anadyr)) == Entry { words: ["SEAS", "REASON"], best: 49 }
  expect book.entry(:leg(:st_lawrence)) == Entry { words: ["BOAT"] }
  expect book.entry(:leg(:bering)) == Entry {} and book.leg == :bering
}

test "a replay of each word so far gives the game that was being played" {
  played: List<Text> = ["BATH", "TILT", "POND", "DEAD", "POKE"]
  var game = Leg.icy_cape.start()
  for i, word in played {
    expect replay(:leg(:icy_cape), played[..i]).game == game
    game.play(word)
  }

  // Nothing is played after the whales have arrived.
  crossing = replay(:leg(:icy_cape), played + ["BATH"])
  expect crossing.game == game and game.has_arrived() and crossing.moves.size == 5
}

test "a replay doesn't go on past a word that's refused" {
  var book = Logbook {}
  record_afresh(edit book, :leg(:anadyr), ["SEAS", "QQQ", "REASON"])
  expect book.entry(:leg(:anadyr)).best is none
}

test "each number keeps its own words and best, apart from the legs'" {
  var book = Logbook {}
  record_afresh(edit book, :leg(:anadyr), ["SEAS", "REASON"])
  record_afresh(edit book, :ice(9), ["PIANO", "CHORD", "ACE"])
  record_afresh(edit book, :ice(99), ["SEA"])
  expect book.entry(:ice(9)).best == 86 and book.stars(:ice(9)) == 3
  record_afresh(edit book, :ice(9), [])
  expect book.entry(:ice(9)) == Entry { best: 86 }
  expect book.entry(:ice(99)) == Entry { words: ["SEA"] } and book.entry(:ice(1)) == Entry {}
  expect book.entry(:leg(:anadyr)) == Entry { words: ["SEAS", "REASON"], best: 49 }
}
