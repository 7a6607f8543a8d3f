import crc
import ./legs { Leg }
import ./words

expect familiar.upper_ascii().words().all(word => words.is_word(word))

// The numbered ice's pars rest on these words. Before you change them or this sum, see that
// slow/check_every_ice.stet still passes.
expect crc.crc32(0, familiar) == 3774625470

test "hints alone get the whales across every leg" {
  set_time_limit(120s)
  for leg in Leg.all {
    var game = leg.start()
    while not game.has_arrived() {
      hint = find(game) else panic("there's no hint on {leg.title} at {game.place}")
      place = game.place
      game.play(hint.word)
      expect game.place == place + hint.dots
    }

    expect find(game) is none
  }
}

test "each clue adds a letter to what's right, and drops what's wrong" {
  hint = Hint { word: "CLAM", dots: 5, cost: 16 }
  clues = ["", "C", "CLIP", "SEA", "CLAM", "CLAMP"].map(typed => hint.next_clue(typed[..]))
  expect clues == ["C", "CL", "CLA", "C", "CLAM", "CLAM"]
}
