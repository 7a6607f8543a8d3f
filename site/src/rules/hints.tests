import crc
import ./legs { Leg }
import ./trials
import ./words

expect everyday.upper_ascii().words().all(word => words.is_word(word))

// These words have to cross every numbered ice within its par. Before you change them or this sum,
// see that slow/check_every_ice.stet still passes.
expect crc.crc32(0, everyday) == 3282167738

test "a grim word isn't an everyday one, but it's still a word" {
  word = each("BOMB", "DEAD", "DEATH", "DIE", "KNIFE", "TOMB")
  expect not is_everyday(word) and words.is_word(word)
}

test "the hint is the everyday word that gains the most dots for its breath" {
  set_time_limit(120s)
  expect trials.by_hints(:ice(9)).moves.map(move => "{move.word} {move.cost}")
    == ["PIANO 26", "CHORD 51", "ACE 9"]
  expect trials.by_hints(:leg(:anadyr)).moves.map(move => move.word) == ["EASE", "REASON"]
}

test "hints alone get the whales across every leg" {
  set_time_limit(120s)
  leg = each(Leg.all)
  expect trials.by_hints(:leg(leg)).game.has_arrived()
}

test "each clue adds a letter to what's right, and drops what's wrong" {
  hint = Hint { word: "CLAM", dots: 5, cost: 16 }
  clues = ["", "C", "CLIP", "SEA", "CLAM", "CLAMP"].map(typed => hint.next_clue(typed[..]))
  expect clues == ["C", "CL", "CLA", "C", "CLAM", "CLAM"]
}

test "the clues to every everyday word are each of its starts in turn, but for the rude ones" {
  rude = "ABO ASS NIG SPIC SPIK TIT".words().list()
  for word in everyday.upper_ascii().words() {
    hint = Hint { word, dots: 5, cost: 16 }
    var clues: List<Text> = [hint.next_clue("")]
    while clues.last() is some(last) and last != word { clues.push(hint.next_clue(last)) }
    starts = List.filled_by(word.size, i => "{word.first_bytes(i + 1)}")
    expect clues == starts.filter(start => not rude.has(start))
  }
}
