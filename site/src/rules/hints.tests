import crc
import ./legs { Leg }
import ./numbered { IceNumber }
import ./words

expect everyday.upper_ascii().words().all(word => words.is_word(word))

// These words have to cross every numbered ice within its par. Before you change them or this sum,
// see that slow/check_every_ice.stet still passes.
expect crc.crc32(0, everyday) == 3282167738

test "a grim word isn't an everyday one, but it's still a word" {
  word = each("BOMB", "DEAD", "DEATH", "DIE", "KNIFE", "TOMB")
  expect not is_everyday(word) and words.is_word(word)
}

// The hints from the start of a numbered ice, for as long as there are any.
fn hints_on(number: IceNumber) -> Text {
  var game = numbered.start(number), given = List<Text>()
  while best_word(game) is some(hint) {
    game.play(hint.word)
    given.push("{hint.word} {hint.cost}")
  }

  given.join(", ")
}

test "a hint that wasn't a grim word stays as it was" {
  set_time_limit(120s)
  expect hints_on(9) == "PIANO 26, CHORD 51, ACE 9"
  var game = Leg.anadyr.start()
  expect best_word(game)?.word == "EASE"
  game.play("EASE")
  expect best_word(game)?.word == "REASON"
}

test "hints alone get the whales across every leg" {
  set_time_limit(120s)
  for leg in Leg.all {
    var game = leg.start()
    while not game.has_arrived() {
      hint = best_word(game) else panic("there's no hint on {leg.title} at {game.place}")
      place = game.place
      game.play(hint.word)
      expect game.place == place + hint.dots
    }

    expect best_word(game) is none
  }
}

test "each clue adds a letter to what's right, and drops what's wrong" {
  hint = Hint { word: "CLAM", dots: 5, cost: 16 }
  clues = ["", "C", "CLIP", "SEA", "CLAM", "CLAMP"].map(typed => hint.next_clue(typed[..]))
  expect clues == ["C", "CL", "CLA", "C", "CLAM", "CLAM"]
}

test "the clues to every everyday word are each of its starts in turn, but for the rude ones" {
  rude = "ABO ASS NIG SPIC SPIK TIT".words().list()
  for word in everyday.upper_ascii().words() {
    hint = Hint { word, dots: 5, cost: 16 }
    var clues: List<Text> = [hint.next_clue("")]
    while clues.last() is some(last) and last != word { clues.push(hint.next_clue(last)) }
    starts = List.filled_by(word.size, i => "{word.first_bytes(i + 1)}")
    expect clues == starts.filter(start => not rude.has(start))
  }
}
