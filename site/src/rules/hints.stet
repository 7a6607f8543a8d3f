// Finds a word that helps the whales on. The page asks `for_player`.
import ./detours
import ./game { Game, Plan }
import ./logbook { Crossing }
import ./passages { Passage }

// A hint is only ever one of these everyday words, so that a few of its letters can give it away.
// They have to suit a child, and hints.tests names the grim ones that must stay out.
pub const everyday: Str = embed "everyday.txt"

pub fn is_everyday(word: Str) -> Bool { everyday.upper_ascii().words().list().has(word) }

pub data Hint { word: Text, dots: Int, cost: Int }

fn Hint.new(game: Game, word: Str, plan: Plan) -> Hint {
  Hint { word, dots: plan.place - game.place, cost: plan.cost }
}

// The hint that the player gets. It's the best word, unless they're following a detour.
pub fn for_player(passage: Passage, crossing: Crossing) -> Hint? {
  claim if result is some(hint) { is_sound(crossing.game, hint) and is_everyday(hint.word) }

  // A detour never leaves the player without a hint, and changes no hint but its own.
  claim result == best_word(crossing.game)
    or (result is some(hint)
      and detours.across(passage).starts_with(logbook.words_of(crossing.moves) + [hint.word]))

  along_detour(passage, crossing) else best_word(crossing.game)
}

// The detour's next word, if the player is on one. It's passed over if it isn't fit to be a hint.
fn along_detour(passage: Passage, crossing: Crossing) -> Hint? {
  game = crossing.game
  word = try detours.next_word(passage, crossing.moves.map(move => move.word))
  plan = game.plan(word)
  if not is_everyday(word) or game.refusal(word, plan) is not none { return none }
  Hint(game, word, try plan)
}

// A pool is worth some breath in itself, or the best hint would often be a nibble at the ice's
// edge.
const breath_per_turn = 15

// The everyday word that gains the most dots for its breath, or none if none gains any.
pub fn best_word(game: Game) -> Hint? {
  // A hint can always be played, and does what it says.
  claim if result is some(hint) { is_sound(game, hint) and hint.dots > 0 }

  // A word that's kept out of the everyday ones is never a hint.
  claim if result is some(hint) { is_everyday(hint.word) }

  // The page only says that no everyday word moves the whales on if that's so.
  claim if result is none {
    every word in everyday.upper_ascii().words() { not moves_them(game, word) }
  }

  best_of(game, everyday.upper_ascii().words().list())
}

// Of words that tie, this takes the first.
pub fn best_of(game: Game, candidates: [Str]) -> Hint? {
  claim if result is some(hint) {
    is_sound(game, hint) and hint.dots > 0 and candidates.has(hint.word)
  }

  claim if result is none {
    every word in candidates { not moves_them(game, word) }
  }

  var best: Hint? = none
  for word in candidates {
    plan = game.plan(word) else continue
    hint = Hint(game, word, plan)
    is_better = hint.dots > 0 and (best.map(other => worth(hint) > worth(other)) else true)
    if is_better and game.refusal(word, plan) is none { best = hint }
  }

  best
}

spec fn is_sound(game: Game, hint: Hint) -> Bool {
  game.plan(hint.word) is some(plan)
    and game.refusal(hint.word, plan) is none
    and plan.cost == hint.cost
    and plan.place == game.place + hint.dots
}

spec fn moves_them(game: Game, word: Str) -> Bool {
  game.plan(word) is some(plan) and game.refusal(word, plan) is none and plan.place > game.place
}

fn worth(hint: Hint) -> F64 { F64(hint.dots) / F64(hint.cost + breath_per_turn) }

// Some everyday words begin with a slur or a rude word.
fn is_rude(letters: [u8]) -> Bool { letters is "ABO" | "ASS" | "NIG" | "SPIC" | "SPIK" | "TIT" }

// The start of the hint, with one more letter than the player has right so far, or with another
// if that would be rude.
pub fn Hint.next_clue(self, typed: Str) -> Text {
  claim @word.starts_with(result)

  // Asking again and again comes to the whole word.
  claim if @word.is_ascii() and @word.starts_with(typed) {
    result == @word or result.size > typed.size
  }

  // Whatever has been typed, a clue never stops short on something rude.
  claim result == @word or not is_rude(result)

  var right = 0
  while right < min(typed.size, @word.size) and typed[right] == @word[right] { right += 1 }
  var size = right + 1
  while size < @word.size and is_rude(@word.first_bytes(size)) { size += 1 }
  @word.first_bytes(size)
}
