// Plays a whole crossing by its hints, for the tests and the scripts in slow/. The page never does.
import ./game { Game }
import ./hints { Hint }
import ./logbook { Crossing, Move }
import ./passages { Passage }

// What comes of cracking every hint that the page gives, from the start.
pub fn by_hints(passage: Passage) -> Crossing {
  follow(passage.start(), so_far => hints.for_player(passage, so_far))
}

// The same, as if the passage had no detour.
pub fn by_best_words(passage: Passage) -> Crossing {
  follow(passage.start(), so_far => hints.best_word(so_far.game))
}

// These counted as everyday words when the numbered ice was surveyed, so they set some of the pars.
const grim = "BOMB DEAD DEATH DIE KNIFE TOMB"

pub fn has_grim_word(crossing: Crossing) -> Bool {
  crossing.moves.any(move => grim.words().list().has(move.word))
}

// The crossing by the hints as they were in the survey, which had the grim words and no detours.
// Those words are all that everyday.txt has lost since, so any further change has to be undone
// here.
pub fn as_surveyed(start: Game) -> Crossing {
  listed = "{hints.everyday.upper_ascii()} {grim}"

  // That's the order of everyday.txt, which settles a tie.
  candidates = listed.words().list().sorted_by(word => (word.size, word))
  follow(start, so_far => hints.best_of(so_far.game, candidates))
}

// This goes on for as long as there's a hint, and panics at one that doesn't do what it says.
fn follow(take start: Game, hint_for: fn(Crossing) -> Hint?) -> Crossing {
  var crossing = Crossing { game: start, moves: [] }
  while hint_for(crossing) is some(hint) {
    promised = crossing.game.place + hint.dots
    crossing.game.play(hint.word) catch _ { panic("the hint {hint.word} is refused") }
    if crossing.game.place != promised { panic("the hint {hint.word} gains the wrong dots") }
    crossing.moves.push(Move { word: hint.word, cost: hint.cost })
  }

  crossing
}

pub fn is_within_par(passage: Passage, crossing: Crossing) -> Bool {
  crossing.game.has_arrived() and crossing.game.spent <= passage.par()
}
