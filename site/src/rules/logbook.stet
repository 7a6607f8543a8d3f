// What's kept between visits. A crossing is saved as just its words, and is played again from them,
// so no saved text can put the game in a state that the rules don't allow.
import json { Json }
import ./game { Game }
import ./legs { Leg }
import ./words

// `best` is the least breath that a finished crossing has taken.
pub data Entry { words: List<Text> = [], best: Int? = none }
pub Entry is Json

// The entries are kept under their legs' names.
pub data Logbook { leg: Leg = :anadyr, entries: Map<Text, Entry> = Map() }
pub Logbook is Json

pub data Move { word: Text, cost: Int }
pub data Crossing { game: Game, moves: List<Move> }

pub fn Logbook.entry(self, leg: Leg) -> Entry { @entries.get(leg.name) else Entry {} }

pub fn Logbook.stars(self, leg: Leg) -> Int { @entry(leg).best.map(best => leg.stars(best)) else 0 }

// Makes these words the leg's crossing.
pub fn Logbook.record(edit self, leg: Leg, played: [Text]) {
  // Undoing a word or starting over never loses a best score.
  claim if (old self).entry(leg).best is some(before) {
    @entry(leg).best is some(now) and now <= before
  }

  claim @entry(leg).words == played

  // No other leg's crossing or stars are touched, and the player stays on the same leg.
  claim every other: Leg { other == leg or @entry(other) == (old self).entry(other) }
  claim @leg == old @leg

  game = replay(leg, played).game
  edit entry = @entries.get_or_insert(leg.name, Entry {})
  entry.words = played
  if game.has_arrived() { entry.best = min(game.spent, entry.best else game.spent) }
}

// This stops at a word that's refused, which one from another version of the page might be.
pub fn replay(leg: Leg, played: [Text]) -> Crossing {
  var game = leg.start(), moves = List<Move>()
  for saved in played {
    word = words.tidy(saved)
    spent_before = game.spent
    game.play(word) catch _ { break }
    moves.push(Move { word, cost: game.spent - spent_before })
  }

  Crossing { game, moves }
}
