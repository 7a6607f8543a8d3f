// What's kept between visits. A crossing is saved as just its words, and is played again from them,
// so no saved text can put the game in a state that the rules don't allow.
import json { Json }
import ./game { Game }
import ./legs { Leg }
import ./numbered { IceNumber }
import ./passages { Passage }
import ./words

part proofs/logbook

// `best` is the least breath that a finished crossing has taken.
pub data Entry { words: List<Text> = [], best: Int? = none }
pub Entry is Json

// The player is on `ice` if there is one, and otherwise on `leg`. The entries are kept under their
// passages' keys.
pub data Logbook { leg: Leg = :anadyr, ice: IceNumber? = none, entries: Map<Text, Entry> = Map() }
pub Logbook is Json

pub data Move { word: Text, cost: Int }
pub data Crossing { game: Game, moves: List<Move> }

pub fn Logbook.chosen(self) -> Passage {
  if @ice is some(number) { :ice(number) } else { :leg(@leg) }
}

pub fn Logbook.choose(edit self, passage: Passage) {
  claim @chosen() == passage and identical(@entries, old @entries)

  match passage {
    :leg(leg) => {
      @leg = leg
      @ice = none
    }
    // If the saved `ice` is ever unreadable, the player lands on `leg`. A damaged choice has to
    // fall back to the first leg, so the leg that they were on before isn't kept.
    :ice(number) => {
      @leg = :anadyr
      @ice = number
    }
  }
}

pub fn Logbook.entry(self, passage: Passage) -> Entry { @entries.get(passage.key()) else Entry {} }

pub fn Logbook.stars(self, passage: Passage) -> Int {
  claim if @entry(passage).best is some(best) { result == passage.stars(best) } else { result == 0 }

  @entry(passage).best.map(best => passage.stars(best)) else 0
}

// Makes `played` the passage's crossing, in place of the words that the player has `seen` there. It
// returns false if those aren't the saved ones, because another tab has changed them since.
pub fn Logbook.record(edit self, passage: Passage, seen: [Text], played: [Text]) -> Bool {
  // No word is lost that the player hasn't seen.
  claim result == ((old self).entry(passage).words == seen)
  claim if result { @entry(passage).words == played } else { identical(self, old self) }

  // Undoing a word or starting over never loses a best score.
  claim if (old self).entry(passage).best is some(before) {
    @entry(passage).best is some(now) and now <= before
  }

  claim @stars(passage) >= (old self).stars(passage)

  // Only a finished crossing sets a best score, which is then the least that one has taken.
  spec crossed = replay(passage, played).game
  spec was = (old self).entry(passage).best
  claim if result and crossed.has_arrived() {
    @entry(passage).best == min(crossed.spent, was else crossed.spent)
  } else {
    @entry(passage).best == was
  }

  // No other passage's crossing or stars are touched, and the player stays on the same passage.
  claim every other: Passage { other == passage or @entry(other) == (old self).entry(other) }
  claim @chosen() == (old self).chosen()

  if @entry(passage).words != seen { return false }
  game = replay(passage, played).game
  edit entry = @entries.get_or_insert(passage.key(), Entry {})
  entry.words = played
  if game.has_arrived() { entry.best = min(game.spent, entry.best else game.spent) }
  true
}

// The game that comes of playing these words in turn, or none if one of them is refused.
pub spec fn played_out(start: Game, played: [Text]) -> Game? {
  last = played.last() else return start
  before = try played_out(start, played[..played.size - 1])
  before.after(last)
}

pub spec fn words_of(moves: [Move]) -> [Text] { moves.map(move => move.word) }

// Whether this crossing is what comes of playing these words, up to the first that's refused.
pub spec fn is_replay(start: Game, played: [Text], crossing: Crossing) -> Bool {
  kept = words_of(crossing.moves)
  kept.size <= played.size
    and (every i, word in kept { word == words.from_saved(played[i]) })
    and (kept.size == played.size
      or crossing.game.after(words.from_saved(played[kept.size])) is none)
    and played_out(start, kept) == crossing.game
    and lists_costs(start, crossing.moves)
}

// Whether each move is listed with the breath that it took.
pub spec fn lists_costs(start: Game, moves: [Move]) -> Bool {
  every i, move in moves {
    played_out(start, words_of(moves)[..i]) is some(game)
      and game.plan(move.word) is some(plan)
      and plan.cost == move.cost
  }
}

// This stops at a word that's refused, which one from another version of the page might be.
pub fn replay(passage: Passage, played: [Text]) -> Crossing {
  claim is_replay(passage.start(), played, result)
  claim result.game.spent == result.moves.sum(move => move.cost)

  var game = passage.start(), moves = List<Move>()
  for saved in played {
    invariant played_out(passage.start(), words_of(moves)) == game
    invariant game.spent == moves.sum(move => move.cost)
    invariant lists_costs(passage.start(), moves)

    word = words.from_saved(saved)
    spent_before = game.spent
    spec earlier = words_of(moves)
    game.play(word) catch _ { break }
    moves.push(Move { word, cost: game.spent - spent_before })
    prove every i in 0..moves.size { words_of(moves)[..i] == earlier[..i] }
  }

  Crossing { game, moves }
}

// Saving a crossing's first few words puts the game back just as it was after those. With all of
// them that's a reload, with all but the last it's Undo, and with none it's Start over.
pub proof fn goes_back_exactly(
  start: Game,
  played: [Text],
  before: Crossing,
  count: Size,
  now: Crossing,
) {
  require is_replay(start, played, before) and count <= before.moves.size
  require is_replay(start, words_of(before.moves)[..count], now)
  claim played_out(start, words_of(before.moves)[..count]) == now.game
  claim now.moves == before.moves[..count]

  replays_in_full(start, words_of(before.moves)[..count], now)
}

// The page cracks a word by saving it after the others, which is the same as playing it.
pub proof fn goes_on_exactly(
  start: Game,
  played: [Text],
  before: Crossing,
  word: Text,
  now: Crossing,
) {
  require is_replay(start, played, before)
  require word == words.from_saved(word) and before.game.after(word) is not none
  require is_replay(start, words_of(before.moves) + [word], now)
  claim before.game.after(word) == now.game
  claim words_of(now.moves) == words_of(before.moves) + [word]

  spec saved = words_of(before.moves) + [word]
  prove saved[..saved.size - 1] == words_of(before.moves)
  prove every n in 0..saved.size { saved[..n] == words_of(before.moves)[..n] }
  replays_in_full(start, saved, now)
}
