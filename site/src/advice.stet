// What the page says about the word that's being typed, and about the one that was just cracked.
import ./rules/game { Game, Plan, Refusal }
import ./rules/hints { Hint }
import ./rules/legs { Leg }
import ./rules/numbered
import ./rules/passages { Passage }
import ./rules/words { Flaw }

pub type Tone = plain | good | bad
pub data Advice { text: Text, tone: Tone = :plain }

pub fn on_waiting(passage: Passage, game: Game) -> Advice {
  if game.has_arrived() { return across() }
  if game.spent > 0 {
    return Advice { text: "The calf can swim as far as the gold dots. Open a pool on one of them." }
  }

  match passage {
    :leg(leg) => Advice { text: opening(leg) }
    :ice(_) => Advice {
      text: "Fresh ice. Spell a ring round a gold dot, so that the calf can breathe.",
    }
  }
}

table opening(leg: Leg) -> Str {
  :anadyr       => "The calf needs air. Spell a ring round a gold dot, and the ice inside drifts away. Try SEAS."
  :st_lawrence  => "Open water is as good as a crack. Try a word that starts and ends at the near edge."
  :bering       => "The Diomede Islands are shore too, and they hold any ice that touches them."
  :point_hope   => "Old cracks cost nothing, so two short words can share one ring."
  :icy_cape     => "The calf is tiring, and the shoals pin the ice in place. Cut between them."
  :point_barrow => "A letter that drifts off with its slab is gone, so keep the ones you'll need."
  :bathurst     => "This is the last and longest crossing. The summer feeding grounds are just beyond."
}

fn across() -> Advice {
  Advice { text: "They're across, in open water.", tone: :good }
}

pub fn on_flaw(flaw: Flaw) -> Advice {
  match flaw {
    :not_letters => Advice { text: "Use only the letters A to Z.", tone: :bad }
    :too_long => Advice { text: "A word has at most {words.longest} letters.", tone: :bad }
  }
}

pub fn on_typing(game: Game, word: Str, plan: Plan?) -> Advice {
  if game.refusal(word, plan) is some(refusal) {
    return explain(refusal, game, word, plan?.cost else 0)
  }

  planned = plan else panic("a word with no plan is refused")
  takes = "{word} takes {planned.cost} breath"
  if planned.place == game.chart.route.size - 1 {
    Advice { text: "{takes}, and gets them across.", tone: :good }
  } else if planned.place > game.place {
    Advice { text: "{takes}, and moves them {dots(planned.place - game.place)} on.", tone: :good }
  } else if planned.sheet.ground != game.sheet.ground {
    Advice { text: "{takes}. Ice comes loose, but no gold dot is cleared." }
  } else {
    Advice { text: "{takes}. It cuts nothing loose yet, but its crack will stay." }
  }
}

fn explain(refusal: Refusal, game: Game, word: Str, cost: Int) -> Advice {
  match refusal {
    :arrived => across()
    :missing_letter => Advice {
      text: "There's no {missing_letter(game, word)} on the ice.",
      tone: :bad,
    }
    :too_short => Advice { text: "Keep going. A word has at least {words.shortest} letters." }
    :not_a_word => Advice { text: "{word} isn't in the word list." }
    :nothing_new => Advice { text: "{word} has no new ice to crack.", tone: :bad }
    :out_of_breath => Advice {
      text: "{word} takes {cost} breath, and she has only {game.breath}.",
      tone: :bad,
    }
  }
}

fn missing_letter(game: Game, word: Str) -> Char {
  letters = game.spots().map(spot => spot.letter)
  Char(word.bytes.first_where(letter => not letters.has(letter)) else panic("a letter is missing"))
}

// The start of a hint may be a word of its own, and that's the one that Enter would crack.
pub fn on_clue(game: Game, hint: Hint, start: Str, plan: Plan?) -> Advice {
  blanks = " _".repeat(hint.word.size - start.size)
  effect = if hint.dots == 0 {
    "open the way for the next word"
  } else {
    "move them {dots(hint.dots)} on"
  }

  clue = "{start}{blanks} would {effect}. Ask again for another letter."
  if game.refusal(start, plan) is not none { return Advice { text: clue } }
  Advice { text: "{clue} {on_typing(game, start, plan).text}" }
}

pub fn no_hint() -> Advice {
  Advice { text: "No one everyday word moves them on from here. Try two together, or Undo." }
}

pub const bad_number = "Choose ice from 1 to {numbered.last}."

// What went wrong in reading the saved progress and the link.
pub data Notices { is_damaged: Bool = false, is_bad_link: Bool = false }

pub fn on_opening(notices: Notices) -> Advice? {
  var sentences = List<Str>()
  if notices.is_damaged { sentences.push("Some saved progress couldn't be read.") }
  if notices.is_bad_link { sentences.push(bad_number) }
  if sentences.is_empty() { none } else { Advice { text: sentences.join(" "), tone: :bad } }
}

// What came of the player's last try at changing the crossing. Starting over has nothing to tell,
// unless another tab got there first.
pub type Outcome = cracked(Advice) | undone(word: Text) | changed_elsewhere

pub fn on_outcome(outcome: Outcome) -> Advice {
  match outcome {
    :cracked(advice) => advice
    :undone(word) => Advice { text: "{word} is taken back." }
    :changed_elsewhere => Advice {
      text: "Another tab has changed this crossing. Here it is as it stands.",
    }
  }
}

// With less than this, few words are within the mother's means.
const low_breath = 12

pub fn on_cracking(before: Game, after: Game) -> Advice {
  if after.has_arrived() {
    across()
  } else if after.place > before.place {
    Advice {
      text: "They swim {dots(after.place - before.place)} on, and she fills her lungs.",
      tone: :good,
    }
  } else if after.breath < low_breath {
    Advice { text: "She has only {after.breath} breath left. Undo gives it back.", tone: :bad }
  } else if after.sheet.ground != before.sheet.ground {
    Advice { text: "The ice drifts off, but the calf needs a gold dot in open water." }
  } else {
    Advice { text: "The shore still holds that ice. Another word could close the ring." }
  }
}

fn dots(count: Int) -> Text { count.with_noun("dot", "dots") }
