// The state of the player's voyage.
import storage
import unicode
import worker
import ./advice { Advice }
import ./rules/hints { Hint }
import ./rules/logbook { Logbook }
import ./rules/numbered { IceNumber }
import ./rules/offers
import ./rules/passages { Passage }
import ./rules/salvage
import ./rules/words
import ./show

const storage_key = "logbook"

live saved = storage.slot(
  storage_key,
  Logbook {},
  from_text: salvage.read_logbook,
  on.outside_change: catch_up(),
)

// Whether to say that some progress couldn't be read, and that the link's number is no ice's. Both
// last until the player types or acts.
var reports_damage = finds_damage()
var reports_bad_link = false

pub live book = @saved.value
pub live passage = @book.chosen()
pub live played = @book.entry(@passage).words
live crossing = logbook.replay(@passage, @played)
pub live game = @crossing.game
pub live moves = @crossing.moves

// What's in the field, and the word that it stands for. One with a flaw has no plan.
pub var typed = ""
pub live word = words.from_typing(@typed)
live flaw = words.flaw(@word)
pub live plan = if @flaw is none { @game.plan(@word) } else { none }
pub live can_crack = @game.refusal(@word, @plan) is none

// What to say while the field is empty, in place of the usual advice.
var news: Advice? = none
pub live has_just_arrived = @game.has_arrived() and @news is not none

// The hint for the ice as it is now, once one has been asked for.
var hint: Hint? = none

// Whether to say that there's no hint, which lasts until the field or the ice changes.
var reports_no_hint = false

pub live status = if advice.on_opening(@reports_damage, @reports_bad_link) is some(notice) {
  notice
} else if @reports_no_hint {
  advice.no_hint()
} else if @word.is_empty() {
  @news else advice.on_waiting(@passage, @game)
} else if @flaw is some(flaw) {
  advice.on_flaw(flaw)
} else if @hint is some(hint) and hint.word != @word and hint.word.starts_with(@word) {
  advice.on_clue(@game, hint, @word, @plan)
} else {
  advice.on_typing(@game, @word, @plan)
}

pub fn dismiss_notices() {
  @reports_damage = false
  @reports_bad_link = false
}

pub fn set_typed(text: Str) {
  if text != @typed { @reports_no_hint = false }
  @typed = text
  dismiss_notices()
}

pub fn add_character(character: Str) { set_typed(@typed + character) }

pub fn erase_character() {
  var last_size = 0
  for character in unicode.graphemes(@typed) { last_size = character.size }
  set_typed(@typed.first_bytes(@typed.size - last_size))
}

// Returns false if the word is refused, or if another tab has changed the ice, and then the word is
// previewed afresh.
pub fn crack() -> Bool {
  if not @can_crack { return false }
  before = @game
  stops = @plan?.stops else panic("a word that can be cracked has a plan")
  if not record(@passage, @played, @moves.map(move => move.word) + [@word]) { return false }
  @typed = ""
  @news = advice.on_cracking(before, @game)
  show.begin(before, @game, stops)
  true
}

// Each call puts one more letter of the hint in the field.
pub action give_clue() {
  skip if running

  if @hint is none {
    (here, so_far) = (@passage, @crossing)
    @hint =
      await worker.run(() => hints.for_player(here, so_far)) else hints.for_player(here, so_far)
  }

  if @hint is some(hint) { set_typed(hint.next_clue(@word)) } else { @reports_no_hint = true }
}

pub fn undo() {
  last = @moves.last() else return
  if not record(@passage, @played, @moves[..@moves.size - 1].map(move => move.word)) { return }
  @news = Advice { text: "{last.word} is taken back." }
}

// `seen` is what `played` was when the player chose to clear it.
pub fn start_over(chosen: Passage, seen: [Text]) {
  _ = record(chosen, seen, [])
  @typed = ""
}

pub fn go_to(next: Passage) {
  if next == @passage { return }
  @saved.change(it => it.choose(next))
  @typed = ""
  forget_last_word()
}

pub fn go_to_another(current: IceNumber) {
  others = offers.others(@book, current)
  go_to(:ice(others[Random.below(others.size)]))
}

// This is no act of the player's, who hasn't yet seen any notice of damage.
pub fn open_link(number: IceNumber?) {
  was_damaged = @reports_damage
  if number is some(chosen) { go_to(:ice(chosen)) } else { @reports_bad_link = true }
  @reports_damage = was_damaged
}

// A tab that was frozen hasn't heard what the others saved, and only finds out here.
fn record(chosen: Passage, seen: [Text], all_words: [Text]) -> Bool {
  showing = @passage
  is_recorded = @saved.change(it => {
    it.choose(showing)
    it.record(chosen, seen, all_words)
  })

  forget_last_word()
  if not is_recorded { @news = advice.changed_elsewhere() }
  is_recorded
}

fn finds_damage() -> Bool {
  Storage.get(:local, storage_key) is some(text) and salvage.is_damaged(text)
}

fn catch_up() {
  forget_last_word()
  @reports_damage = finds_damage()
}

fn forget_last_word() {
  dismiss_notices()
  @news = none
  @hint = none
  @reports_no_hint = false
  give_clue.stop()
  show.cancel()
}
