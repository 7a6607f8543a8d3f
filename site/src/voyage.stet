// The state of the player's voyage.
import storage
import unicode
import worker
import ./advice { Notices, Outcome }
import ./rules/hints { Hint }
import ./rules/logbook { Logbook }
import ./rules/numbered { IceNumber }
import ./rules/offers
import ./rules/passages { Passage }
import ./rules/salvage
import ./rules/words
import ./show

const storage_key = "logbook"

live saved = storage.slot(
  storage_key,
  Logbook {},
  from_text: salvage.read_logbook,
  on.outside_change: catch_up(),
)

pub live book = @saved.value
pub live passage = @book.chosen()
pub live played = @book.entry(@passage).words
live crossing = logbook.replay(@passage, @played)
pub live game = @crossing.game
pub live moves = @crossing.moves

// What's in the field, and the word that it stands for. One with a flaw has no plan.
pub var typed = ""
pub live word = words.from_typing(@typed)
live flaw = words.flaw(@word)
pub live plan = if @flaw is none { @game.plan(@word) } else { none }
pub live can_crack = @game.refusal(@word, @plan) is none

// These last until the player types or acts, which calls `dismiss_notices`.
var notices = Notices { is_damaged: finds_damage() }

// These last until the ice changes, which calls `leave_position`. `:no_hint` also goes when the
// field changes.
var outcome: Outcome? = none
var search = Search.not_asked

type Search = not_asked | found(Hint) | no_hint

// Whether they're across as the outcome of a press in this tab. It's false for a finished crossing
// that was only opened, whose card mustn't take the focus from whatever opened it.
pub live has_just_arrived = @game.has_arrived() and @outcome is not none

// The first of these that applies hides the rest, which may show again once it's gone.
pub live status = if advice.on_opening(@notices) is some(notice) {
  notice
} else if @search is :no_hint {
  advice.no_hint()
} else if @word.is_empty() {
  @outcome.map(advice.on_outcome) else advice.on_waiting(@passage, @game)
} else if @flaw is some(flaw) {
  advice.on_flaw(flaw)
} else if @search is :found(hint) and hint.word != @word and hint.word.starts_with(@word) {
  advice.on_clue(@game, hint, @word, @plan)
} else {
  advice.on_typing(@game, @word, @plan)
}

pub fn dismiss_notices() { @notices = Notices {} }

// The outcome, the hint and the show are all about the ice as it was, so they go together.
fn leave_position() {
  @outcome = none
  @search = :not_asked
  give_clue.stop()
  show.cancel()
}

pub fn set_typed(text: Str) {
  if text != @typed and @search is :no_hint { @search = :not_asked }
  @typed = text
  dismiss_notices()
}

pub fn add_character(character: Str) { set_typed(@typed + character) }

pub fn erase_character() {
  var last_size = 0
  for character in unicode.graphemes(@typed) { last_size = character.size }
  set_typed(@typed.first_bytes(@typed.size - last_size))
}

// Returns false if the word is refused, or if another tab has changed the ice, and then the word is
// previewed afresh.
pub fn crack() -> Bool {
  if not @can_crack { return false }
  before = @game
  stops = @plan?.stops else panic("a word that can be cracked has a plan")
  if not record(@passage, @played, @moves.map(move => move.word) + [@word]) { return false }
  @typed = ""
  @outcome = :cracked(advice.on_cracking(before, @game))
  show.begin(before, @game, stops)
  true
}

// Each call puts one more letter of the hint in the field.
pub action give_clue() {
  skip if running

  if @search is not :found(_) {
    (here, so_far) = (@passage, @crossing)
    found =
      await worker.run(() => hints.for_player(here, so_far)) else hints.for_player(here, so_far)
    @search = if found is some(hint) { :found(hint) } else { :no_hint }
  }

  if @search is :found(hint) { set_typed(hint.next_clue(@word)) }
}

pub fn undo() {
  last = @moves.last() else return
  if not record(@passage, @played, @moves[..@moves.size - 1].map(move => move.word)) { return }
  @outcome = :undone(last.word)
}

// `seen` is what `played` was when the player chose to clear it.
pub fn start_over(chosen: Passage, seen: [Text]) {
  _ = record(chosen, seen, [])
  @typed = ""
}

pub fn go_to(next: Passage) {
  if next == @passage { return }
  switch_to(next)
  dismiss_notices()
}

pub fn go_to_another(current: IceNumber) {
  others = offers.others(@book, current)
  go_to(:ice(others[Random.below(others.size)]))
}

// This is no act of the player's, so it dismisses no notice.
pub fn open_link(number: IceNumber?) {
  match number {
    some(chosen) => if @passage != :ice(chosen) { switch_to(:ice(chosen)) }
    none => @notices.is_bad_link = true
  }
}

fn switch_to(next: Passage) {
  @saved.change(it => it.choose(next))
  @typed = ""
  leave_position()
}

// A tab that was frozen hasn't heard what the others saved, and only finds out here.
fn record(chosen: Passage, seen: [Text], all_words: [Text]) -> Bool {
  showing = @passage
  is_recorded = @saved.change(it => {
    it.choose(showing)
    it.record(chosen, seen, all_words)
  })

  leave_position()
  dismiss_notices()
  if not is_recorded { @outcome = :changed_elsewhere }
  is_recorded
}

fn finds_damage() -> Bool {
  Storage.get(:local, storage_key) is some(text) and salvage.is_damaged(text)
}

fn catch_up() {
  leave_position()
  @notices = Notices { is_damaged: finds_damage() }
}
