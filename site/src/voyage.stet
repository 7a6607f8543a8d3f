// The state of the player's voyage.
import ./advice { Advice }
import ./rules/legs { Leg }
import ./rules/words
import ./show

pub live leg = Leg.anadyr
pub var game = @leg.start()

// What's in the field, and the letters that it comes to.
pub var typed = ""
pub live word = words.tidy(@typed)
pub live plan = @game.plan(@word)
pub live can_crack = @game.refusal(@word, @plan) is none

var news: Advice? = none

pub live status = if @word.is_empty() {
  @news else Advice {
    text: "Crack a ring round a gold dot, and the slab inside drifts away. Try SEAS.",
  }
} else {
  advice.on_typing(@game, @word, @plan)
}

pub fn set_typed(text: Str) { @typed = text }

pub fn add_letter(letter: Str) { @typed = words.tidy(@word + letter) }

pub fn erase_letter() { @typed = @word.first_bytes(max(@word.size - 1, 0)) }

// Returns false if the word is refused. The status already says why.
pub fn crack() -> Bool {
  before = @game
  stops = @plan?.stops else return false
  @game.play(@word) catch _ { return false }
  show.begin(before, @game, stops)
  @news = advice.on_cracking(before, @game)
  @typed = ""
  true
}
