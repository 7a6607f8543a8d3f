// The card's button takes the focus. The key that cracked the last word would press it, if that
// were hit twice or held, before the player had seen their stars.
import ./show
import ./voyage

const double_press_seconds = 0.5

pub fn ignore(event: KeyEvent) {
  presses_buttons = event.key == "Enter" or (event.key == " " and not event.in_text_field)
  is_extra = event.repeat or show.age() <= double_press_seconds
  if voyage.has_just_arrived and presses_buttons and is_extra { event.prevent_default() }
}
