// The field that words are typed in, with the mother's breath beside it.
import icons { Icon }
import ./voyage

const field_id = "word"

// After a click, Enter should crack the word, and not press that button again. A button that was
// pressed by a key keeps the focus, and on a phone a focused field would hide the ice.
pub fn focus_after_click(event: PointerEvent) {
  if event.click_count > 0 and not event.touch { Window.focus(field_id) }
}

pub fn focus_unless_on_phone() {
  if not Window.matches_media("(pointer: coarse)") { Window.focus(field_id) }
}

// Typing goes to the field wherever the focus is, so that nobody has to click back into it. The
// space bar is left to press buttons.
pub fn catch_typing(event: KeyEvent) {
  if event.in_text_field or event.ctrl or event.meta or event.alt { return }
  if event.key == "Backspace" {
    voyage.erase_character()
  } else if event.key.char_count() == 1 and event.key != " " {
    voyage.add_character(event.key)
  } else {
    return
  }

  event.prevent_default()
  Window.focus(field_id)
}

pub view WordForm() {
  action shake() {
    restart if running

    await sleep(400ms)
  }

  <form class="word" class.refused={shake.running} on.submit={if not voyage.crack() { shake() }}>
    <div class="slot">
      <input
        id={field_id}
        aria-label="Word"
        aria-describedby="status"
        placeholder="Type, or tap letters"
        autocomplete="off"
        autocapitalize="characters"
        spellcheck="false"
        autofocus
        value={voyage.typed}
        on.input={voyage.set_typed(value)}
        on.keydown.escape={voyage.set_typed("")}
      />
    </div>
    <button
      type="button"
      class="ghost icon"
      aria-label="Erase a letter"
      on.click={
        voyage.erase_character()
        focus_after_click(event)
      }
    >
      <Icon name={icons.delete}/>
    </button>
    <button class="crack" class.ready={voyage.can_crack}>"Crack"</button>
  </form>
}

// The striped end of the bar is what the word in the field would take.
pub view BreathMeter() {
  live breath = voyage.game.breath
  live lungs = voyage.game.strength.lungs
  live cost = voyage.plan?.cost else 0

  <div class="breath" class.short={@cost > @breath}>
    <p>
      <span>"Breath " <b>"{@breath}"</b> " of {@lungs}"</span>
      if @cost > 0 { <span class="cost">"−{@cost}"</span> }
    </p>
    <div class="bar" aria-hidden="true">
      <div class="kept" style.width="{F64(max(@breath - @cost, 0) * 100) / F64(@lungs)}%"></div>
      <div class="needed" style.width="{F64(min(@cost, @breath) * 100) / F64(@lungs)}%"></div>
    </div>
  </div>
}
