// The field that words are typed in, with the mother's breath beside it.
import icons { Icon }
import ./rules/words
import ./voyage

pub const field_id = "word"

pub view WordForm() {
  action shake() {
    restart if running

    await sleep(400ms)
  }

  <form class="word" class.refused={shake.running} on.submit={if not voyage.crack() { shake() }}>
    <input
      id={field_id}
      aria-label="Word"
      aria-describedby="status"
      placeholder="Type, or tap letters"
      maxlength={words.longest}
      autocomplete="off"
      autocapitalize="characters"
      spellcheck="false"
      autofocus
      value={voyage.typed}
      on.input={voyage.set_typed(value)}
      on.keydown.escape={voyage.set_typed("")}
    />
    <button
      type="button"
      class="ghost icon"
      aria-label="Erase a letter"
      on.click={voyage.erase_letter()}
    >
      <Icon name={icons.delete}/>
    </button>
    <button class="crack" class.ready={voyage.can_crack}>"Crack"</button>
  </form>
}

// The striped end of the bar is what the word in the field would take.
pub view BreathMeter() {
  live breath = voyage.game.breath
  live lungs = voyage.game.strength.lungs
  live cost = voyage.plan?.cost else 0

  <div class="breath" class.short={@cost > @breath}>
    <p>
      <span>"Breath " <b>"{@breath}"</b> " of {@lungs}"</span>
      if @cost > 0 { <span class="cost">"−{@cost}"</span> }
    </p>
    <div class="bar" aria-hidden="true">
      <div class="kept" style.width="{F64(max(@breath - @cost, 0) * 100) / F64(@lungs)}%"></div>
      <div class="needed" style.width="{F64(min(@cost, @breath) * 100) / F64(@lungs)}%"></div>
    </div>
  </div>
}
