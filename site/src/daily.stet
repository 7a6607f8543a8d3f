// The button beside the legs, which offers today's ice and any other by its number.
import icons { Icon }
import time
import widgets/dialog
import ./advice
import ./rules/numbered { IceNumber }
import ./rules/offers
import ./voyage
import ./word_bar

// It keeps asking, since a timer that was set for midnight would be late on a device that has slept
// or changed its zone.
pub helper calendar() {
  pub var today = local_day()
  pub live ice = offers.ice_on(@today)

  task keep_up {
    loop {
      await sleep(500ms)
      @today = local_day()
    }
  }
}

fn local_day() -> Int {
  offers.day_of(time.date(Clock.now() + 1m * Window.utc_offset_minutes()))
}

pub view DailyIce() {
  var is_open = false

  <button
    class="daily"
    class.current={voyage.passage is :ice(_)}
    aria-haspopup="dialog"
    on.click={@is_open = true}
  >
    <Icon name={icons.calendar_days}/><span>"Daily ice"</span>
  </button>
  if @is_open { <Chooser on.close={@is_open = false}/> }
}

view Chooser(on.close) {
  live days = calendar()
  var typed = ""
  var is_refused = false

  fn open(number: IceNumber) {
    voyage.go_to(:ice(number))
    on.close()
    word_bar.focus_unless_on_phone()
  }

  fn open_typed() {
    if numbered.read_number(@typed) is some(number) { open(number) } else { @is_refused = true }
  }

  <dialog.Dialog class="chooser" aria-labelledby="daily-title" on.close={on.close()}>
    <div class="heading">
      <h2 id="daily-title">"Daily ice"</h2>
      <p class="streak">"Streak: {offers.streak(voyage.book, @days.today)}"</p>
      <button class="ghost icon" aria-label="Close" on.click={on.close()}>
        <Icon name={icons.x}/>
      </button>
    </div>
    <button class="primary today" autofocus on.click={open(@days.ice)}>
      "Today: Ice {@days.ice}"
    </button>
    <form on.submit={open_typed()}>
      <label>
        "Ice number"
        <input
          inputmode="numeric"
          autocomplete="off"
          placeholder="1 to {numbered.last}"
          aria-invalid={@is_refused}
          aria-describedby="daily-refusal"
          value={edit @typed}
          on.input={@is_refused = false}
        />
      </label>
      <button>"Open"</button>
    </form>
    <p id="daily-refusal" class="tone-bad" role="alert">
      if @is_refused { {advice.bad_number} }
    </p>
  </dialog.Dialog>
}
