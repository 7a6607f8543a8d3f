// The buttons in the header's corner.
import icons { Icon }
import ./help { Help }
import ./sound

pub view Options() {
  var shows_help = false

  <div class="options">
    <button
      class="ghost icon"
      aria-label="Sound"
      aria-pressed={not sound.is_muted}
      data-tip={if sound.is_muted { "Turn the sound on" } else { "Turn the sound off" }}
      on.click={sound.toggle()}
    >
      <Icon name={if sound.is_muted { icons.volume_x } else { icons.volume_2 }}/>
    </button>
    <button
      class="ghost icon"
      aria-label="How to play"
      data-tip="How to play"
      on.click={@shows_help = true}
    >
      <Icon name={icons.circle_question_mark}/>
    </button>
    if @shows_help { <Help on.close={@shows_help = false}/> }
  </div>
}
