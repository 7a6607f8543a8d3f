// The buttons in the header's corner.
import icons { Icon }
import ./sound

pub view Options() {
  <div class="options">
    <button
      class="ghost icon"
      aria-label="Sound"
      aria-pressed={not sound.is_muted}
      data-tip={if sound.is_muted { "Turn the sound on" } else { "Turn the sound off" }}
      on.click={sound.toggle()}
    >
      <Icon name={if sound.is_muted { icons.volume_x } else { icons.volume_2 }}/>
    </button>
  </div>
}
