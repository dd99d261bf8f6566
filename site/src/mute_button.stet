// The button that turns the sound off and on, which is on every screen.
import icons { Icon }
import ./sound
import ./tap_button { TapButton }

pub view MuteButton() {
  <TapButton class="icon" aria-label="Mute" aria-pressed={sound.is_muted} on.press={sound.toggle()}>
    if sound.is_muted { <Icon name={icons.volume_x}/> } else { <Icon name={icons.volume_2}/> }
  </TapButton>
}
