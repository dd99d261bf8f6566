// The menu that's over a paused climb.
import widgets/dialog
import widgets/shortcuts
import ./game
import ./keys
import ./mute_button { MuteButton }
import ./presses { is_tap_outside }
import ./tap_button { TapButton }

pub view PauseMenu() {
  // Only the latest press counts, so a finger can rest outside the menu while another taps Mute.
  var latest_press: PointerEvent? = none

  <dialog.Dialog
    aria-label="Paused"
    on.close={game.resume()}
    on.keydown={keys.press_in_menu(event)}
    on.pointerdown={@latest_press = event}
    on.pointerup={if @latest_press is some(down) and is_tap_outside(down, event) { game.resume() }}
  >
    <div class="stack">
      <h2>"Paused"</h2>
      <TapButton class="primary" autofocus on.press={game.resume()}>"Resume"</TapButton>
      <TapButton on.press={game.start_over()}>"Start over"</TapButton>
      <TapButton on.press={game.show_title()}>"Choose a tower"</TapButton>
      <shortcuts.Sheet commands={keys.commands}/>
    </div>
    // Nothing outside a dialog can be pressed, so the menu has Mute, and floats it to its corner.
    <div class="corner" popover="manual" open><MuteButton/></div>
  </dialog.Dialog>
}
