// The Climbing Spark: lean an electric arc as it rises between two wandering wires.
import browser
import icons { Icon }
import widgets/dialog
import widgets/shortcuts
import ./controls
import ./darkroom { Darkroom }
import ./game
import ./hud { Hud }
import ./plate { Plate }
import ./presses
import ./rules/spark { Spark }
import ./rules/vector { Vector }
import ./sound
import ./stage { Stage }
import ./tap_button { TapButton }
import ./title { Title }

// Only the stage's frames move the arc.
claim never uses Spark.tick except [game.advance]
claim never uses game.advance except [stage.animate]

// How far a finger may move, in pixels, and still have tapped.
const tap_slack = 15.0

type Command = pause | restart | mute

var listener = shortcuts.Listener()

const commands: List<shortcuts.Command<Command>> = [
  shortcuts.Command { id: Command.pause, label: "Pause or resume", keys: "p" },
  shortcuts.Command { id: Command.restart, label: "Start over", keys: "r" },
  shortcuts.Command { id: Command.mute, label: "Sound on or off", keys: "m" },
]

view Page() {
  <main
    class="dark"
    on.mount={await presses.watch_fingers(element)}
    on.keydown={press_key(event)}
    on.keyup={controls.release(:key(event.code))}
  >
    if game.phase != :finished { <Stage/> }
    match game.phase {
      :title => <Title/>
      :climbing | :paused => {
        <Hud/>
        <Plate/>
      }
      :finished => <Darkroom/>
    }
    <div class="corner">
      if game.phase != :paused { <MuteButton/> }
      if game.phase is :climbing | :paused {
        <TapButton class="icon" aria-label="Pause" on.press={game.pause()}>
          <Icon name={icons.pause}/>
        </TapButton>
      }
    </div>
    if game.phase == :paused { <PauseMenu/> }
  </main>
}

view MuteButton() {
  <TapButton class="icon" aria-label="Mute" aria-pressed={sound.is_muted} on.press={sound.toggle()}>
    if sound.is_muted { <Icon name={icons.volume_x}/> } else { <Icon name={icons.volume_2}/> }
  </TapButton>
}

view PauseMenu() {
  // The dialog closes at a click outside it, which a second finger doesn't make. Only the latest
  // press counts, so a finger can rest there while another taps Mute.
  var latest_press: PointerEvent? = none

  <dialog.Dialog
    aria-label="Paused"
    on.close={game.resume()}
    on.keydown={press_menu_key(event)}
    on.pointerdown={@latest_press = event}
    on.pointerup={if @latest_press is some(down) and is_tap_outside(down, event) { game.resume() }}
  >
    <div class="stack">
      <h2>"Paused"</h2>
      <TapButton class="primary" autofocus on.press={game.resume()}>"Resume"</TapButton>
      <TapButton on.press={game.start_over()}>"Start over"</TapButton>
      <TapButton on.press={game.show_title()}>"Choose a tower"</TapButton>
      <shortcuts.Sheet commands={commands}/>
    </div>
    // Nothing outside a dialog can be pressed, so the menu has Mute, and floats it to its corner.
    <div class="corner" popover="manual" open><MuteButton/></div>
  </dialog.Dialog>
}

fn is_tap_outside(down: PointerEvent, up: PointerEvent) -> Bool {
  is_inside = 0.0 <= down.x <= down.width and 0.0 <= down.y <= down.height
  slide = Vector(up.client_x - down.client_x, up.client_y - down.client_y).length()
  down.touch and down.id == up.id and down.target_is_self and not is_inside and slide <= tap_slack
}

fn press_key(event: KeyEvent) {
  presses.ignore_held_space(event)
  run_shortcut(event)
  if game.phase != :climbing or event.ctrl or event.alt or event.meta { return }
  if controls.side_of_key(event.code) is some(side) {
    event.prevent_default()
    controls.press(:key(event.code), side)
  } else if event.key == "Escape" and not event.repeat {
    // Otherwise the same press would go on to close the dialog that it opens.
    event.prevent_default()
    game.pause()
  }
}

fn press_menu_key(event: KeyEvent) {
  presses.ignore_held_space(event)
  run_shortcut(event)

  // The Escape that opened the menu may still be down, and its repeats would close it.
  if event.key == "Escape" and event.repeat { event.prevent_default() }
}

fn run_shortcut(event: KeyEvent) {
  if event.repeat { return }
  command = @listener.press(event, commands) else return
  match command {
    :pause => if game.phase == :paused { game.resume() } else { game.pause() }
    :mute => sound.toggle()
    :restart => if game.phase is :climbing | :paused { game.start_over() }
  }
}
