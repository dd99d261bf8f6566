// What the keys do. A key that's pressed in the pause menu never leaves that dialog, so the menu
// has a handler of its own.
import widgets/shortcuts
import ./controls
import ./game
import ./presses
import ./sound

pub type Command = pause | restart | mute

var listener = shortcuts.Listener()

pub const commands: List<shortcuts.Command<Command>> = [
  shortcuts.Command { id: Command.pause, label: "Pause or resume", keys: "p" },
  shortcuts.Command { id: Command.restart, label: "Start over", keys: "r" },
  shortcuts.Command { id: Command.mute, label: "Sound on or off", keys: "m" },
]

pub fn press(event: KeyEvent) {
  press_anywhere(event)
  if game.phase != :climbing or event.ctrl or event.alt or event.meta { return }
  if controls.side_of_key(event.code) is some(side) {
    event.prevent_default()
    controls.press(:key(event.code), side)
  } else if event.key == "Escape" and not event.repeat {
    // Otherwise the same press would go on to close the dialog that it opens.
    event.prevent_default()
    game.pause()
  }
}

pub fn press_in_menu(event: KeyEvent) {
  press_anywhere(event)

  // The Escape that opened the menu may still be down, and its repeats would close it.
  if event.key == "Escape" and event.repeat { event.prevent_default() }
}

pub fn release(event: KeyEvent) { controls.release(:key(event.code)) }

// What a key does both in the menu and out of it.
fn press_anywhere(event: KeyEvent) {
  presses.ignore_held_space(event)
  if event.repeat { return }
  command = @listener.press(event, commands) else return
  match command {
    :pause => if game.phase == :paused { game.resume() } else { game.pause() }
    :mute => sound.toggle()
    :restart => if game.phase is :climbing | :paused { game.start_over() }
  }
}
