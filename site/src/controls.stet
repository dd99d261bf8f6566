// Which way the player is blowing, by any number of keys and fingers at once.
import ./rules/vector { Side }

pub type Control = key(code: Text) | pointer(id: Int)

data Hold { control: Control, side: Side }

var holds: List<Hold> = []

// The latest press wins, and letting go of it goes back to the one before.
pub live blowing = @holds.last()?.side

pub table side_of_key(code: Str) -> Side? {
  "ArrowLeft" or "KeyA"  => Side.left
  "ArrowRight" or "KeyD" => Side.right
  else                   => none
}

pub fn press(control: Control, side: Side) {
  if not @holds.any(hold => hold.control == control) { @holds.push(Hold { control, side }) }
}

// A pointer that's down can slide from one side to the other.
pub fn slide(control: Control, side: Side) {
  for edit hold in @holds {
    if hold.control == control { hold.side = side }
  }
}

pub fn release(control: Control) { @holds.retain(hold => hold.control != control) }

pub fn release_all() { @holds = [] }
