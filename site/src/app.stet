// The Climbing Spark: lean an electric arc as it rises between two wandering wires.
import ./controls
import ./game
import ./stage { Stage }

view Page() {
  <main class="dark" on.keydown={press_key(event)} on.keyup={controls.release(:key(event.code))}>
    <Stage/>
    <p id="charge">"{game.ascent.climb.charge}"</p>
  </main>
}

fn press_key(event: KeyEvent) {
  if event.ctrl or event.alt or event.meta { return }
  side = controls.side_of_key(event.code) else return
  event.prevent_default()
  controls.press(:key(event.code), side)
}
