// The Climbing Spark: lean an electric arc as it rises between two wandering wires.
import browser
import icons { Icon }
import ./darkroom { Darkroom }
import ./game
import ./hud { Hud }
import ./keys
import ./mute_button { MuteButton }
import ./pause_menu { PauseMenu }
import ./plate { Plate }
import ./presses
import ./rules/spark { Spark }
import ./stage { Stage }
import ./tap_button { TapButton }
import ./title { Title }

// Only the stage's frames move the arc.
claim never uses Spark.tick except [game.advance]
claim never uses game.advance except [stage.animate]

view Page() {
  <main
    class="dark"
    on.mount={await presses.watch_fingers(element)}
    on.keydown={keys.press(event)}
    on.keyup={keys.release(event)}
  >
    if game.phase != :finished { <Stage/> }
    match game.phase {
      :title => <Title/>
      :climbing | :paused => {
        <Hud/>
        <Plate/>
      }
      :finished => <Darkroom/>
    }
    <div class="corner">
      if game.phase != :paused { <MuteButton/> }
      if game.phase is :climbing | :paused {
        <TapButton class="icon" aria-label="Pause" on.press={game.pause()}>
          <Icon name={icons.pause}/>
        </TapButton>
      }
    </div>
    if game.phase == :paused { <PauseMenu/> }
  </main>
}
