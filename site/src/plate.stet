// The photographic plate beside the tower, on which the picture builds up during the climb.
import browser
import ./draw/film { Film }
import ./game
import ./stage { wants_calm }

// The plate only adds what's new. So it's replaced whenever some of the picture is taken away.
pub view Plate() {
  live attempt = "{game.climbs_started} {game.ascent.exposure.restarts}"

  <canvas
    id="plate"
    key={@attempt}
    role="img"
    aria-label="The picture so far"
    on.mount={await expose(element)}
  ></canvas>
}

fn expose(canvas: HTMLCanvasElement) {
  var film = Film()
  loop {
    // A narrow window hides the plate.
    if canvas.client_height == 0 {
      film.put_away()
    } else {
      film.show(canvas, game.ascent, wants_calm())
    }

    _ = await Window.next_frame()
  }
}
