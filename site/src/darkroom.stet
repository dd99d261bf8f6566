// The last screen, where the climb's photograph develops.
import browser
import extra/zoomable { Zoomable }
import ./draw/print { draw_print }
import ./game
import ./hud { Tally }
import ./rules/honors { Seal, earned_by }
import ./seals { SealMark }

pub view Darkroom() {
  var has_save_failed = false
  live level = game.ascent.level

  <section class="darkroom">
    <div class="print">
      <Zoomable label="Your photograph" fills={true}>
        <canvas
          id="print"
          role="img"
          aria-label="A long exposure of the climb: {game.ascent.climb.summary()}"
          on.mount={draw_print(element, game.ascent)}
        ></canvas>
      </Zoomable>
    </div>
    <div class="report stack">
      <h1><small>"You have climbed"</small> " {@level.title}"</h1>
      <Tally/>
      <SealList/>
      <div class="choices">
        if @level.next() is some(next) {
          <button class="primary" autofocus on.click={game.start(next)}>"Next tower"</button>
        }
        <button on.click={@has_save_failed = not await save_print()}>"Save picture"</button>
        <button on.click={game.start(@level)}>"Climb again"</button>
        <button autofocus={@level.next() is none} on.click={game.show_title()}>
          "Choose a tower"
        </button>
      </div>
      if @has_save_failed {
        <p role="alert">"This browser couldn't make a file of the picture."</p>
      }
    </div>
  </section>
}

view SealList() {
  live earned = earned_by(game.ascent.climb).seals

  <ul>
    for seal in Seal.all {
      <li class.missed={not @earned.has(seal)}>
        <SealMark seal={seal} is_earned={@earned.has(seal)}/>
        <span aria-hidden="true">{seal.title}</span>
      </li>
    }
  </ul>
}

fn save_print() -> Bool {
  name = "climbing-spark-{game.ascent.level.name}.png"
  canvas = document.element("canvas#print")
  picture = await canvas.blob("image/png") else return false
  Files.download(File([picture], name, type: "image/png"))
  true
}
