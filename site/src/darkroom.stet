// The last screen, where the climb's photograph develops.
import browser
import extra/zoomable { Zoomable }
import ./draw/print { draw_print }
import ./draw/scaling { draw_scaled, rows_needed }
import ./game
import ./hud { Tally }
import ./notebook
import ./rules/honors { Seal, earned_by }
import ./rules/levels { Level }
import ./rules/storm { StormNumber }
import ./seals { SealMark }
import ./tap_button { TapButton }

pub view Darkroom() {
  var has_save_failed = false

  action save() {
    skip if running

    @has_save_failed = not await save_print()
  }

  <section class="darkroom">
    <div class="print">
      <Zoomable label="Your photograph" fills={true}>
        <canvas
          id="print"
          role="img"
          aria-label="A long exposure of the climb: {game.ascent.summary()}"
          on.mount={await show_print(element)}
        ></canvas>
      </Zoomable>
    </div>
    <div class="report stack">
      match game.ascent.course {
        :tower(level) => <TowerReport level={level} is_saving={save.running} on.save={save()}/>
        :storm(number) => <StormReport number={number} is_saving={save.running} on.save={save()}/>
      }
      if @has_save_failed {
        <p role="alert">"This browser couldn't make a file of the picture."</p>
      }
    </div>
  </section>
}

view TowerReport(level: Level, is_saving: Bool, on.save) {
  <h1><small>"You have climbed"</small> " {level.title}"</h1>
  <Tally/>
  <SealList/>
  <Choices>
    if level.next() is some(next) {
      <TapButton class="primary" autofocus on.press={game.start(:tower(next))}>
        "Next tower"
      </TapButton>
    }
    <TapButton aria-busy={is_saving} on.press={on.save()}>"Save picture"</TapButton>
    <TapButton on.press={game.start_over()}>"Climb again"</TapButton>
    <TapButton autofocus={level.next() is none} on.press={game.show_title()}>
      "Choose a tower"
    </TapButton>
  </Choices>
}

view StormReport(number: StormNumber, is_saving: Bool, on.save) {
  live ending = if game.ascent.climb.is_lost() { "The jar ran dry in" } else { "You have climbed" }

  <h1><small>{@ending}</small> " {game.ascent.course.heading()}"</h1>
  <Tally/>
  if notebook.is_new_best {
    <p class="verdict new">"A new best!"</p>
  } else if notebook.storms.best_for(number) is some(best) {
    <p class="verdict">"Not a new best. Yours is {best.words()}."</p>
  }
  <Choices>
    <TapButton class="primary" autofocus on.press={game.start_over()}>"Same storm"</TapButton>
    <TapButton on.press={game.start_random_storm()}>"Random storm"</TapButton>
    <TapButton aria-busy={is_saving} on.press={on.save()}>"Save picture"</TapButton>
    <TapButton on.press={game.show_title()}>"Choose a tower"</TapButton>
  </Choices>
}

view Choices(children: view()) {
  <p class="keeping">"The picture is kept only if you save it."</p>
  <div class="choices">children()</div>
}

view SealList() {
  live earned = earned_by(game.ascent.climb).seals

  <ul>
    for seal in Seal.all {
      <li class.missed={not @earned.has(seal)}>
        <SealMark seal={seal} is_earned={@earned.has(seal)}/>
        <span aria-hidden="true">{seal.title}</span>
      </li>
    }
  </ul>
}

fn show_print(canvas: HTMLCanvasElement) {
  print = full_size_print()
  canvas.style.set_property("--full-width", "{print.width}px")
  canvas.style.set_property("--shape", "{print.width} / {print.height}")
  var rows_shown = 0
  loop {
    rows = rows_needed(print, canvas.get_bounding_client_rect().height)
    if rows != rows_shown { draw_scaled(canvas, print, rows) }
    rows_shown = rows

    // No one event tells of a new layout, a zoom and a move to a sharper screen.
    await sleep(100ms)
  }
}

fn full_size_print() -> HTMLCanvasElement {
  print = document.create_element("canvas")
  draw_print(print, game.ascent)
  print
}

fn save_print() -> Bool {
  name = "climbing-spark-{game.ascent.course.name()}.png"
  picture = await full_size_print().blob("image/png") else return false
  Files.download(File([picture], name, type: "image/png"))
  true
}
