// The figures and hints that show during a climb.
import ./controls
import ./game
import ./jar_gauge { JarGauge }
import ./rules/floor { hint_at }
import ./rules/jar { is_low }
import ./rules/vector { Side }

live course = game.ascent.course
live floors = @course.floors()
live is_lit = game.ascent.climb.spark.is_lit()
live is_lost = game.ascent.climb.is_lost()
live percent = if @is_lost { 0 } else { game.ascent.climb.spark.length_percent() }

live is_running_out =
  game.ascent.climb.jar is some(jar) and is_low(jar) and not game.ascent.climb.has_ended()

live hint = if @is_lost {
  "The jar is empty, and the arc gutters out."
} else if not @is_lit {
  "Snap! Back to the last narrow gap."
} else if @is_running_out {
  "The jar is low! Catch a firefly."
} else {
  hint_at(@floors, game.ascent.climb.spark.arc.height())
}

pub view Hud() {
  <div class="readouts">
    <section class="hud" class.storm={@course is :storm(_)}>
      <h1>{@course.heading()}</h1>
      if game.ascent.climb.jar is some(jar) { <JarGauge jar={jar} splash={game.ascent.splash}/> }
      <Tally/>
      <div class="gauge" class.straining={not @is_lost and game.ascent.climb.spark.is_straining()}>
        <span id="length-label">"Length"</span>
        <div role="meter" aria-labelledby="length-label" aria-valuenow={@percent}>
          <div style.width="{100 - @percent}%"></div>
        </div>
      </div>
    </section>
    <p role="status" class.showing={not @hint.is_empty()}>{@hint}</p>
  </div>
  <footer>
    <Bellows side={:left}/>
    <Bellows side={:right}/>
  </footer>
}

pub view Tally() {
  <dl class="tally">
    <div><dt>"Charge"</dt><dd>"{game.ascent.climb.charge} kV"</dd></div>
    if @course is :storm(_) {
      <div>
        <dt>"Floors"</dt>
        <dd id="floors">"{game.ascent.floors_passed()} of {game.ascent.climb.floor_tops.size}"</dd>
      </div>
    }
    <div class="minor">
      <dt>"Fireflies"</dt>
      <dd>"{game.ascent.climb.caught_count()} of {game.ascent.climb.fireflies.size}"</dd>
    </div>
    <div class="minor"><dt>"Snaps"</dt><dd>"{game.ascent.climb.snaps}"</dd></div>
  </dl>
}

// This only shows where to press. The press itself goes through to the canvas.
view Bellows(side: Side) {
  <span class="bellows" class.blowing={controls.blowing == side} aria-hidden="true">
    if side == :left { "←" } else { "→" }
  </span>
}
