// The figures and hints that show during a climb.
import ./controls
import ./game
import ./rules/floor { hint_at }
import ./rules/vector { Side }

live course = game.ascent.course
live floors = @course.floors()
live is_lit = game.ascent.climb.spark.is_lit()
live percent = game.ascent.climb.spark.length_percent()

live hint = if @is_lit {
  hint_at(@floors, game.ascent.climb.spark.arc.height())
} else {
  "Snap! Back to the last narrow gap."
}

pub view Hud() {
  <div class="readouts">
    <section class="hud">
      <h1>{@course.heading()}</h1>
      <Tally/>
      <div class="gauge" class.straining={game.ascent.climb.spark.is_straining()}>
        <span id="length-label">"Length"</span>
        <div role="meter" aria-labelledby="length-label" aria-valuenow={@percent}>
          <div style.width="{100 - @percent}%"></div>
        </div>
      </div>
    </section>
    <p role="status" class.showing={not @hint.is_empty()}>{@hint}</p>
  </div>
  <footer>
    <Bellows side={:left}/>
    <Bellows side={:right}/>
  </footer>
}

pub view Tally() {
  <dl class="tally">
    <div><dt>"Charge"</dt><dd>"{game.ascent.climb.charge} kV"</dd></div>
    <div>
      <dt>"Fireflies"</dt>
      <dd>"{game.ascent.climb.caught_count()} of {game.ascent.climb.fireflies.size}"</dd>
    </div>
    <div><dt>"Snaps"</dt><dd>"{game.ascent.climb.snaps}"</dd></div>
  </dl>
}

// This only shows where to press. The press itself goes through to the canvas.
view Bellows(side: Side) {
  <span class="bellows" class.blowing={controls.blowing == side} aria-hidden="true">
    if side == :left { "←" } else { "→" }
  </span>
}
