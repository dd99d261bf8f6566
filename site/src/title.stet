// The first screen, where a tower or a storm is chosen.
import ./game
import ./notebook
import ./rules/honors { Seal }
import ./rules/levels { Level }
import ./seals { SealMark }
import ./storm_picker { StormPicker }
import ./tap_button { TapButton }

pub view Title() {
  <section class="title">
    <header>
      <h1><small>"The"</small> " Climbing Spark"</h1>
      <p>
        "An arc rises on its own hot air. Blow it long enough to loop the fireflies, and keep it "
        "short enough to live."
      </p>
      <p class="how">
        "Hold " <kbd>"←"</kbd> " or " <kbd>"→"</kbd> " to blow, or press either side of the tower."
      </p>
    </header>
    <nav aria-label="Towers">
      for level in Level.all { <TowerButton level={level}/> }
    </nav>
    <StormPicker/>
  </section>
}

view TowerButton(level: Level) {
  live best = notebook.best(level)

  <TapButton
    class="plain tower"
    id="tower-{level.name}"
    autofocus={level == :cellar and game.storm_in_address() is none}
    on.press={game.start(:tower(level))}
  >
    <span class="numeral">{level.numeral}</span>
    <span class="name">
      <strong>{level.title}</strong>
      <small>
        if @best.seals.is_empty() { {level.subject} } else { "Best: {@best.charge} kV" }
      </small>
    </span>
    <span class="seals">
      for seal in Seal.all {
        <SealMark seal={seal} is_earned={@best.seals.has(seal)}/>
      }
    </span>
  </TapButton>
}
