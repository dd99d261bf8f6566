// The first screen, where a tower is chosen.
import ./game
import ./rules/levels { Level }

pub view Title() {
  <section class="title">
    <header>
      <h1><small>"The"</small> " Climbing Spark"</h1>
      <p>
        "An arc rises on its own hot air. Blow it long enough to loop the fireflies, and keep it "
        "short enough to live."
      </p>
      <p class="how">
        "Hold " <kbd>"←"</kbd> " or " <kbd>"→"</kbd> " to blow, or press either side of the tower."
      </p>
    </header>
    <nav aria-label="Towers">
      for level in Level.all { <TowerButton level={level}/> }
    </nav>
  </section>
}

view TowerButton(level: Level) {
  <button
    class="plain tower"
    id="tower-{level.name}"
    autofocus={level == :cellar}
    on.click={game.start(level)}
  >
    <span class="numeral">{level.numeral}</span>
    <span class="name"><strong>{level.title}</strong><small>{level.subject}</small></span>
  </button>
}
