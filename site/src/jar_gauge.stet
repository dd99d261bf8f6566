// A storm's Leyden jar, with the seconds that it has left.
import icons { Icon }
import ./rules/jar { Jar, brim, is_low, seconds_in }
import ./rules/pace { ticks_per_second }
import ./rules/splash { Splash }

pub view JarGauge(jar: Jar, splash: Splash?) {
  <div class="jar" class.low={is_low(jar)}>
    <div class="glass" aria-hidden="true">
      <div class="level" style.height="{percent_of(jar)}%"></div>
      if splash is some(latest) {
        // A refill is the top of what's there, and a spill is the room that it has left.
        edge = max(jar - latest.ticks, 0)
        <div
          class={if latest.ticks > 0 { "refill" } else { "spill" }}
          style.bottom="{percent_of(min(edge, jar))}%"
          style.height="{percent_of((jar - edge).abs())}%"
        ></div>
      }
      if is_low(jar) { <Icon name={icons.triangle_alert}/> }
    </div>
    if splash is some(latest) {
      <span class={if latest.ticks > 0 { "gain" } else { "loss" }}>
        {signed_seconds(latest.ticks)}
      </span>
    } else {
      <span class="label">
        if is_low(jar) { "Low!" } else { "Jar" }
      </span>
    }
    <strong>"{seconds_in(jar)} s"</strong>
  </div>
}

// Whole steps of a percent are finer than the jar's pixels, and spare most frames a new layout.
fn percent_of(ticks: Int) -> Int { (100 * ticks).ceil_div(brim) }

// It's rounded up to a tenth, so that the last drops don't read as nothing.
fn signed_seconds(ticks: Int) -> Text {
  tenths = (10 * ticks.abs()).ceil_div(ticks_per_second)
  "{if ticks > 0 { "+" } else { "−" }}{tenths / 10}.{tenths % 10} s"
}
