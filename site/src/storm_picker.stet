// The part of the title where a storm is chosen.
import browser
import locale
import ./game
import ./notebook
import ./rules/storm { last_storm, read_storm_number }
import ./tap_button { TapButton }

pub view StormPicker() {
  var typed = from_address()
  var is_refused = game.storm_in_address() is some(text) and read_storm_number(text) is none

  fn choose(text: Str) {
    if read_storm_number(text) is some(number) {
      game.start(:storm(number))
    } else {
      @is_refused = true
    }
  }

  <section class="storms" aria-labelledby="storms-heading">
    <h2 id="storms-heading">"Storms" <small>" 15 floors on a draining jar"</small></h2>
    <div class="pair">
      <TapButton on.press={choose(todays_number())}>"Today's storm"</TapButton>
      <TapButton on.press={game.start_random_storm()}>"Random storm"</TapButton>
    </div>
    <form on.submit={choose(copy @typed)}>
      <input
        aria-label="Storm number"
        placeholder="Storm number"
        inputmode="numeric"
        autocomplete="off"
        aria-invalid={@is_refused}
        aria-describedby={if @is_refused { "refusal" }}
        value={edit @typed}
        on.input={@is_refused = false}
      />
      // Someone who has followed a link needs only to press Enter.
      <TapButton autofocus={game.storm_in_address() is not none} on.press={choose(copy @typed)}>
        "Start storm"
      </TapButton>
    </form>
    if @is_refused {
      <p id="refusal" role="alert" on.mount={element.scroll_into_view(block: :nearest)}>
        "A storm's number is a whole number from 1 to {last_storm}."
      </p>
    }
    <LatestStorms/>
  </section>
}

view LatestStorms() {
  live listed = notebook.storms.listed()

  if not @listed.is_empty() {
    <nav aria-label="Latest storms">
      for i, (number, best) in @listed key i {
        <TapButton class="plain latest" on.press={game.start(:storm(number))}>
          <strong>"Storm {number}"</strong> " " <small>{best.words()}</small>
        </TapButton>
      }
    </nav>
  }
}

fn from_address() -> Text {
  text = game.storm_in_address() else return ""
  number = read_storm_number(text) else return text
  "{number}"
}

// The date is read at the press, since the title may have been left open overnight.
fn todays_number() -> Text {
  today = locale.local_date(Clock.now()) else panic("the device doesn't know its own time zone")
  "{today.year}{today.month.zero_pad(2)}{today.day.zero_pad(2)}"
}
