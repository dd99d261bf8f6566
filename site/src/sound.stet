// The arc's hum, and a sound for each event. All of it is synthesized.
import browser
import storage
import ./rules/climb { Event }
import ./rules/spark { Spark }

data Rig {
  context: AudioContext,
  buzz: OscillatorNode,
  muffle: BiquadFilterNode,
  volume: GainNode,
  // Every note is played through this.
  notes: GainNode,
}

// A browser allows sound only after a click or a key press, so this is made when a climb starts.
var rig: Rig? = none

live muted = storage.slot("climbing-spark-muted", false, on.outside_change: silence_if_muted())
pub live is_muted = @muted.value

// A chain of fireflies goes up this scale.
const chimes = [659.3, 784.0, 987.8, 1174.7, 1318.5]

// This is just long enough not to click.
const fade_seconds = 0.008

pub fn toggle() {
  @muted.set(not @is_muted)
  silence_if_muted()
}

fn silence_if_muted() {
  if not @is_muted { return }
  hush()
  if edit @rig is some(rig) {
    // Later notes get a new outlet, so unmuting can't bring back those that are ringing or due.
    rig.notes.gain.set_target_at_time(0.0, rig.context.current_time, fade_seconds)
    rig.notes = new_outlet(rig.context)
  }
}

pub fn wake() {
  if @rig is none and window.supports("AudioContext") { @rig = new_rig() }
}

fn new_rig() -> Rig {
  context = AudioContext()
  buzz = OscillatorNode(context, frequency: 60.0, type: :sawtooth)
  muffle = BiquadFilterNode(context, type: :lowpass)
  volume = GainNode(context, gain: 0.0)
  buzz.connect(muffle)
  muffle.connect(volume)
  volume.connect(context.destination)
  buzz.start(context.current_time)
  Rig { context, buzz, muffle, volume, notes: new_outlet(context) }
}

fn new_outlet(context: AudioContext) -> GainNode {
  outlet = GainNode(context)
  outlet.connect(context.destination)
  outlet
}

// The hum gets higher and harsher as the arc is stretched, so a snap can be heard coming.
pub fn hum(spark: Spark) {
  if @is_muted or not spark.is_lit() { return hush() }
  Rig { context, buzz, muffle, volume, .. } = @rig else return
  (now, strain) = (context.current_time, spark.strain())
  buzz.frequency.set_target_at_time(58.0 + 110.0 * strain * strain, now, 0.03)
  muffle.frequency.set_target_at_time(350.0 + 2600.0 * strain * strain, now, 0.03)
  volume.gain.set_target_at_time(0.025 + 0.05 * strain, now, 0.03)
}

pub fn hush() {
  if @rig is some(rig) {
    rig.volume.gain.set_target_at_time(0.0, rig.context.current_time, fade_seconds)
  }
}

pub fn announce(event: Event) {
  match event {
    :caught(prize) => {
      pitch = chimes[(prize.chain - 1).clamp(0, chimes.size - 1)]
      sweep(:triangle, pitch, pitch, 0.7)
      if prize.kind == :queen { sweep(:triangle, 1.5 * pitch, 1.5 * pitch, 1.2, delay: 0.1) }
    }
    :passed_clean(_) => {
      // Two quick notes, purer and higher than any catch's.
      sweep(:sine, 2093.0, 2093.0, 0.2)
      sweep(:sine, 2637.0, 2637.0, 0.35, delay: 0.08)
    }
    :jumped(_) => sweep(:sawtooth, 1900.0, 240.0, 0.14)
    :snapped(_) => sweep(:square, 520.0, 28.0, 0.4)
    :struck => sweep(:sawtooth, 90.0, 800.0, 0.18)
    :guttered => sweep(:sawtooth, 110.0, 20.0, 1.4)
    :finished => {
      sweep(:sawtooth, 140.0, 24.0, 1.8)
      for i, pitch in chimes { sweep(:triangle, pitch, pitch, 1.2, delay: 0.11 * F64(i)) }
    }
  }
}

// A note that slides from one pitch to another as it dies away.
fn sweep(wave: OscillatorType, from: F64, to: F64, seconds: F64, delay: F64 = 0.0) {
  if @is_muted { return }
  Rig { context, notes, .. } = @rig else return
  start = context.current_time + delay
  tone = OscillatorNode(context, type: wave)
  tone.frequency.set_value_at_time(from, start)
  tone.frequency.exponential_ramp_to_value_at_time(to, start + seconds)
  volume = GainNode(context)
  volume.gain.set_value_at_time(0.13, start)
  volume.gain.exponential_ramp_to_value_at_time(0.001, start + seconds)
  tone.connect(volume)
  volume.connect(notes)
  tone.start(start)
  tone.stop(start + seconds)
}
