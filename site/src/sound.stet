// Small chimes: a rising drip for each cell that's harvested, and a chord for a full jar.
import browser
import icons { Icon }
import storage

// The steps of a pentatonic scale, in semitones, so that any of them sound well together.
const scale = [0, 2, 4, 7, 9, 12, 14, 16, 19, 21]
const lowest_hertz = 392.0

live is_on = storage.slot("a-year-of-honey.sound", true, shows_notice: false)

// A browser allows sound only after a click or a key press, so this is made for the first note.
var audio: AudioContext? = none

pub fn harvest(measures: Size, fills_order: Bool) {
  for step in 0..min(measures, scale.size) {
    ring(scale[step], delay: F64(step) * 0.045, length: 0.2)
  }

  if fills_order {
    for step, semitones in [5, 9, 12, 17] {
      ring(semitones, delay: 0.55 + F64(step) * 0.08, length: 1.2)
    }
  }
}

fn ring(semitones: Int, delay: F64, length: F64) {
  if not @is_on.value { return }
  if @audio is none and window.supports("AudioContext") { @audio = AudioContext() }
  context = @audio else return
  start = context.current_time + delay
  tone =
    OscillatorNode(context, frequency: lowest_hertz * 2.0.pow(F64(semitones) / 12.0), type: :sine)
  volume = GainNode(context, gain: 0.0)
  volume.gain.set_value_at_time(0.0, start)
  volume.gain.linear_ramp_to_value_at_time(0.07, start + 0.01)
  volume.gain.exponential_ramp_to_value_at_time(0.001, start + length)
  tone.connect(volume)
  volume.connect(context.destination)
  tone.start(start)
  tone.stop(start + length)
}

pub fn toggle() { @is_on.set(not @is_on.value) }

pub view Switch() {
  <button
    class="ghost icon"
    role="switch"
    aria-label="Sound"
    aria-checked={@is_on.value}
    on.click={toggle()}
  >
    <Icon name={if @is_on.value { icons.volume_2 } else { icons.volume_x }}/>
  </button>
}
