// Small glassy sounds, made on the spot.
import browser
import icons { Icon }
import storage
import ./cues { Cue }

// These are in hertz. Any of them sound well together, since they're a pentatonic scale.
const scale = [523.25, 587.33, 659.25, 783.99, 880.0, 1046.5]

live is_on = storage.slot("sound", true)
var audio: AudioContext? = none

// A browser allows sound only after a click or a key press, so call this from one.
pub fn wake() {
  if @audio is none and window.supports("AudioContext") { @audio = AudioContext() }
}

pub fn play(cue: Cue) {
  context = @audio else return
  if not @is_on.value { return }
  match cue {
    :mended => ring(context, scale[Random.below(scale.size)], 0.7)
    :skimmed => ring(context, 620.0, 0.25, bend: 2.5)
    :boiled => ring(context, 190.0, 0.2, bend: 0.5)
    :finished => for step, pitch in scale { ring(context, pitch, 1.6, delay: 0.3 * F64(step)) }
  }
}

// Plays one fading note, whose pitch is multiplied by `bend` as it goes.
fn ring(context: AudioContext, pitch: F64, seconds: F64, bend: F64 = 1.0, delay: F64 = 0.0) {
  start = context.current_time + delay
  end = start + seconds
  tone = OscillatorNode(context, type: :sine)
  tone.frequency.set_value_at_time(pitch, start)
  tone.frequency.exponential_ramp_to_value_at_time(pitch * bend, end)
  volume = GainNode(context)
  volume.gain.set_value_at_time(0.0001, start)
  volume.gain.exponential_ramp_to_value_at_time(0.08, start + 0.01)
  volume.gain.exponential_ramp_to_value_at_time(0.0001, end)
  tone.connect(volume)
  volume.connect(context.destination)
  tone.start(start)
  tone.stop(end)
}

pub fn toggle() { @is_on.set(not @is_on.value) }

pub view SoundButton() {
  <button class="ghost icon" aria-label="Sound" aria-pressed={@is_on.value} on.click={toggle()}>
    <Icon name={if @is_on.value { icons.volume_2 } else { icons.volume_x }}/>
  </button>
}
