// The sound of the rope. It's off until someone turns it on, and each device remembers that.
import browser
import icons { Icon }
import storage
import ../../share/tugs { Tug }

live is_on = storage.slot("sound", false)

// A browser allows sound only after a click or a key press, so this is made for the first note.
var audio: AudioContext? = none

pub view SoundButton() {
  <button
    class="ghost small icon"
    aria-label="Sound"
    aria-pressed={@is_on.value}
    on.click={
      @is_on.set(not @is_on.value)
      play_tugs([:short, :long])
    }
  >
    <Icon name={if @is_on.value { icons.volume_2 } else { icons.volume_x }}/>
  </button>
}

// The tugs are as far apart as they are when they appear on the crew's screen.
pub fn play_tugs(tugs: [Tug]) {
  for i, tug in tugs {
    note(330.0, delay: 0.4 * F64(i), length: if tug is :long { 0.32 } else { 0.09 })
  }
}

pub fn play_bump() { note(82.0, delay: 0.0, length: 0.4) }

// `delay` and `length` are in seconds.
fn note(frequency: F64, delay: F64, length: F64) {
  if not @is_on.value { return }
  if @audio is none and window.supports("AudioContext") { @audio = AudioContext() }
  context = @audio else return
  start = context.current_time + delay
  tone = OscillatorNode(context, frequency: frequency, type: :triangle)
  volume = GainNode(context, gain: 0.25)
  volume.gain.set_value_at_time(0.25, start + length * 0.6)
  volume.gain.exponential_ramp_to_value_at_time(0.001, start + length)
  tone.connect(volume)
  volume.connect(context.destination)
  tone.start(start)
  tone.stop(start + length)
}
