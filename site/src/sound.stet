// The sound of the rope. It's off until someone turns it on, and each device remembers that.
import browser
import icons { Icon }
import storage
import ../../share/tugs { Tug }

live is_on = storage.slot("sound", false)

// A browser allows sound only after a click or a key press, so this is made for the first note.
var audio: AudioContext? = none

pub view SoundButton() {
  <button
    class="ghost small icon"
    aria-label="Sound"
    aria-pressed={@is_on.value}
    on.click={
      @is_on.set(not @is_on.value)
      play_tugs([:short, :long])
    }
  >
    <Icon name={if @is_on.value { icons.volume_2 } else { icons.volume_x }}/>
  </button>
}

// The tugs are as far apart as they are when they appear on the crew's screen. Stopping this
// silences them, and so does calling it again.
pub action play_tugs(tugs: List<Tug>) {
  restart if running

  // Otherwise a thud that the browser is holding back would come out with these.
  play_bump.stop()
  context = await running_audio() else return
  tape = blank_tape(context, length: 0.4 * F64(tugs.size))
  for i, tug in tugs {
    note(tape, 330.0, start: 0.4 * F64(i), length: if tug is :long { 0.32 } else { 0.09 })
  }

  player = await player_of(tape, context) else return
  on_exit(() => player.disconnect())
  player.start()
  _ = await player.next_ended()
}

pub action play_bump() {
  restart if running

  felt = Clock.monotonic()
  context = await running_audio() else return
  tape = blank_tape(context, length: 0.4)
  note(tape, 82.0, start: 0.0, length: 0.4)
  player = await player_of(tape, context) else return
  if Clock.monotonic() - felt < 1s { player.start() }
}

// Waits until the browser allows sound. A note that's given to it before then is kept for later.
fn running_audio() -> AudioContext? {
  if not @is_on.value { return none }
  if @audio is none and window.supports("AudioContext") { @audio = AudioContext() }
  context = try @audio
  if context.state is not :running {
    await context.resume() catch _ { return none }
  }

  context
}

// Notes are recorded first, and played afterwards. The speaker's clock doesn't wait for a busy
// page, so a note that was timed by it could lose its start. All lengths are in seconds.
fn blank_tape(context: AudioContext, length: F64) -> OfflineAudioContext {
  OfflineAudioContext(length: length * context.sample_rate, sample_rate: context.sample_rate)
}

fn player_of(tape: OfflineAudioContext, context: AudioContext) -> AudioBufferSourceNode? {
  recording = await tape.start_rendering() catch _ { return none }
  player = AudioBufferSourceNode(context, buffer: recording)
  player.connect(context.destination)
  player
}

fn note(tape: OfflineAudioContext, frequency: F64, start: F64, length: F64) {
  tone = OscillatorNode(tape, frequency: frequency, type: :triangle)
  volume = GainNode(tape, gain: 0.25)
  volume.gain.set_value_at_time(0.25, start + length * 0.6)
  volume.gain.exponential_ramp_to_value_at_time(0.001, start + length)
  tone.connect(volume)
  volume.connect(tape.destination)
  tone.start(start)
  tone.stop(start + length)
}
