// The game's sounds, which are all made on the spot. Each half has a voice, so a rhythm can be
// heard.
import browser
import random
import storage

// A sound slides from one pitch to another, in hertz. A breath is noise that's filtered to its
// pitch.
type Voice = tone | breath

pub table Sound | voice: Voice | from: F64 | to: F64 | seconds: F64 | volume: F64 {
  flap          | :breath      | 900.0     | 220.0   | 0.22         | 0.9
  swing         | :breath      | 1500.0    | 2600.0  | 0.09         | 0.22
  spring        | :tone        | 110.0     | 330.0   | 0.2          | 0.4
  feather       | :tone        | 1175.0    | 1568.0  | 0.25         | 0.12
  splash        | :breath      | 2200.0    | 300.0   | 0.6          | 0.8
  chirp         | :tone        | 1400.0    | 2300.0  | 0.3          | 0.14
}

live muted = storage.slot("muted", false)
pub live is_on = not @muted.value

data Speaker { context: AudioContext, noise: AudioBuffer }

// A browser allows sound only after a press, so this is made for the first sound.
var speaker: Speaker? = none

pub fn toggle() { @muted.set(@is_on) }

// `force` scales the volume, and runs from 0 to 1.
pub fn play(sound: Sound, force: F64 = 1.0) {
  if not @is_on or not window.supports("AudioContext") { return }
  if @speaker is none { @speaker = new_speaker() }
  Speaker { context, noise } = @speaker else return
  if context.state != :running { resume(context) }
  now = context.current_time
  fader = GainNode(context, gain: 0.0)
  fader.gain.set_value_at_time(0.0, now)
  fader.gain.linear_ramp_to_value_at_time(sound.volume * force, now + 0.015)
  fader.gain.exponential_ramp_to_value_at_time(0.001, now + sound.seconds)
  fader.connect(context.destination)
  match sound.voice {
    :tone => {
      tone = OscillatorNode(context, type: :triangle)
      slide(tone.frequency, sound, now)
      tone.connect(fader)
      tone.start(now)
      tone.stop(now + sound.seconds)
    }
    :breath => {
      filter = BiquadFilterNode(context, type: :bandpass, q: 1.2)
      slide(filter.frequency, sound, now)
      filter.connect(fader)
      breath = AudioBufferSourceNode(context, buffer: noise)
      breath.connect(filter)
      breath.start(now)
      breath.stop(now + sound.seconds)
    }
  }
}

// A phone keeps sound suspended until a finger has been lifted. If it refuses, the game is silent.
action resume(context: AudioContext) {
  overlap if running

  await context.resume() catch _ { return }
}

fn slide(pitch: AudioParam, sound: Sound, now: F64) {
  pitch.set_value_at_time(sound.from, now)
  pitch.exponential_ramp_to_value_at_time(sound.to, now + 0.6 * sound.seconds)
}

fn new_speaker() -> Speaker {
  samples = 44_100
  var rng = random.new(1)
  noise = AudioBuffer(length: samples, sample_rate: samples)
  noise.copy_to_channel(List.filled_by(samples, _ => F32(2.0 * rng.float() - 1.0)), 0)
  Speaker { context: AudioContext(), noise }
}
