// The game's noises, which are all made from a few plain tones, and the switch that mutes them.
import browser
import storage

pub type Sound = click | whistle | chuff | stamp | clank | chime(poster: Int) | raspberry | fanfare

// A street's plants climb a pentatonic scale, so any of them sound well together.
const scale: List<F64> = [523.3, 587.3, 659.3, 784.0, 880.0, 1046.5, 1174.7]

// A browser allows sound only after a click or a key press, so this is made for the first noise.
var audio: AudioContext? = none

live muting = storage.slot("muted", false)
pub live is_muted = @muting.value

pub fn toggle() { @muting.set(not @is_muted) }

pub fn play(sound: Sound) {
  if @is_muted { return }
  match sound {
    :click => tone(900.0, 0.04, bend: 0.5)
    :whistle => for pitch in [587.0, 740.0, 884.0] {
      tone(pitch, 0.9, bend: 1.05, hold: 0.5, volume: 0.05)
    }
    :chuff => tone(110.0, 0.12, bend: 0.5, volume: 0.16)
    :stamp => tone(260.0, 0.14, bend: 0.3, volume: 0.3)
    :clank => for pitch in [311.0, 823.0, 1379.0, 2011.0] { tone(pitch, 0.4, volume: 0.06) }
    :chime(poster) => {
      pitch = scale[poster % scale.size]
      tone(pitch, 0.9, delay: 0.1)
      tone(pitch * 1.5, 0.9, delay: 0.22, volume: 0.06)
    }
    :raspberry => for pitch in [185.0, 207.0] {
      tone(pitch, 0.55, bend: 0.6, hold: 0.25, delay: 0.1)
    }
    :fanfare => for beat, note in [0, 2, 3, 5, 3, 5] {
      tone(scale[note], 0.7, delay: 0.13 * F64(beat))
    }
  }
}

// The pitch is in hertz, and ends up multiplied by `bend`. The times are in seconds.
fn tone(
  pitch: F64,
  length: F64,
  bend: F64 = 1.0,
  hold: F64 = 0.0,
  delay: F64 = 0.0,
  volume: F64 = 0.1,
) {
  if @audio is none and window.supports("AudioContext") { @audio = AudioContext() }
  context = @audio else return
  start = context.current_time + delay

  oscillator = OscillatorNode(context, type: :triangle)
  oscillator.frequency.set_value_at_time(pitch, start)
  oscillator.frequency.exponential_ramp_to_value_at_time(pitch * bend, start + length)

  envelope = GainNode(context, gain: 0.0)
  envelope.gain.set_value_at_time(0.0, start)
  envelope.gain.linear_ramp_to_value_at_time(volume, start + 0.01)
  envelope.gain.set_value_at_time(volume, start + 0.01 + hold)
  envelope.gain.exponential_ramp_to_value_at_time(0.001, start + length)

  oscillator.connect(envelope)
  envelope.connect(context.destination)
  oscillator.start(start)
  oscillator.stop(start + length)
}
