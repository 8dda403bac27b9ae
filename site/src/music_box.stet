// Plays tunes, unless the player has turned the sound off.
import browser
import storage

const base_frequency = 523.25
const seconds_between_notes = 0.11
const seconds_to_fade = 1.4
const loudness = 0.09

live setting = storage.slot("sound", true)
pub live is_on = @setting.value

// A browser allows sound only after a click or a key press, so this is made for the first note.
var audio: AudioContext? = none

pub fn toggle() { @setting.set(not @is_on) }

pub fn play(notes: [Int]) {
  if not @is_on or notes.is_empty() { return }
  if @audio is none and window.supports("AudioContext") { @audio = AudioContext() }
  context = @audio else return
  for index, note in notes {
    ring(context, note, context.current_time + F64(index) * seconds_between_notes)
  }
}

fn ring(context: AudioContext, note: Int, start: F64) {
  frequency = base_frequency * (2.0).pow(F64(note) / 12.0)
  tone = OscillatorNode(context, frequency: frequency, type: :sine)
  volume = GainNode(context, gain: 0.0)
  volume.gain.set_value_at_time(0.0, start)
  volume.gain.linear_ramp_to_value_at_time(loudness, start + 0.008)
  volume.gain.exponential_ramp_to_value_at_time(0.0001, start + seconds_to_fade)
  tone.connect(volume)
  volume.connect(context.destination)
  tone.start(start)
  tone.stop(start + seconds_to_fade)
}
