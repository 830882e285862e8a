// The sound of a rush, which climbs a pentatonic scale.
import browser
import storage

live setting = storage.slot("sound", true)
pub live is_on = @setting.value

// A browser allows sound only after a click or a key press, so this is made for the first note.
var audio: AudioContext? = none

pub fn toggle() { @setting.set(not @is_on) }

// The tune has runs of four notes, each from one note higher, so the longest rush climbs about
// three octaves.
fn frequency(beat: Size) -> F64 {
  note = beat / 4 + beat % 4
  semitones = 12 * (note / 5) + [0, 2, 4, 7, 9][note % 5]
  220.0 * 2.0.pow(F64(semitones) / 12.0)
}

pub fn ring(beat: Size) {
  if not @is_on { return }
  if @audio is none and window.supports("AudioContext") { @audio = AudioContext() }
  context = @audio else return
  now = context.current_time

  volume = GainNode(context)
  volume.gain.set_value_at_time(0.0, now)
  volume.gain.linear_ramp_to_value_at_time(0.05, now + 0.005)
  volume.gain.exponential_ramp_to_value_at_time(0.0005, now + 0.4)
  volume.connect(context.destination)

  tone = OscillatorNode(context, frequency: frequency(beat), type: :triangle)
  tone.connect(volume)
  tone.start(now)
  tone.stop(now + 0.4)
}
