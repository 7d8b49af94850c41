// A few soft sounds, which are made on the spot.
import browser
import storage

pub type Effect = haul | carry | refusal | win | loss

// A note slides from one pitch to another as it fades. Its times are in seconds.
data Note { from: F64, to: F64, start: F64 = 0.0, length: F64, volume: F64 = 0.12 }

// A browser allows sound only after a click or a key press, so this is made for the first note.
var audio: AudioContext? = none

live muting = storage.slot("muted", false)
pub live is_muted = @muting.value

pub fn toggle_muting() { @muting.set(not @is_muted) }

fn notes_of(effect: Effect) -> List<Note> {
  match effect {
    // The capstan's pawl clicks as it turns.
    :haul => List.filled_by(6, i => knock(200.0 + 12.0 * F64(i), start: 0.13 * F64(i)))
    :carry => [knock(330.0, start: 0.25)]
    :refusal => [knock(130.0, start: 0.0), knock(110.0, start: 0.14)]
    :win => List.filled_by(4, i => {
      pitch = [392.0, 493.9, 587.3, 784.0][i]
      Note { from: pitch, to: pitch, start: 1.2 + 0.14 * F64(i), length: 1.0 }
    })
    :loss => [Note { from: 110.0, to: 45.0, start: 1.0, length: 2.0, volume: 0.25 }]
  }
}

fn knock(pitch: F64, start: F64 = 0.0) -> Note {
  Note { from: pitch, to: pitch / 2.0, start, length: 0.11 }
}

pub fn play_effect(effect: Effect) {
  if @is_muted { return }
  if @audio is none and window.supports("AudioContext") { @audio = AudioContext() }
  context = @audio else return
  for note in notes_of(effect) { play_note(context, note) }
}

fn play_note(context: AudioContext, note: Note) {
  start = context.current_time + note.start
  end = start + note.length
  tone = OscillatorNode(context, type: :triangle)
  tone.frequency.set_value_at_time(note.from, start)
  tone.frequency.exponential_ramp_to_value_at_time(note.to, end)
  volume = GainNode(context)
  volume.gain.set_value_at_time(note.volume, start)
  volume.gain.exponential_ramp_to_value_at_time(0.001, end)
  tone.connect(volume)
  volume.connect(context.destination)
  tone.start(start)
  tone.stop(end)
}
