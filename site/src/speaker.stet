// Plays notes through the browser's Web Audio.
import browser
import ./story/soundtrack { Note }

// A browser allows sound only after a click or a key press, so this is made for the first note.
var audio: AudioContext? = none

pub fn play(notes: [Note]) {
  if @audio is none and window.supports("AudioContext") { @audio = AudioContext() }
  context = @audio else return
  for note in notes { schedule(context, note) }
}

fn schedule(context: AudioContext, note: Note) {
  start = context.current_time + note.delay
  end = start + note.length
  tone = OscillatorNode(context, type: :triangle)
  tone.frequency.set_value_at_time(note.from, start)
  tone.frequency.exponential_ramp_to_value_at_time(note.to, end)

  volume = GainNode(context)
  volume.gain.set_value_at_time(0.0, start)
  volume.gain.linear_ramp_to_value_at_time(0.14, start + 0.015)
  volume.gain.linear_ramp_to_value_at_time(0.0, end)

  tone.connect(volume)
  volume.connect(context.destination)
  tone.start(start)
  tone.stop(end)
}
