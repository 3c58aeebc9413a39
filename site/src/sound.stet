// Plays notes, unless the sound has been turned off.
import browser
import storage
import ./notes { Note }

live muting = storage.slot("muted", false)
pub live is_on = not @muting.value

var audio: AudioContext? = none

pub fn toggle() { @muting.set(@is_on) }

// A browser only allows sound after a click or a key press, so this is called with each burst.
pub fn wake() {
  if @audio is none and window.supports("AudioContext") { @audio = AudioContext() }
}

pub fn play(chord: [Note]) {
  context = @audio else return
  if not @is_on { return }
  for note in chord { ring(context, note) }
}

fn ring(context: AudioContext, note: Note) {
  start = context.current_time + note.delay
  end = start + note.length
  tone = OscillatorNode(context, type: if note.is_harsh { :sawtooth } else { :sine })
  tone.frequency.set_value_at_time(note.pitch, start)
  tone.frequency.exponential_ramp_to_value_at_time(note.end_pitch, end)
  volume = GainNode(context, gain: 0)
  volume.gain.set_value_at_time(0, start)
  volume.gain.linear_ramp_to_value_at_time(note.volume, start + 0.004)
  volume.gain.exponential_ramp_to_value_at_time(0.0005, end)
  tone.connect(volume)
  volume.connect(context.destination)
  tone.start(start)
  tone.stop(end)
}
