// Plays notes, unless the sound has been turned off.
import browser
import storage
import ./notes { Note }

live muting = storage.slot("muted", false)
pub live is_on = not @muting.value

var audio: AudioContext? = none

// Every note goes through this, so that those that have begun or are still to come can be stopped.
var speaker: GainNode? = none

// A note that's cut off at once makes a click.
const fade_seconds = 0.03

pub fn toggle() { @muting.set(@is_on) }

// Another tab can turn the sound off too. Later notes get a new speaker, so the old never return.
task fall_silent {
  run while not @is_on

  silenced = @speaker.take() else return
  now = silenced.context.current_time
  silenced.gain.set_value_at_time(1, now)
  silenced.gain.linear_ramp_to_value_at_time(0, now + fade_seconds)
}

// A browser only allows sound after a click or a key press, so this is called with each burst.
pub fn wake() {
  if @audio is none and window.supports("AudioContext") { @audio = AudioContext() }
}

pub fn play(chord: [Note]) {
  context = @audio else return
  if not @is_on { return }
  output = @speaker else connect_speaker(context)
  for note in chord { ring(context, output, note) }
}

fn connect_speaker(context: AudioContext) -> GainNode {
  output = GainNode(context)
  output.connect(context.destination)
  @speaker = output
  output
}

fn ring(context: AudioContext, output: GainNode, note: Note) {
  start = context.current_time + note.delay
  end = start + note.length
  tone = OscillatorNode(context, type: if note.is_harsh { :sawtooth } else { :sine })
  tone.frequency.set_value_at_time(note.pitch, start)
  tone.frequency.exponential_ramp_to_value_at_time(note.end_pitch, end)
  volume = GainNode(context, gain: 0)
  volume.gain.set_value_at_time(0, start)
  volume.gain.linear_ramp_to_value_at_time(note.volume, start + 0.004)
  volume.gain.exponential_ramp_to_value_at_time(0.0005, end)
  tone.connect(volume)
  volume.connect(output)
  tone.start(start)
  tone.stop(end)
}
