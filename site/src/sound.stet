// Plays notes, each from the side of the tray that it belongs to.
import browser
import storage
import ./tunes { Note }

const loudness = 0.07

live setting = storage.slot("two-trays-sound", true)
pub live is_on = @setting.value

// A browser allows sound only after a click or a key press, so this is made for the first note.
var audio: AudioContext? = none

pub fn toggle() { @setting.set(not @is_on) }

pub fn play(notes: [Note]) {
  // A browser keeps the notes that it's given while its sound is stopped, and plays them together.
  claim before ring(context, _) { last is_running(context) returned true }

  if not @is_on or notes.is_empty() { return }
  if @audio is none and window.supports("AudioContext") { @audio = AudioContext() }
  context = @audio else return
  for note in notes { ring(context, note) }
}

fn is_running(context: AudioContext) -> Bool { context.state == :running }

fn ring(context: AudioContext, note: Note) {
  start = context.current_time + note.delay
  tone = OscillatorNode(context, frequency: note.hertz(), type: :triangle)
  volume = GainNode(context, gain: 0.0)
  volume.gain.set_value_at_time(loudness, start)
  volume.gain.exponential_ramp_to_value_at_time(0.001, start + note.length)
  speaker = StereoPannerNode(context, pan: if note.side == :left { -0.7 } else { 0.7 })
  tone.connect(volume)
  volume.connect(speaker)
  speaker.connect(context.destination)
  tone.start(start)
  tone.stop(start + note.length)
}
