// Plays notes, each from the side of the tray that it belongs to.
import browser
import storage
import ./tunes { Note }

const loudness = 0.07

live setting = storage.slot("two-trays-sound", true)
pub live is_on = @setting.value

// A browser allows sound only after a click, a tap or a key press, so this waits for the first
// move.
var audio: AudioContext? = none

// Every note goes out through this, so that they can all be cut off.
var outlet: GainNode? = none

pub fn toggle() { @setting.set(not @is_on) }

pub fn play(notes: [Note]) {
  // A browser keeps the notes that it's given while its sound is stopped, and plays them together.
  claim before ring(context, _) { last is_running(context) returned true }

  if not @is_on { return }
  if @audio is none and window.supports("AudioContext") { @audio = AudioContext() }
  context = @audio else return
  if not is_running(context) { return wake(context) }
  for note in notes { ring(context, note) }
}

fn is_running(context: AudioContext) -> Bool { context.state == :running }

// Every move asks, even a silent one, since a finger's drag allows sound only once it lets go.
action wake(context: AudioContext) {
  restart if running

  // If the browser refuses, the game stays silent until it's asked again.
  await context.resume() catch _ {}
}

// A call or another app can stop the sound in the middle of a tune, whose rest mustn't come later.
task cut_off_when_stopped {
  run while @audio is not none

  context = @audio else return
  loop {
    _ = await context.next_statechange()
    if not is_running(context) and @outlet.take() is some(old_outlet) { old_outlet.disconnect() }
  }
}

fn outlet_of(context: AudioContext) -> GainNode {
  if @outlet is some(connected) { return connected }
  fresh = GainNode(context)
  fresh.connect(context.destination)
  @outlet = fresh
  fresh
}

fn ring(context: AudioContext, note: Note) {
  start = context.current_time + note.delay
  tone = OscillatorNode(context, frequency: note.hertz(), type: :triangle)
  volume = GainNode(context, gain: 0.0)
  volume.gain.set_value_at_time(loudness, start)
  volume.gain.exponential_ramp_to_value_at_time(0.001, start + note.length)
  speaker = StereoPannerNode(context, pan: if note.side == :left { -0.7 } else { 0.7 })
  tone.connect(volume)
  volume.connect(speaker)
  speaker.connect(outlet_of(context))
  tone.start(start)
  tone.stop(start + note.length)
}
