// Plays the waltz. It's silent until someone asks for it.
import browser
import ../art/postures { bar_ms }
import ../art/waltz { Note }
import ./visit

const beat_seconds = F64(bar_ms) / 3000

var audio: AudioContext? = none
pub var is_on = false

// The time on the audio clock at which the notes that have been queued run out.
var queued_until = 0.0

// A browser allows sound only after a click, so this is where it's set up.
pub fn toggle() {
  if @audio is none and window.supports("AudioContext") { @audio = AudioContext() }
  @is_on = not @is_on and @audio is not none
}

task play {
  run while @is_on

  context = @audio else return
  var bar_number = 0
  loop {
    // A hidden tab gets no frames, so the band stops when nobody is watching.
    _ = await Window.next_frame()
    if @queued_until - context.current_time > 0.3 { continue }
    start = max(@queued_until, context.current_time + 0.05)
    for note in waltz.notes(bar_number, visit.lap) { sound(context, note, start) }
    @queued_until = start + 3 * beat_seconds
    bar_number += 1
  }
}

fn sound(context: AudioContext, note: Note, bar_start: F64) {
  frequency = 440 * (F64(note.pitch - 69) / 12).exp2()
  (tone, loudness, attack) = match note.voice {
    :humming => (OscillatorNode(context, frequency: frequency / 2, type: :sine), 0.14, 0.12)
    :fiddle => (OscillatorNode(context, frequency: frequency, type: :triangle), 0.14, 0.05)
    :chords => (OscillatorNode(context, frequency: frequency, type: :triangle), 0.07, 0.01)
    :drum => (OscillatorNode(context, frequency: frequency, type: :sine), 0.12, 0.005)
  }

  start = bar_start + note.start * beat_seconds
  end = start + note.length * beat_seconds * 1.5
  volume = GainNode(context)
  volume.gain.set_value_at_time(0, start)
  volume.gain.linear_ramp_to_value_at_time(loudness, start + attack)
  volume.gain.exponential_ramp_to_value_at_time(0.002, end)
  tone.connect(volume)
  volume.connect(context.destination)
  tone.start(start)
  tone.stop(end)
}
