// Every sound is a short tone that's made on the spot.
import browser
import ./cues { Cue }
import ../rules/color { Color }

data Tone { from: F64, to: F64, seconds: F64, volume: F64, delay: F64 = 0.0 }

// A browser allows sound only after a key or a tap, so this is made for the first tone.
var audio: AudioContext? = none

pub fn play(cue: Cue) {
  for tone in tones_for(cue) { sing(tone) }
}

fn tones_for(cue: Cue) -> List<Tone> {
  match cue {
    :jumped => [Tone { from: 290.0, to: 520.0, seconds: 0.12, volume: 0.07 }]
    :kicked_off => [Tone { from: 400.0, to: 740.0, seconds: 0.11, volume: 0.07 }]
    :landed => [Tone { from: 140.0, to: 70.0, seconds: 0.07, volume: 0.1 }]
    :fell => [Tone { from: 420.0, to: 70.0, seconds: 0.45, volume: 0.1 }]
    :borrowed(light) =>
      notes_of(light).map(note => Tone { from: note, to: 2.0 * note, seconds: 0.35, volume: 0.06 })
    :threw => [Tone { from: 1300.0, to: 330.0, seconds: 0.25, volume: 0.07 }]
    :lamp_out(light) => chimes(notes_of(light), 0.0)
    :daybreak => chimes([261.6, 329.6, 392.0, 493.9], 0.22)
    :got_home => chimes([392.0, 523.3, 659.3, 784.0, 1046.5], 0.09)
    :met_wall | :held_back => []
  }
}

// Each primary has a note, so a lamp of mixed color goes out as a chord.
fn notes_of(light: Color) -> List<F64> {
  [(light.has_red, 523.3), (light.has_green, 659.3), (light.has_blue, 784.0)]
    .filter(((is_lit, _)) => is_lit)
    .map(((_, note)) => note)
}

fn chimes(notes: [F64], apart: F64) -> List<Tone> {
  List.filled_by(notes.size, i => Tone {
    from: notes[i],
    to: notes[i],
    seconds: 1.1,
    volume: 0.06,
    delay: apart * F64(i),
  })
}

fn sing(tone: Tone) {
  if @audio is none and window.supports("AudioContext") { @audio = AudioContext() }
  context = @audio else return
  if context.state == :suspended { wake(context) }
  start = context.current_time + tone.delay
  end = start + tone.seconds
  voice = OscillatorNode(context, type: :triangle)
  voice.frequency.set_value_at_time(tone.from, start)
  voice.frequency.exponential_ramp_to_value_at_time(tone.to, end)
  loudness = GainNode(context)
  loudness.gain.set_value_at_time(tone.volume, start)
  loudness.gain.exponential_ramp_to_value_at_time(0.001, end)
  voice.connect(loudness)
  loudness.connect(context.destination)
  voice.start(start)
  voice.stop(end)
}

// If the browser refuses, the game goes on in silence.
action wake(context: AudioContext) {
  skip if running

  await context.resume() catch _ { return }
}
