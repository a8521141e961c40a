// The page's sounds. With headphones, a rustle comes from the side that the kit hears it on.
import browser
import ./acts { Act }
import ./rules/ears { Sound }
import ./rules/game { Game }
import ./rules/hunt { Hunt, Listen }

pub var is_on = false

// A browser allows sound only after a press, so this is made when it's first turned on.
var audio: AudioContext? = none

pub fn toggle() {
  @is_on = not @is_on
  if @audio is none and window.supports("AudioContext") { @audio = AudioContext() }
  chime([784.0])
}

// Plays the sound that goes with the start of this act, if it has one.
pub fn accompany(act: Act, shown: Game, latest: Hunt?, listen: Listen?) {
  match act {
    :listen => rustle(listen?.sound else return)
    :react if shown.stage() == :released => chime([392.0, 523.3, 659.3, 784.0, 1046.5])
    :react if latest?.outcome() == some(:caught) => chime([523.3, 659.3, 784.0])
    :react => chime([293.7, 246.9])
    :eat => chime([392.0, 392.0])
    else => {}
  }
}

fn speakers() -> AudioContext? {
  if @is_on { @audio } else { none }
}

fn rustle(heard: Sound) {
  context = speakers() else return
  side = StereoPannerNode(context, pan: (F64(heard.lag) / 1600.0).clamp(-1.0, 1.0))
  side.connect(context.destination)
  for tick in 0..12 {
    delay = F64(tick * 35 + Random.below(25)) / 1000.0
    pluck(context, side, 2200.0 + F64(Random.below(2600)), delay, 0.014)
  }
}

// Plays these notes, in hertz, one after another.
fn chime(notes: [F64]) {
  context = speakers() else return
  for index, note in notes {
    pluck(context, context.destination, note, F64(index) * 0.11, 0.9)
  }
}

fn pluck(context: AudioContext, output: AudioNode, frequency: F64, delay: F64, seconds: F64) {
  start = context.current_time + delay
  tone = OscillatorNode(context, frequency: frequency, type: :triangle)
  volume = GainNode(context)
  volume.gain.set_value_at_time(0.1, start)
  volume.gain.exponential_ramp_to_value_at_time(0.001, start + seconds)
  tone.connect(volume)
  volume.connect(output)
  tone.start(start)
  tone.stop(start + seconds)
}
