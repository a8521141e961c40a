// One hunt: the kit listens, moves until it's sure enough, and digs.
import json { Json }
import random { Rng }
import ./ears { Ears, Noise, Sound }
import ./ground { Beetle, Hole, Spot, lookout }
import ./inner_map { Direction, InnerMap, Memory }

// A beetle rustles this many times, and then lies still.
pub const rustles = 3

// The kit won't dig while its fan spreads farther than this to each side, in tenths of a degree.
pub const sure_spread = 100

// The kit hears a beetle more keenly each time, which leaves these percentages of the spread.
const spread_left = [100, 70, 50]

const longest_step = 22

pub data Kit { ears: Ears, map: InnerMap, is_hungry: Bool = false }

pub data Guess { bearing: Direction, depth: Int, spread: Int }

// A guess is made from the map and the sound alone, so the kit can't peek at the beetle.
fn guess(map: InnerMap, sound: Sound, rustle: Int) -> Guess {
  bearing = map.best_match(sound.lag)
  memory = map.at(bearing)
  Guess {
    bearing,
    depth: (memory.crispness + sound.gap / 2) / sound.gap,
    spread: (memory.doubt + sound.blur) * spread_left[rustle] / 100,
  }
}

pub data Listen { from: Spot, sound: Sound, guess: Guess }

pub fn Listen.is_sure(self) -> Bool { @guess.spread <= sure_spread }

// The hole that this listen calls for.
pub fn Listen.estimate(self) -> Hole {
  claim result.spot == @from.toward(@guess.bearing, @sound.range) and result.depth == @guess.depth

  Hole { spot: @from.toward(@guess.bearing, @sound.range), depth: @guess.depth }
}

// Where the kit goes to listen again.
pub fn Listen.next_spot(self) -> Spot {
  @from.toward(@guess.bearing, min(@sound.range / 4, longest_step))
}

pub type Luck = [Noise; rustles]

pub const no_noise: Luck = [Noise {}; rustles]

pub fn draw_luck(edit rng: Rng) -> Luck {
  var luck = no_noise
  for edit noise in luck {
    noise = Noise { lag: rng.between(-100, 100), gap: rng.between(-100, 100) }
  }

  luck
}

pub data Hunt { beetle: Beetle, listens: List<Listen>, hole: Hole? } where listens.size >= 1

pub fn Hunt.last_listen(self) -> Listen {
  claim @listens.last() == result

  @listens[@listens.size - 1]
}

pub fn Kit.hunt(self, beetle: Beetle, luck: Luck) -> Hunt {
  claim never panics
  claim result.beetle == beetle and result.listens[0].from == lookout

  // It digs exactly when it's sure enough, and then at its best estimate.
  claim (result.hole is not none) == (result.last_listen().guess.spread <= 100)
  claim if result.hole is some(hole) { hole == result.last_listen().estimate() }
  claim every heard in result.listens { heard.guess.bearing == @map.best_match(heard.sound.lag) }
  claim every heard in result.listens { has_nearest_depth(heard, @map.at(heard.guess.bearing)) }

  // Each sound is what its own ears hear from where it stands, as hungry as it is.
  claim every i, heard in result.listens {
    heard.sound == @ears.hear(beetle, heard.from, @is_hungry, luck[i])
  }

  // The fan is its doubt about that bearing plus the sound's blur, and narrows with each rustle.
  claim every i, heard in result.listens {
    heard.guess.spread
      == (@map.at(heard.guess.bearing).doubt + heard.sound.blur) * [100, 70, 50][i] / 100
  }

  // It moves to listen again only when it's too unsure, and gives up only when the rustling stops.
  claim every i in 1..result.listens.size { follows(result.listens[i - 1], result.listens[i]) }
  claim if result.hole is none { result.listens.size == 3 } else { result.listens.size <= 3 }

  var listens = List<Listen>(), from = lookout
  for rustle in 0..rustles {
    invariant from.is_within(rustle * 100_000)

    sound = @ears.hear(beetle, from, @is_hungry, luck[rustle])
    listen = Listen { from, sound, guess: guess(@map, sound, rustle) }
    listens.push(listen)
    if listen.is_sure() { return Hunt { beetle, listens, hole: listen.estimate() } }
    from = listen.next_spot()
  }

  Hunt { beetle, listens, hole: none }
}

// No other whole number of centimeters would fit the gap in loudness better.
spec fn has_nearest_depth(heard: Listen, memory: Memory) -> Bool {
  2 * (heard.guess.depth * heard.sound.gap - memory.crispness).abs() <= heard.sound.gap
}

spec fn follows(earlier: Listen, later: Listen) -> Bool {
  earlier.guess.spread > 100 and later.from == earlier.next_spot()
}

pub type Outcome = caught | dug_wide | dug_shallow | too_unsure
Outcome is Json

pub fn Hunt.outcome(self) -> Outcome {
  claim (result == :caught) == (@hole is some(dug) and dug.uncovers(@beetle))
  claim (result == :too_unsure) == (@hole is none)
  claim (result == :dug_wide) == (@hole is some(dug) and not dug.is_over(@beetle))

  hole = @hole else return :too_unsure
  if hole.uncovers(@beetle) { return :caught }
  if hole.is_over(@beetle) { :dug_shallow } else { :dug_wide }
}
