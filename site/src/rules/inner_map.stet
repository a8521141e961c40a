// The kit's inner map: what it expects each direction to sound like.
import json { Json }
import random { Rng }
import ./ears { Ears, Noise, Sound, hears_near_the_truth, lag_grows_steadily, rescued_ears }
import ./ground { Bearing, Beetle, Depth, Distance }

// These say how the map places a sound, how a find corrects it, and what's proved about a lesson.
part inner_map/guess, inner_map/lesson, inner_map/lesson_claims, inner_map/aim_claims

// The map is wider than the pit, since a kit can be wrong, and can walk past a beetle.
pub const edge = 90

pub type Direction = Int where -edge <= it <= edge

pub data Memory {
  // These are what the kit takes `Ears.lag_from` and `Ears.crispness` to be.
  lag: Int,
  crispness: Int,
  // How far out it thinks it might be, in tenths of a degree.
  doubt: Int,
}

Memory is Json

// Play stays far inside these limits. They refuse a damaged save, whose numbers would overflow.
fn Memory.is_possible(self) -> Bool {
  -10_000_000 <= @lag <= 10_000_000 and 0 <= @crispness <= 100_000 and 0 <= @doubt <= 1800
}

pub type InnerMap { memories: Memories }
  claim every memory in @memories { memory.is_possible() }

pub InnerMap is Json

type Memories = List<Memory> where it.size == 2 * edge + 1

const untaught_doubt = 140

pub type PossibleMemory = Memory where it.is_possible()

pub fn InnerMap.of(memory_for: fn(Int) -> PossibleMemory) -> InnerMap {
  InnerMap { memories: List.filled_by(2 * edge + 1, index => memory_for(index - edge)) }
}

// An orphan's map is twisted to one side, more in some places than in others. It also takes every
// beetle for shallower than it is.
pub fn InnerMap.untaught(leans_west: Bool, edit rng: Rng) -> InnerMap {
  side = if leans_west { 1.0 } else { -1.0 }
  (aim_phase, depth_phase) = (rng.float() * 360.0, rng.float() * 360.0)
  InnerMap.of(direction => {
    twist = side * (17.0 + 7.0 * (F64(direction) * 2.8 + aim_phase).to_radians().sin())
    share = 0.7 + 0.07 * (F64(direction) * 2.6 + depth_phase).to_radians().sin()
    Memory {
      lag: rescued_ears.lag_from(direction + twist.round().to_int_clamped(-edge, edge)),
      crispness: (F64(rescued_ears.crispness()) * share).to_int_clamped(),
      doubt: untaught_doubt,
    }
  })
}

pub fn InnerMap.at(self, direction: Direction) -> Memory { @memories[direction + edge] }
