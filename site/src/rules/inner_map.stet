// The kit's inner map: what it expects each direction to sound like, and how a find corrects that.
import json { Json }
import random { Rng }
import ./ears { Ears, Noise, Sound, hears_near_the_truth, lag_grows_steadily, rescued_ears }
import ./ground { Bearing, Beetle, Depth, Distance }

// The map is wider than the pit, since a kit can be wrong, and can walk past a beetle.
pub const edge = 90

// A find changes only the directions that are less than this many degrees from it.
pub const lesson_width = 35

// A find may leave the aim at its own bearing worse, but only if it's then within this many
// degrees.
const aim_slack = 6

pub type Direction = Int where -edge <= it <= edge

pub data Memory {
  // These are what the kit takes `Ears.lag_from` and `Ears.crispness` to be.
  lag: Int,
  crispness: Int,
  // How far out it thinks it might be, in tenths of a degree.
  doubt: Int,
}

Memory is Json

// Play stays far inside these limits. They refuse a damaged save, whose numbers would overflow.
fn Memory.is_possible(self) -> Bool {
  -10_000_000 <= @lag <= 10_000_000 and 0 <= @crispness <= 100_000 and 0 <= @doubt <= 1800
}

pub type InnerMap { memories: Memories }
  claim every memory in @memories { memory.is_possible() }

pub InnerMap is Json

type Memories = List<Memory> where it.size == 2 * edge + 1

const untaught_doubt = 140

pub type PossibleMemory = Memory where it.is_possible()

pub fn InnerMap.of(memory_for: fn(Int) -> PossibleMemory) -> InnerMap {
  InnerMap { memories: List.filled_by(2 * edge + 1, index => memory_for(index - edge)) }
}

// An orphan's map is twisted to one side, more in some places than in others. It also takes every
// beetle for shallower than it is.
pub fn InnerMap.untaught(leans_west: Bool, edit rng: Rng) -> InnerMap {
  side = if leans_west { 1.0 } else { -1.0 }
  (aim_phase, depth_phase) = (rng.float() * 360.0, rng.float() * 360.0)
  InnerMap.of(direction => {
    twist = side * (17.0 + 7.0 * (F64(direction) * 2.8 + aim_phase).to_radians().sin())
    share = 0.7 + 0.07 * (F64(direction) * 2.6 + depth_phase).to_radians().sin()
    Memory {
      lag: rescued_ears.lag_from(direction + twist.round().to_int_clamped(-edge, edge)),
      crispness: (F64(rescued_ears.crispness()) * share).to_int_clamped(),
      doubt: untaught_doubt,
    }
  })
}

pub fn InnerMap.at(self, direction: Direction) -> Memory { @memories[direction + edge] }

// The direction whose remembered lag is most like this one. The kit turns from straight ahead until
// its memories reach the lag, and no farther. Growth stretches every lag, so a second match farther
// out would be left over from smaller ears.
pub fn InnerMap.best_match(self, lag: Int) -> Direction {
  claim is_on_the_way(self, lag, result)
  claim every other: Direction {
    if is_on_the_way(self, lag, other) { fits_as_well(self, lag, result, other) }
  }

  step = if lag < @at(0).lag { -1 } else { 1 }
  var best: Direction = 0, facing: Direction = 0
  while facing.abs() < edge and (lag - @at(facing).lag) * step > 0 {
    invariant 0 <= best * step <= facing * step and is_on_the_way(self, lag, facing)
    invariant every other: Direction {
      if 0 <= other * step <= facing * step { fits_as_well(self, lag, best, other) }
    }

    facing += step
    if (@at(facing).lag - lag).abs() < (@at(best).lag - lag).abs() { best = facing }
  }

  best
}

// Whether every memory from straight ahead up to this direction falls short of the lag.
spec fn is_on_the_way(map: InnerMap, lag: Int, direction: Direction) -> Bool {
  every passed: Direction {
    (if 0 <= passed < direction { map.at(passed).lag < lag })
      and (if direction < passed <= 0 { map.at(passed).lag > lag })
  }
}

// A tie goes to the lesser turn.
spec fn fits_as_well(map: InnerMap, lag: Int, chosen: Direction, other: Direction) -> Bool {
  (misfit, other_misfit) = ((map.at(chosen).lag - lag).abs(), (map.at(other).lag - lag).abs())
  misfit < other_misfit or (misfit == other_misfit and chosen.abs() <= other.abs())
}

// However a map has been bent, a sound from farther east is never placed farther west.
pub proof fn keeps_sounds_in_order(map: InnerMap, western_lag: Int, eastern_lag: Int) {
  require western_lag <= eastern_lag

  claim map.best_match(western_lag) <= map.best_match(eastern_lag)
}

// These give the percentage of its error that a find takes away. A beetle underfoot says little
// about direction, and one at the surface says little about depth.
pub fn aim_lesson(distance: Distance) -> Int { 12 + (distance - ground.nearest) * 68 / 220 }

pub table depth_lesson(depth: Depth) -> Int {
  :shallow  => 8
  :middling => 50
  :deep     => 85
}

// What a find teaches about each of bearing, depth and doubt.
pub spec fn is_lesson(before: InnerMap, after: InnerMap, beetle: Beetle, sound: Sound) -> Bool {
  (was, now) = (before.at(beetle.bearing), after.at(beetle.bearing))
  crispness = sound.gap * beetle.depth.cm

  is_cut_by(aim_lesson(beetle.distance), was.lag - sound.lag, now.lag - sound.lag)
    and is_cut_by(depth_lesson(beetle.depth), was.crispness - crispness, now.crispness - crispness)
    and is_cut_by(aim_lesson(beetle.distance) / 2, was.doubt, now.doubt)
    and every direction: Direction {
      is_no_worse(before.at(direction), after.at(direction), crispness)
    }
}

spec fn is_cut_by(percent: Int, error_before: Int, error_after: Int) -> Bool {
  percent > 0 and error_after == error_before * (100 - percent) / 100
}

spec fn is_no_worse(was: Memory, now: Memory, crispness: Int) -> Bool {
  now.doubt <= was.doubt
    and min(was.crispness, crispness) <= now.crispness <= max(was.crispness, crispness)
}

// Each direction's lag ends as near to the truth as the sound was, or else no farther than before.
// Within 30° of the beetle, it ends nearer than before.
pub spec fn is_truer(
  before: InnerMap,
  after: InnerMap,
  hearer: Ears,
  beetle: Beetle,
  sound: Sound,
) -> Bool {
  noise = (sound.lag - hearer.lag_from(beetle.bearing)).abs()
  every direction: Direction {
    truth = hearer.lag_from(direction)
    gain = if (direction - beetle.bearing).abs() <= 30 { 1 } else { 0 }
    (after.at(direction).lag - truth).abs()
      <= max((before.at(direction).lag - truth).abs() - gain, noise)
  }
}

// No lesson leaves the kit more wrong than it was, beyond the little that noise can mislead it.
// This compares the maps with the truth, and not with what was heard. A lag of 90 is at most 4.5°.
pub proof fn lesson_never_misleads(
  before: InnerMap,
  after: InnerMap,
  beetle: Beetle,
  hearer: Ears,
  is_hungry: Bool,
  noise: Noise,
) {
  require beetle.is_measured_truly()

  spec heard = hearer.hear(beetle, ground.lookout, is_hungry, noise)

  require is_lesson(before, after, beetle, heard) and is_truer(before, after, hearer, beetle, heard)

  spec crispness = hearer.crispness()
  claim every direction: Direction {
    is_no_farther(hearer.lag_from(direction), before.at(direction).lag, after.at(direction).lag, 90)
  }

  claim every direction: Direction {
    is_no_farther(
      crispness,
      before.at(direction).crispness,
      after.at(direction).crispness,
      crispness * 7 / 100,
    )
  }

  hears_near_the_truth(hearer, beetle, is_hungry, noise)
}

spec fn is_no_farther(truth: Int, before: Int, after: Int, slack: Int) -> Bool {
  (after - truth).abs() <= max((before - truth).abs(), slack)
}

// A noiseless rustle from this bearing is placed within 6° of it, or else no farther off than
// before.
pub spec fn keeps_aim(before: InnerMap, after: InnerMap, hearer: Ears, bearing: Bearing) -> Bool {
  lag = hearer.lag_from(bearing)
  (after.best_match(lag) - bearing).abs() <= max(6, (before.best_match(lag) - bearing).abs())
}

// Whether the kit, turning toward this bearing, passes a memory that sounds within 6° of it while
// it's still 35° or more short. No find there may change that memory, so none can be sure to outdo
// it. It takes a save that was edited by hand to be so far wrong.
pub spec fn has_decoy(map: InnerMap, hearer: Ears, bearing: Bearing) -> Bool {
  any passed: Direction {
    (0 <= passed <= bearing - 35 or bearing + 35 <= passed <= 0)
      and (map.at(passed).lag - hearer.lag_from(bearing)).abs() <= 120
  }
}

// Corrects the map around a beetle that was found, given how it sounded from the lookout.
pub fn InnerMap.learn(edit self, hearer: Ears, beetle: Beetle, sound: Sound) {
  proved require sound.could_be_of(beetle)

  claim every direction: Direction {
    if (direction - beetle.bearing).abs() >= lesson_width { @at(direction) == old @at(direction) }
  }

  // In the beetle's own direction, the lesson brings the map nearer to what was heard.
  spec error_before = ((old @at(beetle.bearing)).lag - sound.lag).abs()
  claim (@at(beetle.bearing).lag - sound.lag).abs() <= max(0, error_before - 1)
  claim is_lesson(old self, self, beetle, sound)
  claim is_truer(old self, self, hearer, beetle, sound)

  // No rustle at the lookout has more noise than this.
  spec is_near_the_truth = (sound.lag - hearer.lag_from(beetle.bearing)).abs() <= 90
  claim if is_near_the_truth and not has_decoy(old self, hearer, beetle.bearing) {
    keeps_aim(old self, self, hearer, beetle.bearing)
  }

  // Truer memories don't always give a truer aim, since a lesson can change which of several poor
  // fits is the best. Then the kit learns the directions beside the beetle by heart, as few as will
  // do.
  allowed = max(aim_slack, @degrees_off(hearer, beetle.bearing))
  var by_heart = 0, taught = @after_lesson(hearer, beetle, sound, 0)
  while taught.degrees_off(hearer, beetle.bearing) > allowed and by_heart < lesson_width - 1 {
    invariant taught == @after_lesson(hearer, beetle, sound, by_heart)

    by_heart += 1
    taught = @after_lesson(hearer, beetle, sound, by_heart)
  }

  proof if by_heart == 34 and is_near_the_truth and not has_decoy(self, hearer, beetle.bearing) {
    whole_lesson_keeps_aim(self, taught, hearer, beetle.bearing, sound.lag)
  }

  self = taught
}

// How far from this bearing the kit places a rustle from it, with no noise.
fn InnerMap.degrees_off(self, hearer: Ears, bearing: Bearing) -> Int {
  (@best_match(hearer.lag_from(bearing)) - bearing).abs()
}

// The lags up to `by_heart` degrees to each side of the beetle are learned in full.
fn InnerMap.after_lesson(
  self,
  hearer: Ears,
  beetle: Beetle,
  sound: Sound,
  by_heart: Int,
) -> InnerMap {
  proved require sound.could_be_of(beetle)

  claim is_lesson(self, result, beetle, sound) and is_truer(self, result, hearer, beetle, sound)
  claim is_learned_by_heart(self, result, hearer, beetle.bearing, sound.lag, by_heart)

  InnerMap {
    memories: List.filled_by(2 * edge + 1, index => {
      direction = index - edge

      // The kit can feel how far apart its ears now stand, and so how fast the lag changes to each
      // side. The map can't tell it that, since the map may date from smaller ears.
      shown = Memory {
        lag: sound.lag + hearer.lag_from(direction) - hearer.lag_from(beetle.bearing),
        crispness: sound.gap * beetle.depth.cm,
        doubt: 0,
      }

      @memories[index].corrected(shown, beetle, direction - beetle.bearing, by_heart)
    }),
  }
}

spec fn is_learned_by_heart(
  before: InnerMap,
  after: InnerMap,
  hearer: Ears,
  bearing: Bearing,
  heard: Int,
  by_heart: Int,
) -> Bool {
  every direction: Direction {
    offset = (direction - bearing).abs()
    if offset >= 35 {
      after.at(direction) == before.at(direction)
    } else if 1 <= offset <= by_heart {
      after.at(direction).lag == heard + hearer.lag_from(direction) - hearer.lag_from(bearing)
    }
  }
}

// With all that a find may change learned by heart, the kit stops within 6° of the beetle, unless
// it stops before it gets to the lesson at all, as it did before.
proof fn whole_lesson_keeps_aim(
  before: InnerMap,
  after: InnerMap,
  hearer: Ears,
  bearing: Bearing,
  heard: Int,
) {
  require is_learned_by_heart(before, after, hearer, bearing, heard, 34)
  require (heard - hearer.lag_from(bearing)).abs() <= 90 and not has_decoy(before, hearer, bearing)

  claim keeps_aim(before, after, hearer, bearing)

  spec lag = hearer.lag_from(bearing)
  spec was = before.best_match(lag)
  spec now = after.best_match(lag)
  spec side = if bearing < 0 { -1 } else { 1 }
  spec entry = if bearing.abs() < 35 { 0 } else { bearing - 34 * side }
  prove every direction: Direction {
    offset = direction - bearing
    rise = after.at(direction).lag - heard
    (if 1 <= offset < 35 { 20 * offset <= rise <= 30 * offset })
      and (if -35 < offset <= -1 { 30 * offset <= rise <= 20 * offset })
  } by {
    lag_grows_steadily(hearer, direction, bearing)
  }

  if is_on_the_way(after, lag, entry) {
    // Noise is worth less than 5°, so the map gets to the lag between these two.
    prove after.at(bearing - 5).lag < lag < after.at(bearing + 5).lag
    if (now - bearing).abs() > 6 {
      // Only a decoy could fit as well as the memories where the kit stops.
      prove if is_on_the_way(after, lag, bearing - side) {
        fits_as_well(after, lag, now, bearing - side)
      }

      prove fits_as_well(after, lag, now, bearing - 4 * side)
    }
  } else {
    // The kit passes only memories that haven't changed.
    prove is_on_the_way(before, lag, now) and is_on_the_way(after, lag, was)
    prove now == was
  }
}

fn Memory.corrected(self, shown: Memory, beetle: Beetle, offset: Int, by_heart: Int) -> Memory {
  claim if @is_possible() and shown.is_possible() { result.is_possible() }
  claim min(@lag, shown.lag) <= result.lag <= max(@lag, shown.lag)
  claim if offset.abs() <= 30 and @lag != shown.lag { result.lag != @lag }

  if offset.abs() >= lesson_width { return self }
  nearness = 100 - 100 * offset * offset / (lesson_width * lesson_width)
  aim = aim_lesson(beetle.distance) * nearness / 100
  Memory {
    lag: if 1 <= offset.abs() <= by_heart { shown.lag } else { moved(@lag, shown.lag, aim) },
    crispness: moved(@crispness, shown.crispness, depth_lesson(beetle.depth) * nearness / 100),
    doubt: moved(@doubt, shown.doubt, aim / 2),
  }
}

fn moved(from: Int, toward: Int, percent: Int) -> Int {
  require 0 <= percent <= 100

  claim min(from, toward) <= result <= max(from, toward)

  toward + (from - toward) * (100 - percent) / 100
}
