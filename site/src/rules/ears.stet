// What a rustle sounds like to two ears, and how that changes as they grow.
import json { Json }
import random { Rng }
import ./ground { Bearing, Beetle, Spot, lookout }

// Ears are measured in millimeters.
pub const rescued_length = 60
pub const adult_length = 150

pub type EarLength = Int where rescued_length <= it <= adult_length
pub type Spurt = Int where 5 <= it <= 9

pub data Ears { west: EarLength, east: EarLength }
Ears is Json

pub const rescued_ears = Ears { west: rescued_length, east: rescued_length }

// This is all that the kit is ever told about a buried beetle.
pub data Sound {
  // How much sooner the east ear hears it than the west, in tenths of a microsecond.
  lag: Int,
  // How much louder it is in the ear that's tilted to the sand, in hundredths of a decibel.
  gap: Gap,
  // How far off it seems, which a fennec knows from birth.
  range: Int,
  // How indistinct it is, in tenths of a degree.
  blur: Int,
}

// These loose limits are enough to show that no lesson's sums overflow.
pub spec fn Sound.could_be_of(self, beetle: Beetle) -> Bool {
  @lag.abs() <= 4_000_000 and @gap * beetle.depth.cm <= 100_000
}

pub type Gap = Int where it >= 1

// The luck of one listen, as percentages of the most that its blur can mislead.
pub data Noise { lag: Percent = 0, gap: Percent = 0 }
pub type Percent = Int where -100 <= it <= 100

const hunger_blur = 15

pub fn Ears.grown(self, west: Spurt, east: Spurt) -> Ears {
  claim result.west > @west or result.west == adult_length
  claim result.east > @east or result.east == adult_length

  Ears { west: min(@west + west, adult_length), east: min(@east + east, adult_length) }
}

// In a day, one ear grows by one of the faster spurts, and the other by one of the slower.
const faster_spurts: [Spurt; 3] = [7, 8, 9]
const slower_spurts: [Spurt; 3] = [5, 6, 7]

// The ear on the side that the kit leans to is never the slower, so growth doesn't undo that lean
// for it.
fn Ears.after_day(self, leans_west: Bool, faster: Spurt, slower: Spurt) -> Ears {
  if leans_west { @grown(faster, slower) } else { @grown(slower, faster) }
}

// The ears after a day's growth that's left to luck.
pub fn Ears.tomorrow(self, leans_west: Bool, edit rng: Rng) -> Ears {
  slower = slower_spurts[rng.below(slower_spurts.size)]
  faster = faster_spurts[rng.below(faster_spurts.size)]
  @after_day(leans_west, faster, slower)
}

// All the ears that a day's growth could give.
pub fn Ears.every_tomorrow(self, leans_west: Bool) -> List<Ears> {
  claim result.size == 9
  claim every grown: Ears { result.has(grown) == is_days_growth(self, grown, leans_west) }

  faster_spurts.flat_map(
    faster => slower_spurts.map(slower => @after_day(leans_west, faster, slower))
  )
}

// In a day the ear on the side that the kit leans to grows 7 to 9 mm, and the other 5 to 7, and
// each stops at 150. The claims check the code above against this, so it has its own numbers.
pub spec fn is_days_growth(before: Ears, after: Ears, leans_west: Bool) -> Bool {
  (west, east) = if leans_west { (7, 5) } else { (5, 7) }
  min(before.west + west, 150) <= after.west <= min(before.west + west + 2, 150)
    and min(before.east + east, 150) <= after.east <= min(before.east + east + 2, 150)
}

// Longer ears stand farther apart, which stretches every lag. Uneven ones shift them all one way.
pub fn Ears.lag_from(self, bearing: Int) -> Int { bearing * @span() / 20 + (@east - @west) * 8 }

// Sand muffles the hiss that sets the ears apart, so a beetle's gap is this divided by its depth.
pub fn Ears.crispness(self) -> Int { @span() * 12 }

fn Ears.span(self) -> Int { 280 + @west + @east }

pub fn Ears.hear(self, beetle: Beetle, from: Spot, is_hungry: Bool, noise: Noise) -> Sound {
  claim result.could_be_of(beetle)

  range = from.distance_to(beetle.spot())
  blur = range / 12 + beetle.depth.cm * 2 + (if is_hungry { hunger_blur } else { 0 })
  gap = @crispness() / beetle.depth.cm
  Sound {
    lag: @lag_from(from.bearing_to(beetle.spot())) + blur * noise.lag / 100,
    gap: max(1, gap + gap * blur * noise.gap / 150_000),
    range,
    blur,
  }
}

// Hunger makes every rustle less distinct, and never brings its lag nearer to the truth.
pub proof fn hunger_dulls_hearing(ears: Ears, beetle: Beetle, from: Spot, noise: Noise) {
  require from.is_within(1_000_000)

  spec hungry = ears.hear(beetle, from, true, noise)
  spec fed = ears.hear(beetle, from, false, noise)
  spec true_lag = ears.lag_from(from.bearing_to(beetle.spot()))
  claim hungry.blur > fed.blur
  claim (hungry.lag - true_lag).abs() >= (fed.lag - true_lag).abs()
}

// However hungry or unlucky the kit is, what it hears from its lookout is near the truth.
pub proof fn hears_near_the_truth(ears: Ears, beetle: Beetle, is_hungry: Bool, noise: Noise) {
  require beetle.is_measured_truly()

  spec heard = ears.hear(beetle, lookout, is_hungry, noise)
  claim (heard.lag - ears.lag_from(beetle.bearing)).abs() <= 90
  claim (heard.gap * beetle.depth.cm - ears.crispness()).abs() <= ears.crispness() * 7 / 100

  prove 0 <= heard.blur <= 88
  spec gap = ears.crispness() / beetle.depth.cm
  prove (gap * heard.blur * noise.gap).abs() <= gap * 8800
}

// A day's growth shifts any lag in the pit by less than 6°'s worth, and any depth by less than 5%.
pub proof fn growth_is_slight(before: Ears, after: Ears, bearing: Bearing) {
  require 0 <= after.west - before.west <= 9 and 0 <= after.east - before.east <= 9

  claim (after.lag_from(bearing) - before.lag_from(bearing)).abs()
    < before.lag_from(6) - before.lag_from(0)
  claim before.crispness() <= after.crispness() < before.crispness() * 105 / 100
}

// Whatever the ears, each degree to the east adds 20 to 30 to the lag.
pub proof fn lag_grows_steadily(ears: Ears, one: Int, other: Int) {
  require one.abs() <= 90 and other.abs() <= 90

  spec rise = ears.lag_from(max(one, other)) - ears.lag_from(min(one, other))
  claim 20 * (one - other).abs() <= rise <= 30 * (one - other).abs()
}
