// How a find corrects the map.
part of inner_map

// A find changes only the directions that are less than this many degrees from it.
pub const lesson_width = 35
const widest_offset = lesson_width - 1

// A find may leave the aim at its own bearing worse, but only if it's then within this many
// degrees.
const aim_slack = 6

// Corrects the map around a beetle that was found, given how it sounded from the lookout.
pub fn InnerMap.learn(edit self, hearer: Ears, beetle: Beetle, sound: Sound) {
  proved require sound.could_be_of(beetle)

  claim is_local(old self, self, beetle.bearing)
  claim is_lesson(old self, self, beetle, sound)
  claim is_truer(old self, self, hearer, beetle, sound)

  spec is_near_the_truth = (sound.lag - hearer.lag_from(beetle.bearing)).abs() <= most_lag_noise
  claim if is_near_the_truth and not has_decoy(old self, hearer, beetle.bearing) {
    keeps_aim(old self, self, hearer, beetle.bearing)
  }

  allowed = max(aim_slack, @degrees_off(hearer, beetle.bearing))
  self = @corrected(hearer, beetle, sound)

  // Truer memories don't always give a truer aim, since a lesson can change which of several poor
  // fits is the best. Then the kit also learns the lags beside the beetle by heart, a degree to
  // each side at a time, until its aim is good enough.
  var offset = 0
  while @degrees_off(hearer, beetle.bearing) > allowed and offset < widest_offset {
    invariant is_learned_by_heart(old self, self, hearer, beetle.bearing, sound.lag, offset)

    offset += 1
    @learn_by_heart(hearer, beetle, sound, beetle.bearing - offset)
    @learn_by_heart(hearer, beetle, sound, beetle.bearing + offset)
  }

  proof if offset == widest_offset
      and is_near_the_truth
      and not has_decoy(old self, hearer, beetle.bearing) {
    whole_lesson_keeps_aim(old self, self, hearer, beetle.bearing, sound.lag)
  }
}

// How far from this bearing the kit places a rustle from it, with no noise.
fn InnerMap.degrees_off(self, hearer: Ears, bearing: Bearing) -> Int {
  (@best_match(hearer.lag_from(bearing)) - bearing).abs()
}

// What a find shows that a direction sounds like. The kit can feel how far apart its ears now
// stand, and so how fast the lag changes to each side. The map can't tell it that, since the map
// may date from smaller ears.
fn shown_by(hearer: Ears, beetle: Beetle, sound: Sound, direction: Direction) -> Memory {
  Memory {
    lag: sound.lag + hearer.lag_from(direction) - hearer.lag_from(beetle.bearing),
    crispness: sound.gap * beetle.depth.cm,
    doubt: 0,
  }
}

// Takes one direction's lag in full, if the map goes that far.
fn InnerMap.learn_by_heart(edit self, hearer: Ears, beetle: Beetle, sound: Sound, direction: Int) {
  proved require sound.could_be_of(beetle)

  if direction.abs() > edge { return }
  @memories[direction + edge].lag = shown_by(hearer, beetle, sound, direction).lag
}

// The map with each memory near the beetle moved part of the way to what the find shows.
fn InnerMap.corrected(self, hearer: Ears, beetle: Beetle, sound: Sound) -> InnerMap {
  proved require sound.could_be_of(beetle)

  claim is_local(self, result, beetle.bearing)
  claim is_lesson(self, result, beetle, sound) and is_truer(self, result, hearer, beetle, sound)

  InnerMap {
    memories: List.filled_by(2 * edge + 1, index => {
      direction = index - edge
      shown = shown_by(hearer, beetle, sound, direction)
      @memories[index].corrected(shown, beetle, direction - beetle.bearing)
    }),
  }
}

fn Memory.corrected(self, shown: Memory, beetle: Beetle, offset: Int) -> Memory {
  claim if @is_possible() and shown.is_possible() { result.is_possible() }
  claim min(@lag, shown.lag) <= result.lag <= max(@lag, shown.lag)
  claim if offset.abs() <= 30 and @lag != shown.lag { result.lag != @lag }

  if offset.abs() >= lesson_width { return self }
  nearness = 100 - 100 * offset * offset / (lesson_width * lesson_width)
  aim = aim_lesson(beetle.distance) * nearness / 100
  Memory {
    lag: moved(@lag, shown.lag, aim),
    crispness: moved(@crispness, shown.crispness, depth_lesson(beetle.depth) * nearness / 100),
    doubt: moved(@doubt, shown.doubt, aim / 2),
  }
}

fn moved(from: Int, toward: Int, percent: Int) -> Int {
  require 0 <= percent <= 100

  claim min(from, toward) <= result <= max(from, toward)

  toward + (from - toward) * (100 - percent) / 100
}

// These give the percentage of its error that a find takes away. A beetle underfoot says little
// about direction, and one at the surface says little about depth.
pub fn aim_lesson(distance: Distance) -> Int { 12 + (distance - ground.nearest) * 68 / 220 }

pub table depth_lesson(depth: Depth) -> Int {
  :shallow  => 8
  :middling => 50
  :deep     => 85
}
