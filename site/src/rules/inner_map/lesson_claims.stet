// What a lesson has to do to each memory.
part of inner_map

// A find changes nothing 35° or more away.
pub spec fn is_local(before: InnerMap, after: InnerMap, bearing: Bearing) -> Bool {
  every direction: Direction {
    (direction - bearing).abs() < 35 or after.at(direction) == before.at(direction)
  }
}

// At the beetle's bearing, the lag and the sense of depth move toward what was heard, and the doubt
// falls, each by its share. Nowhere does the doubt grow, or the sense of depth move the wrong way.
pub spec fn is_lesson(before: InnerMap, after: InnerMap, beetle: Beetle, sound: Sound) -> Bool {
  (was, now) = (before.at(beetle.bearing), after.at(beetle.bearing))
  crispness = sound.gap * beetle.depth.cm

  is_cut_by(aim_lesson(beetle.distance), was.lag - sound.lag, now.lag - sound.lag)
    and is_cut_by(depth_lesson(beetle.depth), was.crispness - crispness, now.crispness - crispness)
    and is_cut_by(aim_lesson(beetle.distance) / 2, was.doubt, now.doubt)
    and every direction: Direction {
      is_no_worse(before.at(direction), after.at(direction), crispness)
    }
}

spec fn is_cut_by(percent: Int, error_before: Int, error_after: Int) -> Bool {
  0 < percent <= 100 and error_after == error_before * (100 - percent) / 100
}

spec fn is_no_worse(was: Memory, now: Memory, crispness: Int) -> Bool {
  now.doubt <= was.doubt
    and min(was.crispness, crispness) <= now.crispness <= max(was.crispness, crispness)
}

// Each direction's lag ends as near to the truth as the sound was, or else no farther than before.
// Within 30° of the beetle, it ends nearer than before.
pub spec fn is_truer(
  before: InnerMap,
  after: InnerMap,
  hearer: Ears,
  beetle: Beetle,
  sound: Sound,
) -> Bool {
  noise = (sound.lag - hearer.lag_from(beetle.bearing)).abs()
  every direction: Direction {
    truth = hearer.lag_from(direction)
    gain = if (direction - beetle.bearing).abs() <= 30 { 1 } else { 0 }
    (after.at(direction).lag - truth).abs()
      <= max((before.at(direction).lag - truth).abs() - gain, noise)
  }
}

// No lesson leaves the kit more wrong than it was, beyond the little that noise can mislead it.
// This compares the maps with the truth, and not with what was heard. A lag of 90 is at most 4.5°.
pub proof fn lesson_never_misleads(
  before: InnerMap,
  after: InnerMap,
  beetle: Beetle,
  hearer: Ears,
  is_hungry: Bool,
  noise: Noise,
) {
  require beetle.is_measured_truly()

  spec heard = hearer.hear(beetle, ground.lookout, is_hungry, noise)

  require is_lesson(before, after, beetle, heard) and is_truer(before, after, hearer, beetle, heard)

  spec crispness = hearer.crispness()
  claim every direction: Direction {
    is_no_farther(hearer.lag_from(direction), before.at(direction).lag, after.at(direction).lag, 90)
  }

  claim every direction: Direction {
    is_no_farther(
      crispness,
      before.at(direction).crispness,
      after.at(direction).crispness,
      crispness * 7 / 100,
    )
  }

  hears_near_the_truth(hearer, beetle, is_hungry, noise)
}

spec fn is_no_farther(truth: Int, before: Int, after: Int, slack: Int) -> Bool {
  (after - truth).abs() <= max((before - truth).abs(), slack)
}
