// What a lesson has to do to the aim at its own bearing, and why learning by heart is enough.
part of inner_map

// No rustle at the lookout has more noise in its lag than this, as `hears_near_the_truth` proves.
const most_lag_noise = 90

// No ears add more than this to the lag for one degree, as `lag_grows_steadily` proves.
const most_lag_per_degree = 30

// So once the memory next to a beetle is learned by heart, it fits the beetle's true lag at least
// this well. That's 120, or 6° to a rescued kit's ears.
const worst_fit_by_heart = most_lag_noise + most_lag_per_degree

// A noiseless rustle from this bearing is placed within 6° of it, or else no farther off than
// before. This has no exceptions of its own, so each claim that uses it says what it leaves out.
pub spec fn keeps_aim(before: InnerMap, after: InnerMap, hearer: Ears, bearing: Bearing) -> Bool {
  lag = hearer.lag_from(bearing)
  (after.best_match(lag) - bearing).abs() <= max(6, (before.best_match(lag) - bearing).abs())
}

// Whether the kit, turning toward this bearing, passes a memory that's still 35° or more short of
// it, and yet may fit its lag as well as any that's learned by heart. No find there may change that
// memory, so none can be sure to outdo it. It takes a save edited by hand to be so far wrong.
pub spec fn has_decoy(map: InnerMap, hearer: Ears, bearing: Bearing) -> Bool {
  any passed: Direction {
    (0 <= passed <= bearing - 35 or bearing + 35 <= passed <= 0)
      and (map.at(passed).lag - hearer.lag_from(bearing)).abs() <= worst_fit_by_heart
  }
}

// The lags up to `by_heart` degrees to each side are as the find showed them, and no memory beyond
// the lesson has changed.
spec fn is_learned_by_heart(
  before: InnerMap,
  after: InnerMap,
  hearer: Ears,
  bearing: Bearing,
  heard: Int,
  by_heart: Int,
) -> Bool {
  is_local(before, after, bearing) and every direction: Direction {
    if 1 <= (direction - bearing).abs() <= by_heart {
      after.at(direction).lag == heard + hearer.lag_from(direction) - hearer.lag_from(bearing)
    }
  }
}

// With all that a find may change learned by heart, the kit stops within 6° of the beetle, unless
// it stops before it gets to the lesson at all, as it did before.
proof fn whole_lesson_keeps_aim(
  before: InnerMap,
  after: InnerMap,
  hearer: Ears,
  bearing: Bearing,
  heard: Int,
) {
  require is_learned_by_heart(before, after, hearer, bearing, heard, widest_offset)
  require (heard - hearer.lag_from(bearing)).abs() <= most_lag_noise
  require not has_decoy(before, hearer, bearing)

  claim keeps_aim(before, after, hearer, bearing)

  spec lag = hearer.lag_from(bearing)
  spec was = before.best_match(lag)
  spec now = after.best_match(lag)
  spec side = if bearing < 0 { -1 } else { 1 }

  // This is the first direction in the lesson that the kit comes to, as it turns.
  spec entry = if bearing.abs() <= widest_offset { 0 } else { bearing - widest_offset * side }

  // Within the lesson, each degree now adds 20 to 30 to the lag that was heard.
  prove every direction: Direction {
    offset = direction - bearing
    rise = after.at(direction).lag - heard
    (if 1 <= offset <= widest_offset { 20 * offset <= rise <= 30 * offset })
      and (if -widest_offset <= offset <= -1 { 30 * offset <= rise <= 20 * offset })
  } by {
    lag_grows_steadily(hearer, direction, bearing)
  }

  if is_on_the_way(after, lag, entry) {
    // Noise is worth less than 5°, so the map gets to the lag between these two.
    prove after.at(bearing - 5).lag < lag < after.at(bearing + 5).lag
    if (now - bearing).abs() > 6 {
      // Only a decoy could fit as well as the memories where the kit stops.
      prove if is_on_the_way(after, lag, bearing - side) {
        fits_as_well(after, lag, now, bearing - side)
      }

      // Where noise stops the kit sooner, it still gets to this memory, which then fits as well.
      prove fits_as_well(after, lag, now, bearing - 4 * side)
    }
  } else {
    // The kit passes only memories that haven't changed, so it stops where it did before.
    prove is_on_the_way(before, lag, now) and is_on_the_way(after, lag, was)
    prove now == was
  }
}
