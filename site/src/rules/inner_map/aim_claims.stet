// What a lesson has to do to the aim at its own bearing, and why learning by heart is enough.
part of inner_map

// A noiseless rustle from this bearing is placed within 6° of it, or else no farther off than
// before.
pub spec fn keeps_aim(before: InnerMap, after: InnerMap, hearer: Ears, bearing: Bearing) -> Bool {
  lag = hearer.lag_from(bearing)
  (after.best_match(lag) - bearing).abs() <= max(6, (before.best_match(lag) - bearing).abs())
}

// Whether the kit, turning toward this bearing, passes a memory that sounds within 6° of it while
// it's still 35° or more short. No find there may change that memory, so none can be sure to outdo
// it. It takes a save that was edited by hand to be so far wrong.
pub spec fn has_decoy(map: InnerMap, hearer: Ears, bearing: Bearing) -> Bool {
  any passed: Direction {
    (0 <= passed <= bearing - 35 or bearing + 35 <= passed <= 0)
      and (map.at(passed).lag - hearer.lag_from(bearing)).abs() <= 120
  }
}

spec fn is_learned_by_heart(
  before: InnerMap,
  after: InnerMap,
  hearer: Ears,
  bearing: Bearing,
  heard: Int,
  by_heart: Int,
) -> Bool {
  every direction: Direction {
    offset = (direction - bearing).abs()
    if offset >= 35 {
      after.at(direction) == before.at(direction)
    } else if 1 <= offset <= by_heart {
      after.at(direction).lag == heard + hearer.lag_from(direction) - hearer.lag_from(bearing)
    }
  }
}

// With all that a find may change learned by heart, the kit stops within 6° of the beetle, unless
// it stops before it gets to the lesson at all, as it did before.
proof fn whole_lesson_keeps_aim(
  before: InnerMap,
  after: InnerMap,
  hearer: Ears,
  bearing: Bearing,
  heard: Int,
) {
  require is_learned_by_heart(before, after, hearer, bearing, heard, 34)
  require (heard - hearer.lag_from(bearing)).abs() <= 90 and not has_decoy(before, hearer, bearing)

  claim keeps_aim(before, after, hearer, bearing)

  spec lag = hearer.lag_from(bearing)
  spec was = before.best_match(lag)
  spec now = after.best_match(lag)
  spec side = if bearing < 0 { -1 } else { 1 }
  spec entry = if bearing.abs() < 35 { 0 } else { bearing - 34 * side }
  prove every direction: Direction {
    offset = direction - bearing
    rise = after.at(direction).lag - heard
    (if 1 <= offset < 35 { 20 * offset <= rise <= 30 * offset })
      and (if -35 < offset <= -1 { 30 * offset <= rise <= 20 * offset })
  } by {
    lag_grows_steadily(hearer, direction, bearing)
  }

  if is_on_the_way(after, lag, entry) {
    // Noise is worth less than 5°, so the map gets to the lag between these two.
    prove after.at(bearing - 5).lag < lag < after.at(bearing + 5).lag
    if (now - bearing).abs() > 6 {
      // Only a decoy could fit as well as the memories where the kit stops.
      prove if is_on_the_way(after, lag, bearing - side) {
        fits_as_well(after, lag, now, bearing - side)
      }

      prove fits_as_well(after, lag, now, bearing - 4 * side)
    }
  } else {
    // The kit passes only memories that haven't changed.
    prove is_on_the_way(before, lag, now) and is_on_the_way(after, lag, was)
    prove now == was
  }
}
