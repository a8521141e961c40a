// Where the map places a sound.
part of inner_map

// The direction whose remembered lag is most like this one. The kit turns from straight ahead until
// its memories reach the lag, and no farther. Growth stretches every lag, so a second match farther
// out would be left over from smaller ears.
pub fn InnerMap.best_match(self, lag: Int) -> Direction {
  claim is_on_the_way(self, lag, result)
  claim every other: Direction {
    if is_on_the_way(self, lag, other) { fits_as_well(self, lag, result, other) }
  }

  step = if lag < @at(0).lag { -1 } else { 1 }
  var best: Direction = 0, facing: Direction = 0
  while facing.abs() < edge and (lag - @at(facing).lag) * step > 0 {
    invariant 0 <= best * step <= facing * step and is_on_the_way(self, lag, facing)
    invariant every other: Direction {
      if 0 <= other * step <= facing * step { fits_as_well(self, lag, best, other) }
    }

    facing += step
    if (@at(facing).lag - lag).abs() < (@at(best).lag - lag).abs() { best = facing }
  }

  best
}

// Whether every memory from straight ahead up to this direction falls short of the lag.
spec fn is_on_the_way(map: InnerMap, lag: Int, direction: Direction) -> Bool {
  every passed: Direction {
    (if 0 <= passed < direction { map.at(passed).lag < lag })
      and (if direction < passed <= 0 { map.at(passed).lag > lag })
  }
}

// A tie goes to the lesser turn.
spec fn fits_as_well(map: InnerMap, lag: Int, chosen: Direction, other: Direction) -> Bool {
  (misfit, other_misfit) = ((map.at(chosen).lag - lag).abs(), (map.at(other).lag - lag).abs())
  misfit < other_misfit or (misfit == other_misfit and chosen.abs() <= other.abs())
}

// However a map has been bent, a sound from farther east is never placed farther west.
pub proof fn keeps_sounds_in_order(map: InnerMap, western_lag: Int, eastern_lag: Int) {
  require western_lag <= eastern_lag

  claim map.best_match(western_lag) <= map.best_match(eastern_lag)
}
