// Simulated keepers, who play with only what the page shows them.
import ./game { Game, Move }
import ./ground { Beetle, Depth }
import ./survey { Survey }

pub type Keeper = careful | timid | shallow_only | one_sided | reckless | doting

pub fn Keeper.choose(self, played: Game) -> Move {
  if played.stage() == :dusk {
    is_due = Survey(played).readiness() >= 80 or played.night_number() % 7 == 0
    return :begin(if is_due { :trial } else { :practice })
  }

  if played.tonight.beetles_left() == 0 { return :sleep }
  if played.belly == 0 { return :hand_feed }
  if played.stage() == :trial { return :hunt_wild }

  sweep = played.tonight.turns.size * 24 - 60
  match self {
    :careful => :bury(at_weakest(Survey(played), Depth.all, -60))
    :shallow_only => :bury(at_weakest(Survey(played), [:shallow], -60))
    :one_sided => :bury(at_weakest(Survey(played), Depth.all, 10))
    :timid => :bury(Beetle { bearing: sweep, distance: 80, depth: :shallow })
    :reckless => :bury(Beetle { bearing: sweep, distance: 300, depth: :deep })
    :doting => if played.allows(:hand_feed) { :hand_feed } else { :sleep }
  }
}

// A beetle just inside the kit's reach where that's shortest, and as deep as it can manage there.
fn at_weakest(seen: Survey, depths: [Depth], westmost: Int) -> Beetle {
  rays = seen.rays.filter(ray => westmost <= ray.bearing <= 60)
  weakest =
    rays.min_by(ray => (depths.sum(depth => ray.reach(depth)), -ray.error())) else panic("no rays")
  deepest = depths.last_where(depth => weakest.reach(depth) >= 90) else :shallow
  distance = (weakest.reach(deepest) * 9 / 10).clamp(80, 300)
  Beetle { bearing: weakest.bearing, distance, depth: deepest }
}

// Night 1 has no dusk, so for that this gives the kit as it was rescued.
pub fn Keeper.game_at_dusk(self, kit_number: Int, night: Int) -> Game {
  var played = Game(kit_number)
  while played.night_number() < night {
    if played.stage() == :released { panic("the kit went home before night {night}") }
    _ = played.play(@choose(played))
  }

  played
}

pub fn Keeper.released_kit(self, kit_number: Int) -> Game {
  var played = Game(kit_number)
  while played.stage() != :released { _ = played.play(@choose(played)) }
  played
}

// The night on which this keeper's kit goes home, if it does within `nights`.
pub fn Keeper.release_night(self, kit_number: Int, nights: Int) -> Int? {
  var played = Game(kit_number)
  while played.night_number() <= nights {
    if played.stage() == :released { return played.night_number() }
    _ = played.play(@choose(played))
  }

  none
}

// A kit that's still here after ten nights counts as eleven.
fn Keeper.nights_for_24_kits(self) -> Int {
  List.filled_by(24, index => @release_night(index + 1, 10) else 11).sum()
}

test "lessons at the edge of the kit's reach send it home within a week" {
  expect Keeper.careful.release_night(each(1..=8), 7) is some(3..=7)
}

// No change to the rules should make the game harder for this keeper.
expect Keeper.careful.nights_for_24_kits() <= 141

// A half-taught kit can have a lucky trial, so this compares totals.
test "every lazier way of keeping costs at least two more nights a kit" {
  set_time_limit(120s)
  keeper = each(Keeper.timid, :shallow_only, :one_sided, :reckless, :doting)
  expect keeper.nights_for_24_kits() >= Keeper.careful.nights_for_24_kits() + 2 * 24
}

test "however long a kit is neglected, there's somewhere to start teaching it" {
  var played = Game(each(1..=8))
  for _ in 0..20 {
    expect Survey(played).rays.any(ray => ray.reach(:shallow) >= 100)
    _ = played.play(:sleep)
    _ = played.play(:begin(:practice))
  }
}
