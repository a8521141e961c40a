import random
import ./ears { Ears }
import ./game { Game, altered, trial_to_come }
import ./games { after_moves }
import ./ground { Depth }
import ./hunt { no_noise }
import ./keepers { Keeper }

fn ahead(distance: Int, depth: Depth = :shallow) -> Beetle {
  Beetle { bearing: 0, distance, depth }
}

// The true share of all luck that finds a beetle, from this rustle on. A rustle's lag matters only
// for the bearing that it gives, and its gap only if the kit then digs, so every luck is counted.
fn true_share(kit: Kit, beetle: Beetle, luck_so_far: Luck = no_noise, rustle: Int = 0) -> F64 {
  var luck = copy luck_so_far, share_by_bearing = Map<Int, F64>(), total = 0.0
  for lag in -100..=100 {
    luck[rustle] = Noise { lag }
    listens = kit.hunt(beetle, luck).listens
    bearing = listens[rustle].guess.bearing
    share = share_by_bearing.get(bearing)
      else if listens.size == rustle + 1 {
        share_of_gaps(kit, beetle, luck, rustle)
      } else {
        true_share(kit, beetle, luck_so_far: luck, rustle: rustle + 1)
      }

    share_by_bearing[bearing] = share
    total += share
  }

  total / 201.0
}

fn share_of_gaps(kit: Kit, beetle: Beetle, luck_so_far: Luck, rustle: Int) -> F64 {
  var luck = copy luck_so_far, finds = 0
  for gap in -100..=100 {
    luck[rustle].gap = gap
    if kit.hunt(beetle, luck).outcome() == :caught { finds += 1 }
  }

  F64(finds) / 201.0
}

fn is_near_the_truth(kit: Kit, beetle: Beetle) -> Bool {
  (F64(chance_of_find(kit, beetle)) - 100.0 * true_share(kit, beetle)).abs() <= 5.0
}

test "a lesson's chance is within 5 points for any ears, hunger and beetle" (
  kit_number: u16,
  grown: Ears,
  is_hungry: Bool,
  beetle: Beetle,
) {
  set_time_limit(120s)
  expect is_near_the_truth(Kit { ears: grown, map: Game(kit_number).map, is_hungry }, beetle)
}

// Most beetles are sure to be found or missed, so this tries those where luck decides.
test "a lesson's chance is within 5 points around the gold's edge, night after night" {
  set_time_limit(120s)
  night = each(1..=5)
  var rng = random.new(night)
  played = Keeper.careful.game_at_dusk(night + 10, night)
  rays = Survey(played).rays
  for depth in Depth.all {
    for ray in rng.sample(rays, 6) {
      beetle = ground.beetle_nearest(ray.bearing, ray.reach(depth) + rng.between(-30, 30), depth)
      expect is_near_the_truth(Kit { ..played.kit(), is_hungry: rng.chance(0.5) }, beetle)
    }
  }
}

test "a sure find is 100%, and a sure miss 0%" {
  expect [120, 300].map(distance => chance_of_find(Game(2).kit(), ahead(distance))) == [100, 0]
}

test "a find at 1.5 m would take the gold from there to 1.9 m" {
  expect Survey(Game(2)).rays[14].reach(:shallow) == 150
  expect if_found(Game(2).kit(), ahead(150)).rays[14].reach(:shallow) == 190
}

test "hunger doesn't change what a find would teach" (kit_number: u16, beetle: Beetle) {
  fed = Game(kit_number).kit()
  expect if_found(Kit { ..fed, is_hungry: true }, beetle) == if_found(fed, beetle)
}

fn outlook_of(played: Game) -> Outlook {
  after_sleep(played.tonight.ears, played.map, played.leans_west)
}

// Under another number, the same game has other luck.
fn renumbered(played: Game, kit_number: Int) -> Game { altered(played, kit_number: kit_number) }

fn readiness_after_sleep(dusk: Game) -> Int {
  Survey(after_moves(dusk, [:begin(:practice), :sleep])).readiness()
}

test "real sleeps reach both ends of the range, and never leave it, whichever way the kit leans" {
  set_time_limit(120s)
  (kit_number, night, leans_west) = each((2, 4, true), (3, 5, false))
  dusk = Keeper.careful.game_at_dusk(kit_number, night)
  expect dusk.leans_west == leans_west
  slept = List.filled_by(60, number => readiness_after_sleep(renumbered(dusk, number)))
  expect slept.min() == outlook_of(dusk).least and slept.max() == outlook_of(dusk).most
}

fn release_chance_of(played: Game) -> Int {
  chance_of_release(played.tonight.ears, played.map, played.belly)
}

fn passes_real_trial(dusk: Game) -> Bool {
  var played = copy dusk
  _ = played.play(:begin(:trial))
  while played.stage() == :trial {
    _ = played.play(if played.belly == 0 { :hand_feed } else { :hunt_wild })
  }

  played.stage() == :released
}

// The careful keeper's kits, from hopeless to nearly sure of going home.
fn dusks() -> List<Game> {
  [(2, 2), (2, 4), (3, 5), (2, 5), (5, 4), (7, 5)].map(
    ((kit_number, night)) => Keeper.careful.game_at_dusk(kit_number, night)
  )
}

test "an imagined trial ends just as a real one with the same beetles and luck, on any belly" {
  set_time_limit(120s)
  belly = each(0..=3)
  for dusk in dusks() {
    for number in 0..50 {
      played = altered(dusk, kit_number: number, belly: belly)
      forager = Forager(played.tonight.ears, played.map, played.belly)
      expect passes_trial(forager, trial_to_come(played)) == passes_real_trial(played)
    }
  }
}

test "a trial's chance is within 10 points of how a thousand real trials go" {
  set_time_limit(120s)
  dusk = dusks()[each(0..6)]
  passes = List
    .filled_by(1000, number => number)
    .count(number => passes_real_trial(renumbered(dusk, number)))
  expect (10 * release_chance_of(dusk) - passes).abs() <= 100
}

expect is_trial_advised(50) and not is_trial_advised(49)
