// What the keeper can work out before a move. No forecast is given the game itself, so none can
// know the luck to come.
import random
import ./ears { Ears, Noise, Percent, is_days_growth }
import ./forager { Belly, Forager, can_hunt }
import ./game { Game }
import ./ground { Beetle, lookout }
import ./hunt { Kit, Luck, draw_luck }
import ./inner_map { InnerMap }
import ./night { catches_for_release }
import ./survey { Survey }
import ./wild

// A sample of all possible luck, in which each noise has each of its 201 values five times. The
// strides make it a lattice, which leaves much smaller gaps than dice would.
const lucks_tried = 5 * 201

fn sample_luck(index: Int) -> Luck {
  [
    Noise { lag: stepped(index, 1), gap: stepped(index, 73) },
    Noise { lag: stepped(index, 304), gap: stepped(index, 82) },
    Noise { lag: stepped(index, 961), gap: stepped(index, 808) },
  ]
}

fn stepped(index: Int, stride: Int) -> Percent { index * stride % lucks_tried / 5 - 100 }

// An estimate of the percentage of all luck with which the kit finds this beetle.
pub fn chance_of_find(kit: Kit, beetle: Beetle) -> Int {
  claim never panics
  claim 0 <= result <= 100

  var finds = 0
  for index in 0..lucks_tried {
    if kit.hunt(beetle, sample_luck(index)).outcome() == :caught { finds += 1 }
  }

  nearest_percent(finds, lucks_tried)
}

fn nearest_percent(part: Int, whole: Int) -> Int { (100 * part + whole / 2) / whole }

// The survey as it would be once the kit had found this beetle with no noise.
pub fn if_found(kit: Kit, beetle: Beetle) -> Survey {
  claim never panics

  var map = kit.map
  map.learn(kit.ears, beetle, kit.ears.hear(beetle, lookout, kit.is_hungry, Noise {}))
  Survey.of_kit(Kit { ears: kit.ears, map })
}

pub data Outlook { least: Int, most: Int }

// The readiness that this map could have once these ears have grown for a day.
pub fn after_sleep(today: Ears, map: InnerMap, leans_west: Bool) -> Outlook {
  claim never panics

  // No day's growth leaves the range, and some day's reaches each end of it.
  claim every grown: Ears {
    if is_days_growth(today, grown, leans_west) {
      result.least <= readiness_with(grown, map) <= result.most
    }
  }

  claim any grown: Ears {
    is_days_growth(today, grown, leans_west) and readiness_with(grown, map) == result.least
  }

  claim any grown: Ears {
    is_days_growth(today, grown, leans_west) and readiness_with(grown, map) == result.most
  }

  // More growth isn't always worse, so every day's growth has to be tried.
  figures = today.every_tomorrow(leans_west).map(grown => readiness_with(grown, map))
  Outlook {
    least: figures.min() else panic("no growth"),
    most: figures.max() else panic("no growth"),
  }
}

fn readiness_with(grown: Ears, map: InnerMap) -> Int {
  claim never panics

  Survey.of_kit(Kit { ears: grown, map }).readiness()
}

// After a sleep, the notebook's readiness is within the range that it gave just before. `Game.play`
// claims that every sleep meets this condition.
pub proof fn sleep_keeps_to_the_outlook(before: Game, after: Game) {
  require identical(after.map, before.map)
    and is_days_growth(before.tonight.ears, after.tonight.ears, before.leans_west)

  spec outlook = after_sleep(before.tonight.ears, before.map, before.leans_west)
  claim outlook.least <= Survey(after).readiness() <= outlook.most
}

// With this many, 10 points is over five standard errors.
const trials_tried = 800

// An estimate of the percentage of all trials that a kit would pass, if it's hand-fed only when
// it's empty.
pub fn chance_of_release(tonight: Ears, map: InnerMap, belly: Belly) -> Int {
  claim never panics
  claim 0 <= result <= 100

  // The same trials are imagined for every kit. No real night's dice use a stream below 100.
  var rng = random.stream(0, 0), passes = 0
  for _ in 0..trials_tried {
    trial = wild.beetles(edit rng).map(beetle => (beetle, draw_luck(edit rng)))
    if passes_trial(Forager(tonight, copy map, belly), trial) { passes += 1 }
  }

  nearest_percent(passes, trials_tried)
}

fn passes_trial(take forager: Forager, trial: [(Beetle, Luck)]) -> Bool {
  var catches = 0
  for turn, (beetle, luck) in trial {
    // The rest of a trial can't change its verdict.
    if catches >= catches_for_release or catches + trial.size - turn < catches_for_release { break }
    if not can_hunt(forager.belly) {
      forager.hand_feed()
    } else if forager.hunt(beetle, luck).outcome() == :caught {
      catches += 1
    }
  }

  catches >= catches_for_release
}

pub const advised_chance = 50

// Whether a trial is worth recommending. The keeper may hold one either way.
pub fn is_trial_advised(chance: Int) -> Bool { chance >= advised_chance }
