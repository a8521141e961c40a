// What the keeper can work out before a move. No forecast is given the game itself, so none can
// know the luck to come.
import ./ears { Ears, Noise, Percent }
import ./ground { Beetle, lookout }
import ./hunt { Kit, Luck }
import ./inner_map { InnerMap }
import ./survey { Survey }

// A sample of all possible luck, in which each noise has each of its 201 values five times. The
// strides make it a lattice, which leaves much smaller gaps than dice would.
const lucks_tried = 5 * 201

fn sample_luck(index: Int) -> Luck {
  [
    Noise { lag: stepped(index, 1), gap: stepped(index, 73) },
    Noise { lag: stepped(index, 304), gap: stepped(index, 82) },
    Noise { lag: stepped(index, 961), gap: stepped(index, 808) },
  ]
}

fn stepped(index: Int, stride: Int) -> Percent { index * stride % lucks_tried / 5 - 100 }

// An estimate of the percentage of all luck with which the kit finds this beetle.
pub fn chance_of_find(kit: Kit, beetle: Beetle) -> Int {
  claim never panics
  claim 0 <= result <= 100

  var finds = 0
  for index in 0..lucks_tried {
    if kit.hunt(beetle, sample_luck(index)).outcome() == :caught { finds += 1 }
  }

  nearest_percent(finds, lucks_tried)
}

fn nearest_percent(part: Int, whole: Int) -> Int { (100 * part + whole / 2) / whole }

// The survey as it would be once the kit had found this beetle with no noise.
pub fn if_found(kit: Kit, beetle: Beetle) -> Survey {
  claim never panics

  var map = kit.map
  map.learn(kit.ears, beetle, kit.ears.hear(beetle, lookout, kit.is_hungry, Noise {}))
  Survey.of_kit(Kit { ears: kit.ears, map })
}

pub data Outlook { least: Int, most: Int }

// The readiness that this map could have once these ears have grown for a day.
pub fn after_sleep(today: Ears, map: InnerMap, leans_west: Bool) -> Outlook {
  claim never panics

  // More growth isn't always worse, so every day's growth has to be tried.
  var least = Int.max_value(), most = 0
  for faster in 7..=9 {
    for slower in 5..=7 {
      grown = if leans_west { today.grown(faster, slower) } else { today.grown(slower, faster) }
      readiness = Survey.of_kit(Kit { ears: grown, map: copy map }).readiness()
      least = min(least, readiness)
      most = max(most, readiness)
    }
  }

  Outlook { least, most }
}
