// What hunts and meals do to a kit's belly and its map. A real night and an imagined trial both go
// by these rules, which know nothing of the game or its luck.
import ./ears { Ears, hears_near_the_truth }
import ./ground { Beetle }
import ./hunt { Hunt, Kit, Luck }
import ./inner_map { InnerMap, has_decoy, is_lesson, is_local, is_truer, keeps_aim }

// The belly is counted in thirds.
pub const full_belly = 3
pub const waking_belly = 2

pub type Belly = Int where 0 <= it <= full_belly

fn is_hungry(belly: Belly) -> Bool { belly <= 1 }

pub fn can_hunt(belly: Belly) -> Bool { belly > 0 }

pub type Forager { pub readonly kit: Kit, pub readonly belly: Belly }
  claim @kit.is_hungry == is_hungry(@belly)

pub fn Forager.new(ears: Ears, take map: InnerMap, belly: Belly) -> Forager {
  Forager { kit: Kit { ears, map, is_hungry: is_hungry(belly) }, belly }
}

// A catch corrects the map, by how the beetle sounded from the lookout, and adds to the belly. Any
// other hunt only costs.
pub fn Forager.hunt(edit self, beetle: Beetle, luck: Luck) -> Hunt {
  claim result == old @kit.hunt(beetle, luck) and @kit.ears == old @kit.ears
  claim if result.outcome() == :caught {
    is_taught_by(old @kit.map, @kit.map, @kit.ears, result)
  } else {
    identical(@kit.map, old @kit.map)
  }

  done = @kit.hunt(beetle, luck)
  proof if beetle.is_measured_truly() {
    hears_near_the_truth(@kit.ears, beetle, @kit.is_hungry, luck[0])
  }

  if done.outcome() == :caught {
    @kit.map.learn(@kit.ears, beetle, done.listens[0].sound)
    @set_belly(min(@belly + 1, full_belly))
  } else {
    @set_belly(max(@belly - 1, 0))
  }

  done
}

pub fn Forager.hand_feed(edit self) { @set_belly(full_belly) }

fn Forager.set_belly(edit self, belly: Belly) {
  @belly = belly
  @kit.is_hungry = is_hungry(belly)
}

// All that a find does to the map. inner_map/lesson_claims.stet and aim_claims.stet have each rule.
pub spec fn is_taught_by(before: InnerMap, after: InnerMap, hearer: Ears, found: Hunt) -> Bool {
  (beetle, heard) = (found.beetle, found.listens[0].sound)

  // Neither exception arises in play. Tests show that every beetle is measured truly, and that no
  // map gets a decoy.
  is_aim_exception = not beetle.is_measured_truly() or has_decoy(before, hearer, beetle.bearing)

  is_local(before, after, beetle.bearing)
    and is_lesson(before, after, beetle, heard)
    and is_truer(before, after, hearer, beetle, heard)
    and (is_aim_exception or keeps_aim(before, after, hearer, beetle.bearing))
}
