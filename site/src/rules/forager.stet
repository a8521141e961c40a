// What hunts and meals do to a kit's belly and its map. A real night and an imagined trial both go
// by these rules, which know nothing of the game or its luck.
import ./ears { Ears }
import ./ground { Beetle }
import ./hunt { Hunt, Kit, Luck }
import ./inner_map { InnerMap }

// The belly is counted in thirds.
pub const full_belly = 3
pub const waking_belly = 2

pub type Belly = Int where 0 <= it <= full_belly

fn is_hungry(belly: Belly) -> Bool { belly <= 1 }

pub fn can_hunt(belly: Belly) -> Bool { belly > 0 }

pub type Forager { pub readonly kit: Kit, pub readonly belly: Belly }
  claim @kit.is_hungry == is_hungry(@belly)

pub fn Forager.new(ears: Ears, take map: InnerMap, belly: Belly) -> Forager {
  Forager { kit: Kit { ears, map, is_hungry: is_hungry(belly) }, belly }
}

// A catch corrects the map, by how the beetle sounded from the lookout, and adds to the belly. Any
// other hunt only costs.
pub fn Forager.hunt(edit self, beetle: Beetle, luck: Luck) -> Hunt {
  done = @kit.hunt(beetle, luck)
  if done.outcome() == :caught {
    @kit.map.learn(@kit.ears, beetle, done.listens[0].sound)
    @set_belly(min(@belly + 1, full_belly))
  } else {
    @set_belly(max(@belly - 1, 0))
  }

  done
}

pub fn Forager.hand_feed(edit self) { @set_belly(full_belly) }

fn Forager.set_belly(edit self, belly: Belly) {
  @belly = belly
  @kit.is_hungry = is_hungry(belly)
}
