// The rearing of one kit, from its rescue to its release. Only `Game.play` changes a game.
import json { Json }
import random { Rng }
import ./ears { rescued_ears }
import ./ground { Beetle }
import ./hunt { Hunt, Kit, draw_luck }
import ./inner_map { Direction, InnerMap }
import ./night { Night, Plan, Stage }
import ./wild

pub const full_belly = 3
const waking_belly = 2

pub type Belly = Int where 0 <= it <= full_belly

pub type Game {
  pub readonly kit_number: Int,
  pub readonly map: InnerMap,
  pub readonly belly: Belly,
  pub readonly past: List<Night>,
  pub readonly tonight: Night,
}
  claim @tonight.beetles_left() >= 0

pub Game is Json

pub type Move = begin(Plan) | bury(Beetle) | hunt_wild | hand_feed | sleep

pub fn Game.new(kit_number: Int) -> Game {
  var rng = random.new(kit_number)
  Game {
    kit_number,
    map: InnerMap.untaught(edit rng),
    belly: waking_belly,
    past: [],
    tonight: Night { ears: rescued_ears, plan: :practice, turns: [] },
  }
}

pub fn Game.night_number(self) -> Int { @past.size + 1 }

pub fn Game.stage(self) -> Stage { @tonight.stage() }

pub fn Game.kit(self) -> Kit {
  Kit { ears: @tonight.ears, map: @map, is_hungry: @belly <= 1 }
}

pub fn Game.allows(self, move: Move) -> Bool {
  has_beetle = @tonight.beetles_left() > 0
  match move {
    :begin(_) => @stage() == :dusk
    :bury(_) => @stage() == :practice and has_beetle and @belly > 0
    :hunt_wild => @stage() == :trial and @belly > 0
    :hand_feed => has_beetle and @belly < full_belly
    :sleep => @stage() is :practice | :failed_trial
  }
}

// Until the kit has gone home there's always a move to make, and after that there's none.
pub proof fn ends_only_by_release(game: Game, move: Move) {
  claim if game.stage() == :released {
    not game.allows(move)
  } else {
    game.allows(:begin(:trial))
      or game.allows(:hunt_wild)
      or game.allows(:hand_feed)
      or game.allows(:sleep)
  }
}

// Makes a move if it's allowed, and returns the hunt that it led to, if any.
pub fn Game.play(edit self, move: Move) -> Hunt? {
  claim if not old @allows(move) { identical(self, old self) }
  claim (result is not none) == (old @allows(move) and move is :bury(_) | :hunt_wild)

  // Only finding a beetle corrects the map, and only around that beetle's direction.
  claim if not is_find(result) { identical(@map, old @map) }
  claim if result is some(done) {
    every direction: Direction {
      (direction - done.beetle.bearing).abs() < 35 or @map.at(direction) == old @map.at(direction)
    }
  }

  // The night's count goes up by one for a beetle that the kit dug up, and for nothing else.
  claim if move != :sleep {
    @tonight.catches() == old @tonight.catches() + (if is_find(result) { 1 } else { 0 })
  }

  claim if move == :sleep and old @allows(move) { @tonight.turns.is_empty() }

  // No kindness can send home a kit that hasn't fed itself.
  claim if move == :hand_feed and old @tonight.catches() < 8 { @stage() != :released }

  if not @allows(move) { return none }
  match move {
    :begin(plan) => @tonight.plan = plan
    :bury(beetle) => return @hunt(beetle)
    :hunt_wild => return @hunt(@next_wild_beetle())
    :hand_feed => {
      @tonight.turns.push(:hand_fed)
      @belly = full_belly
    }
    :sleep => @sleep()
  }

  none
}

spec fn is_find(played: Hunt?) -> Bool {
  played is some(done) and done.hole is some(hole) and hole.uncovers(done.beetle)
}

fn Game.hunt(edit self, beetle: Beetle) -> Hunt {
  require @tonight.beetles_left() > 0

  var rng = @dice(:listening(@tonight.turns.size))
  done = @kit().hunt(beetle, draw_luck(edit rng))
  @tonight.turns.push(:hunted(done.outcome()))
  if done.outcome() == :caught {
    @map.learn(beetle, done.listens[0].sound)
    @belly = min(@belly + 1, full_belly)
  } else {
    @belly = max(@belly - 1, 0)
  }

  done
}

// The ears grow while the kit sleeps. Its map doesn't, and that's what throws old lessons off.
fn Game.sleep(edit self) {
  var rng = @dice(:growth)
  grown = @tonight.ears.grown(rng.between(5, 9), rng.between(5, 9))
  @past.push(@tonight)
  @tonight = Night { ears: grown, plan: none, turns: [] }
  @belly = waking_belly
}

fn Game.next_wild_beetle(self) -> Beetle {
  var rng = @dice(:wild_beetles)
  wild.beetles(edit rng)[@tonight.turns.size]
}

type Chance = growth | wild_beetles | listening(turn: Int)

// All luck is fixed by the kit and the night, so a reload can't change how anything turns out.
fn Game.dice(self, chance: Chance) -> Rng {
  stream = match chance {
    :growth => 0
    :wild_beetles => 1
    :listening(turn) => 2 + turn
  }

  random.stream(@kit_number, @night_number() * 100 + stream)
}
