// The rearing of one kit, from its rescue to its release. Only `Game.play` changes a game.
import json { Json }
import random { Rng }
import ./ears { is_days_growth, rescued_ears }
import ./forager { Belly, Forager, can_hunt, full_belly, is_taught_by, waking_belly }
import ./ground { Beetle }
import ./hunt { Hunt, Kit, Luck, draw_luck }
import ./inner_map { InnerMap }
import ./night { Night, Plan, Stage, Turn }
import ./wild

pub type Game {
  pub readonly kit_number: Int,
  pub readonly leans_west: Bool = true,
  pub readonly map: InnerMap,
  pub readonly belly: Belly,
  pub readonly past: List<Night>,
  pub readonly tonight: Night,
}
  claim @tonight.beetles_left() >= 0
  claim every pub method { keeps_the_record(old self, self) }
  claim every pub method {
    @kit_number == old @kit_number and @leans_west == old @leans_west
  }

pub Game is Json

// Nothing that's written down is ever lost or changed. So a catch can't be moved from a practice to
// a trial, and a bad trial can't be turned into a practice.
spec fn keeps_the_record(before: Game, after: Game) -> Bool {
  if after.past != before.past {
    return after.past == before.past + [before.tonight] and after.tonight.turns.is_empty()
  }

  (before.tonight.plan is none or after.tonight.plan == before.tonight.plan)
    and every i, turn in before.tonight.turns { after.tonight.turns.get(i) == turn }
}

pub type Move = begin(Plan) | bury(Beetle) | hunt_wild | hand_feed | sleep

pub fn Game.new(kit_number: Int) -> Game {
  claim result.kit_number == kit_number and result.belly == 2
  claim result.past.is_empty() and result.tonight.turns.is_empty()

  var rng = random.new(kit_number)
  leans_west = rng.chance(0.5)
  Game {
    kit_number,
    leans_west,
    map: InnerMap.untaught(leans_west, edit rng),
    belly: waking_belly,
    past: [],
    tonight: Night { ears: rescued_ears, plan: :practice, turns: [] },
  }
}

pub fn Game.night_number(self) -> Int { @past.size + 1 }

// Whether this is the same kit as `earlier`, then or later. Its number alone can't say, since
// every new game begins with the same one, so its diary has to go on from the earlier one too.
pub fn Game.goes_on_from(self, earlier: Game) -> Bool {
  same_night = @past.get(earlier.past.size) else @tonight
  @kit_number == earlier.kit_number
    and @past.starts_with(earlier.past)
    and (earlier.tonight.plan is none or same_night.plan == earlier.tonight.plan)
    and same_night.turns.starts_with(earlier.tonight.turns)
}

// Every move keeps the record, so no number of them makes a kit pass for another.
pub proof fn stays_the_same_kit(first: Game, before: Game, after: Game) {
  claim first.goes_on_from(first)
  claim if before.goes_on_from(first) and keeps_the_record(before, after) {
    after.goes_on_from(first) == (after.kit_number == before.kit_number)
  }
}

pub fn Game.stage(self) -> Stage {
  spec is_whole_trial = @tonight.plan == some(:trial) and @tonight.turns.size == 10
  claim (result == :released) == (is_whole_trial and @tonight.catches() >= 8)

  @tonight.stage()
}

pub fn Game.kit(self) -> Kit {
  claim result.ears == @tonight.ears and result.map == @map
  claim result.is_hungry == (@belly is 0 | 1)

  @forager().kit
}

fn Game.forager(self) -> Forager { Forager(@tonight.ears, @map, @belly) }

pub fn Game.allows(self, move: Move) -> Bool {
  claim result == is_allowed(move, @tonight.plan, @tonight.turns.size, @tonight.catches(), @belly)

  has_beetle = @tonight.beetles_left() > 0
  match move {
    :begin(_) => @stage() == :dusk
    :bury(_) => @stage() == :practice and has_beetle and can_hunt(@belly)
    :hunt_wild => @stage() == :trial and can_hunt(@belly)
    :hand_feed => has_beetle and @belly < full_belly
    :sleep => @stage() is :practice | :failed_trial
  }
}

// These are all the moves that a keeper may make. Only the claim above uses this table, so that it
// checks `Game.allows`.
table is_allowed(move: Move, plan: Plan?, turns: Int, catches: Int, belly: Int) -> Bool {
  :begin(_)  | none            | _     | _     | _     => true
  :bury(_)   | some(:practice) | 0..=5 | _     | 1..=3 => true
  :hand_feed | some(:practice) | 0..=5 | _     | 0..=2 => true
  :sleep     | some(:practice) | _     | _     | _     => true
  :hunt_wild | some(:trial)    | 0..=9 | _     | 1..=3 => true
  :hand_feed | some(:trial)    | 0..=9 | _     | 0..=2 => true
  :sleep     | some(:trial)    | 10    | 0..=7 | _     => true
  _          | _               | _     | _     | _     => false
}

// Until the kit has gone home there's always a move to make, and after that there's none.
pub proof fn ends_only_by_release(game: Game, move: Move) {
  claim if game.stage() == :released {
    not game.allows(move)
  } else {
    game.allows(:begin(:trial))
      or game.allows(:hunt_wild)
      or game.allows(:hand_feed)
      or game.allows(:sleep)
  }
}

// Makes a move if it's allowed, and returns the hunt that it led to, if any.
pub fn Game.play(edit self, move: Move) -> Hunt? {
  claim never panics
  claim if not old @allows(move) { identical(self, old self) }
  claim (result is not none) == (old @allows(move) and move is :bury(_) | :hunt_wild)

  // The hunt is the kit's own, for the beetle that was buried or else the next wild one. So all
  // that `Kit.hunt` claims is true of it, on any night.
  claim if result is some(done) {
    done == old @kit().hunt(done.beetle, @next_luck())
      and done.beetle == (if move is :bury(buried) { buried } else { old @next_wild_beetle() })
  }

  // Only finding a beetle corrects the map, and every find does.
  claim if result is some(done) and is_find(result) {
    is_taught_by(old @map, @map, old @tonight.ears, done)
  } else {
    identical(@map, old @map)
  }

  // Each move is written down as what it was. A hunt or a meal uses up one beetle, and only a sleep
  // changes the ears.
  claim if old @allows(move) {
    match move {
      :begin(plan) => self == Game { ..old self, tonight: Night { ..old @tonight, plan } }
      :sleep => comes_to_next_dusk(old self, self)
      :hand_feed => takes_turn(old self, self, :hand_fed)
      :bury(_) | :hunt_wild =>
        result is some(done) and takes_turn(old self, self, :hunted(done.outcome()))
    }
  }

  // The belly is counted in thirds. A catch adds one, and any other hunt costs one.
  claim if old @allows(move) {
    @belly == match move {
      :begin(_) => old @belly
      :sleep => 2
      :hand_feed => 3
      :bury(_) | :hunt_wild => if is_find(result) { min(old @belly + 1, 3) } else { old @belly - 1 }
    }
  }

  // The rest say that a release can't be cheated, whatever the rules above come to be. The night's
  // count goes up by one for a beetle that the kit dug up, and for nothing else.
  claim if move != :sleep {
    @tonight.catches() == old @tonight.catches() + (if is_find(result) { 1 } else { 0 })
  }

  // Only a wild beetle counts toward release, and never one that the keeper buried.
  claim if trial_catches(self) > trial_catches(old self) { move == :hunt_wild and is_find(result) }

  // No move gets the keeper out of a trial before its tenth beetle.
  claim if old @tonight.plan == some(:trial) and old @tonight.turns.size < 10 {
    @tonight.plan == some(:trial) and @past == old @past
  }

  // No kindness can send home a kit that hasn't fed itself.
  claim if move == :hand_feed and old @tonight.catches() < 8 { @stage() != :released }

  if not @allows(move) { return none }
  match move {
    :begin(plan) => @tonight.plan = plan
    :bury(beetle) => return @hunt(beetle)
    :hunt_wild => return @hunt(@next_wild_beetle())
    :hand_feed => @hand_feed()
    :sleep => @sleep()
  }

  none
}

spec fn is_find(played: Hunt?) -> Bool {
  played is some(done) and done.hole is some(hole) and hole.uncovers(done.beetle)
}

spec fn takes_turn(before: Game, after: Game, turn: Turn) -> Bool {
  after.tonight.turns == before.tonight.turns + [turn]
    and after.tonight.ears == before.tonight.ears
    and after.past == before.past
}

// The night goes in the diary, the next one is blank, and the ears have had a day's growth.
spec fn comes_to_next_dusk(before: Game, after: Game) -> Bool {
  after.past == before.past + [before.tonight]
    and after.tonight.plan is none
    and after.tonight.turns.is_empty()
    and is_days_growth(before.tonight.ears, after.tonight.ears, before.leans_west)
}

spec fn trial_catches(game: Game) -> Int {
  if game.tonight.plan == some(:trial) { game.tonight.catches() } else { 0 }
}

fn Game.hunt(edit self, beetle: Beetle) -> Hunt {
  require @tonight.beetles_left() > 0

  var forager = @forager()
  done = forager.hunt(beetle, @next_luck())
  @end_turn(:hunted(done.outcome()), forager)
  done
}

fn Game.hand_feed(edit self) {
  var forager = @forager()
  forager.hand_feed()
  @end_turn(:hand_fed, forager)
}

// Writes the turn down, and keeps the map and the belly that it left the kit with.
fn Game.end_turn(edit self, turn: Turn, take forager: Forager) {
  require @tonight.beetles_left() > 0

  @tonight.turns.push(turn)
  @belly = forager.belly
  @map = forager.kit.map
}

// The ears grow while the kit sleeps. Its map doesn't, and that's what throws old lessons off.
fn Game.sleep(edit self) {
  var rng = @dice(:growth)
  grown = @tonight.ears.tomorrow(@leans_west, edit rng)
  @past.push(@tonight)
  @tonight = Night { ears: grown, plan: none, turns: [] }
  @belly = waking_belly
}

fn Game.next_wild_beetle(self) -> Beetle {
  require @tonight.turns.size < wild.count

  var rng = @dice(:wild_beetles)
  wild.beetles(edit rng)[@tonight.turns.size]
}

fn Game.next_luck(self) -> Luck {
  var rng = @dice(:listening(@tonight.turns.size))
  draw_luck(edit rng)
}

type Chance = growth | wild_beetles | listening(turn: Size)

// All luck is fixed by the kit and the night, so a reload can't change how anything turns out.
fn Game.dice(self, chance: Chance) -> Rng {
  stream = match chance {
    :growth => 0
    :wild_beetles => 1
    :listening(turn) => 2 + turn
  }

  random.stream(@kit_number, @night_number() * 100 + stream)
}
