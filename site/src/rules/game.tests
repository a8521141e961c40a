import ./ears { Ears }
import ./games { anzars_lessons, burying, itri_after }
import ./ground { Depth }
import ./hunt { no_noise }
import ./inner_map { Memory }
import ./maps { map_with }
import ./night { Turn }

const far = Beetle { bearing: 0, distance: 300, depth: :shallow }
const near = Beetle { bearing: 0, distance: 80, depth: :shallow }

// The same game with these parts changed. It's here because only this module can build a Game.
pub fn altered(
  game: Game,
  kit_number: Int? = none,
  map: InnerMap? = none,
  belly: Belly? = none,
  tonight: Night? = none,
) -> Game {
  Game {
    ..game,
    kit_number: kit_number else game.kit_number,
    map: map else game.map,
    belly: belly else game.belly,
    tonight: tonight else game.tonight,
  }
}

// A trial night for a kit with a true map, after these turns.
fn trial_after(caught: Int, hand_fed: Int = 0, missed: Int = 0) -> Game {
  turns = List.filled(caught, Turn.hunted(:caught))
    + List.filled(hand_fed, Turn.hand_fed)
    + List.filled(missed, Turn.hunted(:dug_wide))
  Game { ..Game(1), map: map_with(), tonight: Night { ears: rescued_ears, plan: :trial, turns } }
}

// This game's night as a trial, after so many turns of every kind.
fn at_trial_turn(game: Game, turn: Size) -> Game {
  kinds = [Turn.hunted(:dug_wide), :hand_fed, :hunted(:caught)]
  turns = List.filled_by(turn, index => kinds[index % 3])
  Game { ..game, tonight: Night { ..game.tonight, plan: :trial, turns } }
}

// The beetle and the luck that each turn of tonight's trial would have.
pub fn trial_to_come(game: Game) -> List<(Beetle, Luck)> {
  List.filled_by(10, turn => {
    then = at_trial_turn(game, turn)
    (then.next_wild_beetle(), then.next_luck())
  })
}

test "eight unaided catches release the kit, and seven don't, however well it ate" {
  expect trial_after(8, missed: 2).stage() == :released
  expect trial_after(8, hand_fed: 2).stage() == :released
  expect trial_after(10).stage() == :released
  expect trial_after(7, missed: 3).stage() == :failed_trial
  expect trial_after(7, hand_fed: 3).stage() == :failed_trial
}

test "the last beetle releases the kit if it's caught, but not if it's hand-fed" {
  var hunting = trial_after(7, missed: 2), fed = trial_after(7, missed: 2)
  _ = hunting.play(:hunt_wild)
  _ = fed.play(:hand_feed)
  expect (hunting.stage(), fed.stage()) == (:released, :failed_trial)
}

test "a trial has to be seen through, with no beetles buried for the kit" {
  game = trial_after(8)
  expect game.stage() == :trial and not game.allows(:sleep) and not game.allows(:bury(near))
}

test "a night's plan can't be changed at any turn, so practice catches never enter a trial" {
  (plan, other) = (each(Plan.practice, :trial), each(Plan.practice, :trial))
  for used in 0..=plan.beetles {
    turns = List.filled(used, Turn.hunted(:caught))
    var game = Game { ..Game(1), tonight: Night { ears: rescued_ears, plan, turns } }
    expect not game.allows(:begin(other))
    _ = game.play(:begin(other))
    expect game.tonight.plan == plan
  }
}

test "two misses leave the kit too hungry to hunt until it's hand-fed" {
  var game = Game(1)
  _ = game.play(:bury(far))
  _ = game.play(:bury(far))
  expect game.belly == 0 and game.play(:bury(near)) is none

  _ = game.play(:hand_feed)
  expect (game.belly, game.tonight.beetles_left()) == (3, 3)
  expect game.map == Game(1).map and not game.allows(:hand_feed)

  _ = game.play(:bury(near))
  expect game.map != Game(1).map
  expect (game.tonight.catches(), game.tonight.misses(), game.tonight.hand_fed()) == (1, 2, 1)
}

test "a catch adds a third of a bellyful, a miss costs one, and sleep leaves two" {
  var game = Game(1), bellies = List<Int>()
  for move in [Move.bury(far), :bury(near), :bury(near), :bury(near), :sleep] {
    _ = game.play(move)
    bellies.push(game.belly)
  }

  expect bellies == [1, 2, 3, 3, 2]
}

test "the kit hears worse on the last third of a bellyful" {
  (belly, blur) = each((3, 18), (2, 18), (1, 33))
  var game = Game { ..Game(1), belly }
  expect game.play(:bury(near))?.listens[0].sound.blur == blur
}

test "a deep find teaches depth and lessens doubt, however hungry the kit is" {
  var game = Game { ..Game(1), map: map_with(depth_percent: 90, doubt: 50), belly: each(1..=3) }
  _ = game.play(:bury(Beetle { ..near, depth: :deep }))

  // The truth is 4800, and the map had 4320. The lesson leaves 72 of that error, and noise adds at
  // most 188.
  expect 4540 <= game.map.at(0).crispness <= 4916
  expect game.map.at(0).doubt == 47
}

test "finds straight ahead don't spoil what a grown kit knows about each side" {
  grown = Ears { west: 150, east: 150 }

  // The map is true all over the pit. Its far edges, which few lessons reach, are as they were.
  map = InnerMap.of(direction => Memory {
    lag: (if direction.abs() <= 80 { grown } else { rescued_ears }).lag_from(direction),
    crispness: grown.crispness(),
    doubt: 0,
  })

  var game = Game { ..Game(1), map, tonight: Night { ears: grown, plan: :practice, turns: [] } }
  for _ in 0..4 { _ = game.play(:bury(far)) }
  for bearing in [-25, 25] {
    expect game.play(:bury(Beetle { ..far, bearing }))?.outcome() == some(:caught)
  }

  expect game.tonight.catches() == 6
}

test "a day's growth throws a true map off, but only slightly" (kit_number: u16) {
  var game = Game { ..Game(kit_number), map: map_with() }
  _ = game.play(:sleep)
  errors = [-70, 0, 70].map(bearing => {
    (game.map.best_match(game.tonight.ears.lag_from(bearing)) - bearing).abs()
  })

  expect 2 <= (errors.max() else 0) <= 5
}

test "the ears stop at an adult's length" {
  var game = Game(1)
  for _ in 0..18 {
    _ = game.play(:sleep)
    _ = game.play(:begin(:practice))
  }

  expect game.night_number() == 19 and game.tonight.ears == Ears { west: 150, east: 150 }
}

test "the ear on the side that the kit leans to never falls behind the other" (kit_number: u16) {
  var game = Game(kit_number)
  leans_west = game.map.best_match(0) < 0
  for _ in 0..18 {
    _ = game.play(:sleep)
    _ = game.play(:begin(:practice))
    lead = game.tonight.ears.west - game.tonight.ears.east
    expect if leans_west { lead >= 0 } else { lead <= 0 }
  }
}

test "no two turns share their luck, and no two trials their beetles" {
  var lucks = Set<Luck>(), trials = Set<List<Beetle>>()
  for kit_number in 1..=2 {
    var game = Game(kit_number)
    for _ in 0..30 {
      turns = List.filled_by(10, turn => at_trial_turn(game, turn))
      for turn in turns { _ = lucks.add(turn.next_luck()) }
      _ = trials.add(turns.map(turn => turn.next_wild_beetle()))
      _ = game.play(:sleep)
      _ = game.play(:begin(:practice))
    }
  }

  expect (lucks.size, trials.size) == (600, 60)
}

test "the beetles that a trial really serves are on every side and at every depth" (
  kit_number: u16,
) {
  var served = List<Beetle>()
  for turn in 0..10 {
    var game = at_trial_turn(Game(kit_number), turn)
    served.push(game.play(:hunt_wild)?.beetle else panic("no hunt"))
  }

  expect served.map(beetle => (beetle.bearing + 70) / 14).sorted() == [0, 1, 2, 3, 4, 5, 6, 7, 8, 9]
  expect Depth.all.map(depth => served.count(beetle => beetle.depth == depth)) == [3, 3, 4]
}

test "any moves can be tried, and every hunt is written down" (kit_number: Int, moves: List<Move>) {
  var game = Game(kit_number), hunts = 0
  for move in moves {
    if game.play(move) is not none { hunts += 1 }
  }

  expect (game.past + [game.tonight]).sum(each => each.catches() + each.misses()) == hunts
}

test "a kit of the same number is another kit if its diary differs" {
  earlier = itri_after([:sleep, :begin(:practice), :hand_feed])
  expect itri_after([:sleep, :begin(:practice), :hand_feed, :sleep]).goes_on_from(earlier)

  expect not itri_after([]).goes_on_from(earlier)
  expect not itri_after([:sleep, :begin(:practice), :sleep]).goes_on_from(earlier)
  expect not itri_after([:sleep, :begin(:trial), :hand_feed]).goes_on_from(earlier)
  expect not itri_after([:hand_feed, :sleep, :begin(:practice), :hand_feed]).goes_on_from(earlier)
}

// How many degrees off the kit places a rustle from this bearing, with no noise.
fn degrees_off(played: Game, bearing: Int) -> Int {
  beetle = Beetle { bearing, distance: 200, depth: :shallow }
  (played.kit().hunt(beetle, no_noise).listens[0].guess.bearing - bearing).abs()
}

fn expect_aim_kept(edit played: Game, move: Move) {
  before = copy played
  if played.play(move) is some(done) and done.outcome() == :caught {
    bearing = done.beetle.bearing
    expect degrees_off(played, bearing) <= max(6, degrees_off(before, bearing))
  }
}

test "a catch at 70° west doesn't spoil Anzar's aim there, and he catches that beetle again" {
  var anzar = Game(4)
  for move in anzars_lessons() { expect_aim_kept(edit anzar, move) }
  expect degrees_off(anzar, -70) == 0
  for _ in 0..2 { expect_aim_kept(edit anzar, burying(-70, 200)) }
  expect anzar.tonight.catches() == 2
}

// Shallow beetles, mostly near ones, night after night, leave a map that's bent and out of date.
fn haphazard_move(played: Game, edit rng: Rng) -> Move {
  if played.stage() == :dusk {
    return :begin(if rng.chance(0.2) { :trial } else { :practice })
  }

  if played.tonight.beetles_left() == 0 { return :sleep }
  if played.belly == 0 { return :hand_feed }
  if played.stage() == :trial { return :hunt_wild }
  if rng.chance(0.15) { return :sleep }
  bearing = rng.between(-70, 70)
  :bury(Beetle { bearing, distance: rng.between(80, rng.between(80, 300)), depth: :shallow })
}

test "through 25 haphazard nights, no find spoils the aim at its own bearing" (seed: u16) {
  set_time_limit(120s)
  var rng = random.new(seed)
  for kit_number in Int(seed)..Int(seed) + 10 {
    var played = Game(kit_number)
    while played.night_number() <= 25 and played.stage() != :released {
      expect_aim_kept(edit played, haphazard_move(played, edit rng))
    }
  }
}

// The proof that a find keeps the aim leaves out maps with a decoy.
test "no kit's map ever has a decoy, whether it's neglected or taught" (seed: u16) {
  set_time_limit(120s)
  is_neglected = each(true, false)
  var played = Game(seed), rng = random.new(seed)
  while played.night_number() <= 25 and played.stage() != :released {
    move: Move = if not is_neglected {
      haphazard_move(played, edit rng)
    } else if played.stage() == :dusk {
      :begin(:practice)
    } else {
      :sleep
    }

    _ = played.play(move)

    // Any bearing that's farther out than these sounds less like the memory still.
    (map, grown) = (played.map, played.tonight.ears)
    for passed in 0..=35 {
      expect map.at(passed).lag < grown.lag_from(passed + 35) - 120
      expect map.at(-passed).lag > grown.lag_from(-passed - 35) + 120
    }
  }
}
