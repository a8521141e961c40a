// A plain model of the sums that no claim pins down, which is compared with long games.
// It shares no sums with the code, so that one slip can't change both.
import json
import random { Rng }
import ./ears { Ears, Noise, Sound }
import ./forecast
import ./game { Game, Move }
import ./games { anzar_on_night_4 }
import ./ground { Beetle, Depth, Spot }
import ./hunt { Hunt, Kit, Luck, no_noise }
import ./inner_map { InnerMap, Memory }
import ./survey { Survey }

fn walk(from: Spot, bearing: Int, cm: Int) -> Spot {
  angle = F64(bearing).to_radians()
  Spot {
    east: from.east + whole(F64(cm) * angle.sin()),
    south: from.south + whole(F64(cm) * angle.cos()),
  }
}

fn whole(number: F64) -> Int { number.round().to_int() else panic("not a number") }

fn model_sound(kit: Kit, from: Spot, beetle: Beetle, noise: Noise) -> Sound {
  place = walk(Spot { east: 0, south: 0 }, beetle.bearing, beetle.distance)
  (east, south) = (F64(place.east - from.east), F64(place.south - from.south))
  (bearing, range) = (whole(east.atan2(south).to_degrees()), whole(east.hypot(south)))
  span = 280 + kit.ears.west + kit.ears.east
  blur = range / 12 + 2 * cm_deep(beetle) + (if kit.is_hungry { 15 } else { 0 })
  lag = bearing * span / 20 + 8 * (kit.ears.east - kit.ears.west)
  gap = 12 * span / cm_deep(beetle)
  Sound {
    lag: lag + blur * noise.lag / 100,
    gap: gap + gap * blur * noise.gap / 150_000,
    range,
    blur,
  }
}

fn cm_deep(beetle: Beetle) -> Int { [6, 14, 24][Int(beetle.depth)] }

fn model_error(map: InnerMap, grown: Ears, bearing: Int) -> Int {
  lag = bearing * (280 + grown.west + grown.east) / 20 + 8 * (grown.east - grown.west)
  (map.best_match(lag) - bearing).abs()
}

// Of the lessons that leave the aim within 6° or no worse, it's the one with the least by heart.
fn model_lesson(before: InnerMap, grown: Ears, found: Hunt) -> InnerMap {
  for by_heart in 0..35 {
    after = model_lesson_with(by_heart, before, grown, found)
    error = model_error(after, grown, found.beetle.bearing)
    if error <= 6 or error <= model_error(before, grown, found.beetle.bearing) { return after }
  }

  panic("every lesson spoils the aim")
}

fn model_lesson_with(by_heart: Int, before: InnerMap, grown: Ears, found: Hunt) -> InnerMap {
  (beetle, heard) = (found.beetle, found.listens[0].sound)
  span = 280 + grown.west + grown.east
  InnerMap.of(direction => {
    (was, offset) = (before.at(direction), direction - beetle.bearing)
    nearness = max(0, 100 - 100 * offset * offset / (35 * 35))
    aim = (12 + (beetle.distance - 80) * 68 / 220) * nearness / 100
    depth = [8, 50, 85][Int(beetle.depth)] * nearness / 100
    lag = heard.lag + direction * span / 20 - beetle.bearing * span / 20
    crispness = heard.gap * cm_deep(beetle)
    is_by_heart = offset != 0 and -by_heart <= offset <= by_heart
    Memory {
      lag: if is_by_heart { lag } else { lag + (was.lag - lag) * (100 - aim) / 100 },
      crispness: crispness + (was.crispness - crispness) * (100 - depth) / 100,
      doubt: was.doubt * (100 - aim / 2) / 100,
    }
  })
}

test "each listen is made where the model says, and hears what it says" (
  kit_number: u16,
  grown: Ears,
  is_hungry: Bool,
  beetle: Beetle,
  luck: Luck,
) {
  kit = Kit { ears: grown, map: Game(kit_number).map, is_hungry }
  var from = Spot { east: 0, south: 0 }
  for rustle, listen in kit.hunt(beetle, luck).listens {
    expect listen.from == from and listen.sound == model_sound(kit, from, beetle, luck[rustle])
    from = walk(from, listen.guess.bearing, min(listen.sound.range / 4, 22))
  }
}

test "what a find would gain is the survey after the model's lesson with no noise" (
  kit_number: u16,
  grown: Ears,
  is_hungry: Bool,
  beetle: Beetle,
) {
  kit = Kit { ears: grown, map: Game(kit_number).map, is_hungry }
  taught = model_lesson(kit.map, grown, kit.hunt(beetle, no_noise))
  expect forecast.if_found(kit, beetle) == Survey.of_kit(Kit { ears: grown, map: taught })
}

// Few lessons need anything learned by heart, so the generated ones may not try it.
test "a lesson that would spoil the aim is the model's too, in play and in the forecast" {
  var anzar = anzar_on_night_4()
  (kit, beetle) = (anzar.kit(), Beetle { bearing: -70, distance: 200, depth: :shallow })
  taught = model_lesson(kit.map, kit.ears, kit.hunt(beetle, no_noise))
  expect forecast.if_found(kit, beetle) == Survey.of_kit(Kit { ..kit, map: taught })

  done = anzar.play(:bury(beetle)) else panic("no hunt")
  expect anzar.map == model_lesson(kit.map, kit.ears, done)
  expect anzar.map != model_lesson_with(0, kit.map, kit.ears, done)
}

// Generated lists of moves seldom get past the first few nights. This keeper tries any move at any
// time, and goes on until the ears are fully grown.
fn any_move(edit rng: Rng) -> Move {
  match rng.below(20) {
    0 => :sleep
    1 => :begin(:trial)
    2..=5 => :begin(:practice)
    6..=7 => :hand_feed
    8..=10 => :hunt_wild
    else => :bury(Beetle {
      bearing: rng.between(-70, 70),
      distance: rng.between(80, 300),
      depth: Depth.all[rng.below(3)],
    })
  }
}

test "through 25 nights, every hole is at the last guess and every lesson is the model's" (
  seed: u16,
) {
  set_time_limit(120s)
  var played = Game(seed), rng = random.new(seed)
  while played.night_number() <= 25 and played.stage() != :released {
    var expected = played.map
    if played.play(any_move(edit rng)) is some(done) and done.hole is some(hole) {
      last = done.listens[done.listens.size - 1]
      expect hole.spot == walk(last.from, last.guess.bearing, last.sound.range)
      expect hole.depth == last.guess.depth
      if done.outcome() == :caught { expected = model_lesson(expected, played.tonight.ears, done) }
    }

    expect played.map == expected
  }
}

test "a game that's reloaded every night goes just like one that never is" (seed: u16) {
  set_time_limit(120s)
  var kept = Game(seed), reloaded = Game(seed), rng = random.new(seed)
  while kept.night_number() <= 20 and kept.stage() != :released {
    move = any_move(edit rng)
    if move == :sleep { reloaded = json.decode<Game>(json.encode(reloaded)) }
    expect reloaded.play(move) == kept.play(move)
  }

  expect reloaded == kept
}
