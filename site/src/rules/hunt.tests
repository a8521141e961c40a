import ./ears { rescued_ears }
import ./ground { Depth, Distance }
import ./maps { map_with }

fn hunt_ahead(map: InnerMap, distance: Distance, depth: Depth = :shallow) -> Hunt {
  Kit { ears: rescued_ears, map }.hunt(Beetle { bearing: 0, distance, depth }, no_noise)
}

test "a kit with a true map finds any beetle at the first listen" (beetle: Beetle) {
  hunt = Kit { ears: rescued_ears, map: map_with() }.hunt(beetle, no_noise)
  expect hunt.outcome() == :caught and hunt.listens.size == 1
}

test "a twisted map finds a near beetle, but digs wide of a far one" {
  expect hunt_ahead(map_with(twist: 10), 100).outcome() == :caught

  far = hunt_ahead(map_with(twist: 10), 200)
  expect far.hole == Hole { spot: Spot { east: 35, south: 197 }, depth: 6 }
  expect far.outcome() == :dug_wide
}

test "a growing kit finds the beetles around a bearing that it has been taught well" {
  grown = Ears { west: 110, east: 110 }
  lesson = Beetle { bearing: -45, distance: 300, depth: :shallow }
  var map = map_with(twist: -24)
  for _ in 0..4 {
    map.learn(grown, lesson, grown.hear(lesson, lookout, false, Noise {}))
  }

  missed = List.filled_by(21, index => index - 55).filter(bearing => {
    Kit { ears: grown, map }.hunt(Beetle { ..lesson, bearing }, no_noise).outcome() != :caught
  })

  expect missed == []
}

test "a kit that misjudges depth stops short of a deep beetle" {
  expect hunt_ahead(map_with(depth_percent: 50), 100).outcome() == :caught

  deep = hunt_ahead(map_with(depth_percent: 50), 100, :deep)
  expect deep.hole?.depth == 12 and deep.outcome() == :dug_shallow
}

test "a kit digs at the limit of its doubt, and moves to listen again just past it" {
  // A shallow beetle at 240 cm adds a blur of 32.
  expect hunt_ahead(map_with(doubt: 68), 240).listens.size == 1

  hunt = hunt_ahead(map_with(doubt: 69), 240)
  expect hunt.listens.map(listen => (listen.from.south, listen.guess.spread))
    == [(0, 101), (22, 69)]
  expect hunt.outcome() == :caught
}

test "a kit that never gets sure doesn't dig, even with a true map" {
  hunt = hunt_ahead(map_with(doubt: 200), 240)
  expect hunt.listens.size == 3 and hunt.hole is none and hunt.outcome() == :too_unsure
}

test "each move takes an untaught kit nearer to the beetle" (
  seed: u16,
  leans_west: Bool,
  beetle: Beetle,
  luck: Luck,
) {
  var rng = random.new(seed)
  listens = Kit { ears: rescued_ears, map: InnerMap.untaught(leans_west, edit rng) }.hunt(
    beetle, luck,
  ).listens
  expect listens.size == 3
  for i in 1..3 {
    expect listens[i].sound.range <= listens[i - 1].sound.range - 10
  }
}

test "noise misleads as far one way as the other" {
  var rng = random.new(1), noises = List<Noise>()
  for _ in 0..1000 { noises.extend(draw_luck(edit rng)) }
  for drawn in [noises.map(noise => noise.lag), noises.map(noise => noise.gap)] {
    expect drawn.min() == -100 and drawn.max() == 100 and (drawn.sum() / drawn.size).abs() <= 3
  }
}
