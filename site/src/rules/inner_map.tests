import ./ears { Noise }
import ./maps { map_with }

expect map_with().best_match(600) == 30
expect map_with(twist: 12).best_match(609) == 42
expect map_with().best_match(-9999) == -90

expect (aim_lesson(80), aim_lesson(190), aim_lesson(300)) == (12, 46, 80)
expect Depth.all.map(depth_lesson) == [8, 50, 85]

fn taught(take map: InnerMap, beetle: Beetle) -> InnerMap {
  map.learn(rescued_ears, beetle, rescued_ears.hear(beetle, ground.lookout, false, Noise {}))
  map
}

test "a lesson is strongest in its own direction, and fades to nothing" {
  before = map_with(twist: 10, doubt: 100)
  map = taught(before, Beetle { bearing: 20, distance: 300, depth: :shallow })
  errors = [-15, 0, 20, 40, 55].map(direction => {
    rescued_ears.lag_from(direction) - map.at(direction).lag
  })

  expect errors == [200, 92, 40, 92, 200]
  expect (map.at(20).doubt, map.at(55).doubt) == (60, 100)
}

test "a deep beetle teaches depth far better than a shallow one" {
  map = map_with(depth_percent: 50)
  expect taught(map, Beetle { bearing: 0, distance: 80, depth: :shallow }).at(0).crispness == 2592
  expect taught(map, Beetle { bearing: 0, distance: 80, depth: :deep }).at(0).crispness == 4440
}

test "an untaught map is wrong all over the pit" (
  seed: u16,
  leans_west: Bool,
  bearing: ground.Bearing,
) {
  var rng = random.new(seed)
  map = InnerMap.untaught(leans_west, edit rng)
  expect 9 <= (map.best_match(rescued_ears.lag_from(bearing)) - bearing).abs() <= 25
}
