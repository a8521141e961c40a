expect lookout.toward(0, 100) == Spot { east: 0, south: 100 }
expect lookout.toward(-30, 200) == Spot { east: -100, south: 173 }
expect Spot { east: 10, south: 10 }.distance_to(Spot { east: 40, south: 50 }) == 50
expect Spot { east: 10, south: 10 }.bearing_to(Spot { east: 60, south: 60 }) == 45

test "a beetle lies at its bearing and distance" (beetle: Beetle) {
  expect lookout.bearing_to(beetle.spot()) == beetle.bearing
  expect (lookout.distance_to(beetle.spot()) - beetle.distance).abs() <= 1
}

test "every place in the pit is measured truly, which the proof about misleading lessons needs" {
  for bearing in -70..=70 {
    for distance in 80..=300 {
      for depth in Depth.all {
        expect Beetle { bearing, distance, depth }.is_measured_truly()
      }
    }
  }
}

test "a hole has to be both near enough and deep enough" {
  beetle = Beetle { bearing: 0, distance: 200, depth: :deep }
  expect Hole { spot: Spot { east: 22, south: 200 }, depth: 20 }.uncovers(beetle)
  expect Hole { spot: Spot { east: 0, south: 200 }, depth: 40 }.uncovers(beetle)
  expect not Hole { spot: Spot { east: 22, south: 201 }, depth: 20 }.uncovers(beetle)
  expect not Hole { spot: Spot { east: 0, south: 200 }, depth: 19 }.uncovers(beetle)
}
