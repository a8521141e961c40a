import ./ground { Bearing, Depth, lookout }

fn heard(ears: Ears, bearing: Bearing, depth: Depth = :shallow) -> Sound {
  ears.hear(Beetle { bearing, distance: 240, depth }, lookout, false, Noise {})
}

test "the nearer ear hears a rustle first" {
  expect heard(rescued_ears, 30).lag == 600
  expect heard(rescued_ears, 0).lag == 0
  expect heard(rescued_ears, -30).lag == -600
}

test "a deeper beetle is more alike in the two ears, and less distinct" {
  expect heard(rescued_ears, 0) == Sound { lag: 0, gap: 800, range: 240, blur: 32 }
  expect heard(rescued_ears, 0, :deep) == Sound { lag: 0, gap: 200, range: 240, blur: 68 }
}

test "hunger blurs a sound" {
  beetle = Beetle { bearing: 0, distance: 240, depth: :shallow }
  expect rescued_ears.hear(beetle, lookout, true, Noise {}).blur == 47
}

test "the same beetle sounds a little different to grown ears" {
  expect heard(rescued_ears.grown(8, 8), 30).lag == 624
  expect heard(rescued_ears.grown(8, 8), 30).gap == 832
  expect heard(rescued_ears.grown(5, 9), 0).lag == 32
}

expect Ears { west: 148, east: 140 }.grown(9, 9) == Ears { west: 150, east: 149 }
