// The wild beetles of a trial night.
import random { Rng }
import ./ground { Beetle, Depth, farthest, widest_bearing }

pub const count = 10

// Wild beetles keep well away from a fox.
pub const nearest = 160

const depths: List<Depth> = [
  :shallow, :shallow, :shallow, :middling, :middling, :middling, :deep, :deep, :deep, :deep,
]

// Each tenth of the pit's width has one beetle, so a kit can't pass by knowing just one side.
pub fn beetles(edit rng: Rng) -> List<Beetle> {
  claim result.size == 10
  claim every beetle in result { beetle.distance >= 160 }

  share = 2 * widest_bearing / count
  var found = List<Beetle>()
  for index, depth in rng.sample(depths, count) {
    bearing = index * share + rng.below(share) - widest_bearing
    found.push(Beetle { bearing, distance: rng.between(nearest, farthest), depth })
  }

  rng.shuffle(edit found)
  found
}

test "wild beetles come from every side and every depth" (seed: u16) {
  var rng = random.new(seed)
  found = beetles(edit rng)
  expect found.map(beetle => (beetle.bearing + 70) / 14).sorted() == [0, 1, 2, 3, 4, 5, 6, 7, 8, 9]
  expect Depth.all.map(depth => found.count(beetle => beetle.depth == depth)) == [3, 3, 4]
  expect found.all(beetle => beetle.distance >= 160)
}

test "no side of the pit is spared any depth" {
  var rng = random.new(1), seen = Set<(Int, Depth)>()
  for _ in 0..50 {
    for beetle in beetles(edit rng) { _ = seen.add(((beetle.bearing + 70) / 14, beetle.depth)) }
  }

  expect seen.size == 30
}
