import ./ears { Ears, rescued_ears }
import ./inner_map { InnerMap }
import ./maps { map_with }

fn surveyed(map: InnerMap) -> Survey { Survey.of_kit(Kit { ears: rescued_ears, map }) }

test "a true map reaches everywhere" {
  seen = surveyed(map_with())
  expect seen.readiness() == 100 and seen.mean_error() == 0.0
}

test "a map that's 6 degrees out reaches about 2 meters" {
  // A paw's 22 cm covers 6 degrees up to 210 cm. That's 5 or 6 of the 15 wild distances.
  seen = surveyed(map_with(twist: 6))
  expect seen.rays.all(ray => ray.believed == ray.bearing + 6 and ray.reach(:deep) is 200..=210)
  expect seen.mean_error() == 6.0 and 33 <= seen.readiness() <= 40
}

test "each depth has its own reach" {
  seen = surveyed(map_with(depth_percent: 75))
  expect Depth.all.map(depth => seen.percent_in_reach(depth)) == [100, 100, 0]
  expect seen.readiness() == 66
}

test "the survey shows how grown ears throw a true map off" {
  // These ears stretch each lag by a tenth, and shift it 4 degrees to the west.
  seen = Survey.of_kit(Kit { ears: Ears { west: 85, east: 75 }, map: map_with() })
  expect [0, 14, 28].map(index => seen.rays[index].believed) == [-81, -4, 73]
}

test "readiness is the share of the wild ground, rounded down" {
  // A reach of 270 cm takes in 12 of the 15 wild distances.
  ray = Ray { bearing: 0, believed: 0, reaches: [270, 270, 270] }
  ready = Survey { rays: List.filled(29, ray) }
  nearly = Survey { rays: List.filled(28, ray) + [Ray { ..ray, reaches: [270, 270, 260] }] }
  expect ready.readiness() == 80
  expect nearly.readiness() == 79
}

test "the nearest place at one bearing is enough to count as gold" {
  bare = Ray { bearing: 0, believed: 0, reaches: [70, 70, 70] }
  seen = Survey { rays: List.filled(28, bare) + [Ray { ..bare, reaches: [70, 80, 70] }] }
  expect Depth.all.map(depth => seen.reaches_pit(depth)) == [false, true, false]
}
