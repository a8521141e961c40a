import ./ears { rescued_ears }
import ./inner_map { InnerMap }
import ./maps { map_with }

fn surveyed(map: InnerMap) -> Survey { Survey.of_kit(Kit { ears: rescued_ears, map }) }

test "a true map reaches everywhere" {
  seen = surveyed(map_with())
  expect seen.readiness() == 100 and seen.mean_error() == 0.0
}

test "a map that's 6 degrees out reaches about 2 meters" {
  // A paw's 22 cm covers 6 degrees up to 210 cm. That's 5 or 6 of the 15 wild distances.
  seen = surveyed(map_with(twist: 6))
  expect seen.rays.all(ray => ray.believed == ray.bearing + 6 and ray.reach(:deep) is 200..=210)
  expect seen.mean_error() == 6.0 and 33 <= seen.readiness() <= 40
}

test "each depth has its own reach" {
  seen = surveyed(map_with(depth_percent: 75))
  expect Depth.all.map(depth => seen.percent_in_reach(depth)) == [100, 100, 0]
  expect seen.readiness() == 66
}
