// Maps with a known error, for other tests to use.
import ./ears { rescued_ears }
import ./inner_map { InnerMap, Memory }

// With a rescued kit's ears, this map places everything `twist` degrees too far to the east, and at
// `depth_percent` of its depth.
pub fn map_with(twist: Int = 0, depth_percent: Int = 100, doubt: Int = 0) -> InnerMap {
  InnerMap.of(direction => Memory {
    lag: rescued_ears.lag_from(direction - twist),
    crispness: rescued_ears.crispness() * depth_percent / 100,
    doubt,
  })
}
