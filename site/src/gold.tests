import test_tabs { BrowserTab, css, wait }
import ./helpers { aim_at, open_game, sand_color }
import ./rules/forecast
import ./rules/game { Game, altered }
import ./rules/ground { Beetle }
import ./rules/inner_map { InnerMap }
import ./rules/maps { map_with }

with test_tabs

// The edge is brighter than the gold's patch, the pit's markings or the sand.
fn has_solid_edge(tab: BrowserTab, bearing: F64, from_cm: Int, to_cm: Int) -> Bool {
  List.filled_by(2 * (to_cm - from_cm) + 1, step => F64(from_cm) + F64(step) / 2.0).any(cm => {
    color = sand_color(tab, bearing, cm)
    color.r > 205 and color.g > 160 and color.r > color.b + 40
  })
}

test "a depth with no gold has no edge" {
  set_time_limit(120s)
  tab = open_game()
  expect has_solid_edge(tab, 0.0, 150, 160)
  tab.click("Deep")
  wait(2s)
  expect not [-50.0, 5.0, 50.0].any(bearing => has_solid_edge(tab, bearing, 72, 78))
}

// This map is true in the east, and takes every beetle in the west for half as deep as it is.
fn itri_with_deep_gold_in_the_east() -> Game {
  (west, east) = (map_with(depth_percent: 50), map_with())
  map = InnerMap.of(direction => (if direction < 0 { west } else { east }).at(direction))
  altered(Game(2), map: map)
}

test "the edge stops where the gold does" {
  set_time_limit(120s)
  tab = open_game(saved: itri_with_deep_gold_in_the_east())
  tab.click("Deep")
  wait(2s)
  expect has_solid_edge(tab, 40.0, 302, 308) and not has_solid_edge(tab, -40.0, 72, 78)
}

// For each half degree from this bearing eastward, whether a green line passes within 3 cm.
fn dashes(tab: BrowserTab, from_bearing: F64, cm: F64) -> List<Bool> {
  List.filled_by(12, step => {
    [-3.0, -2.0, -1.0, 0.0, 1.0, 2.0, 3.0].any(offset => {
      color = sand_color(tab, from_bearing + F64(step) / 2.0, cm + offset)
      color.g > 150 and color.g > color.r + 10
    })
  })
}

fn is_dashed(tab: BrowserTab, from_bearing: F64, cm: F64) -> Bool {
  marks = dashes(tab, from_bearing, cm)
  marks.has(true) and marks.has(false)
}

// An edge is drawn 5 cm beyond the reach that it marks.
test "a dashed line shows where a find would take the edge, for as long as the aim is there" {
  set_time_limit(120s)
  tab = open_game()
  aim_at(tab, 0.0, 150.0)
  wait(400ms)
  expect is_dashed(tab, -1.0, 195.0)
  tab.hover(css(".caption"))
  wait(400ms)
  expect not dashes(tab, -1.0, 195.0).has(true) and has_solid_edge(tab, 0.0, 150, 160)
}

test "the dashed line is for the chosen depth, and only where there would be gold" {
  set_time_limit(120s)
  tab = open_game()
  aim_at(tab, 0.0, 150.0)
  tab.press("3")
  wait(2s)
  after = forecast.if_found(Game(2).kit(), Beetle { bearing: 0, distance: 150, depth: :deep })
  expect after.rays[4].reach(:deep) == 70 and not dashes(tab, -53.0, 75.0).has(true)
  expect is_dashed(tab, -1.0, F64(after.rays[14].reach(:deep) + 5))
  expect not has_solid_edge(tab, 5.0, 72, 78)
}
