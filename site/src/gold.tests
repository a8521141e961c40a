import json
import test_tabs { BrowserTab, wait }
import ./helpers { open_game, sand_color }
import ./rules/game { Game }
import ./rules/inner_map { InnerMap }
import ./rules/maps { map_with }

with test_tabs

// The edge is brighter than the gold's patch, the pit's markings or the sand.
fn has_solid_edge(tab: BrowserTab, bearing: F64, from_cm: Int, to_cm: Int) -> Bool {
  List.filled_by(2 * (to_cm - from_cm) + 1, step => F64(from_cm) + F64(step) / 2.0).any(cm => {
    color = sand_color(tab, bearing, cm)
    color.r > 205 and color.g > 160 and color.r > color.b + 40
  })
}

test "a depth with no gold has no edge" {
  set_time_limit(120s)
  tab = open_game()
  expect has_solid_edge(tab, 0.0, 150, 160)
  tab.click("Deep")
  wait(2s)
  expect not [-50.0, 5.0, 50.0].any(bearing => has_solid_edge(tab, bearing, 72, 78))
}

// This map is true in the east, and takes every beetle in the west for half as deep as it is.
fn with_deep_gold_in_the_east() -> Game {
  (west, east) = (map_with(depth_percent: 50), map_with())
  map = InnerMap.of(direction => (if direction < 0 { west } else { east }).at(direction))
  saved = json.encode(Game(2)).replace(json.encode(Game(2).map), json.encode(map))
  json.decode<Game>(saved) catch _ { panic("the save can't be read") }
}

test "the edge stops where the gold does" {
  set_time_limit(120s)
  tab = open_game(saved: with_deep_gold_in_the_east())
  tab.click("Deep")
  wait(2s)
  expect has_solid_edge(tab, 40.0, 302, 308) and not has_solid_edge(tab, -40.0, 72, 78)
}
