import test_tabs { BrowserTab, css, wait }
import ../helpers { give_lesson, open_game, press_sand }
import ../rules/game { Game, altered }
import ../rules/inner_map { InnerMap }
import ../rules/maps { map_with }

with test_tabs

fn open_with(map: InnerMap) -> BrowserTab { open_game(saved: altered(Game(2), map: map)) }

// Where the rustle begins in one ear's trace.
fn onset(tab: BrowserTab, ear: Int) -> F64? {
  points = try tab.attribute(css(".trace:nth-of-type({ear})"), "points")
  points.split(' ').list()[1].cut(',').0.to_float()
}

test "the notebook shows what each ear heard, and what the kit made of it" {
  tab = open_with(map_with(twist: 12, depth_percent: 50))
  press_sand(tab, -30.0, 310.0)
  wait(1200ms)

  // The true lag is 60 µs and the true gap 8 dB. This listen's noise adds 1.4 µs and takes 0.2 dB.
  expect tab.texts(css(".reading dt"))
    == ["West first by 61.4 µs", "Lower ear +7.8 dB", "Fan ±3.7°"]
  expect tab.texts(css(".reading dd")) == ["19° west", "3 cm deep", "sure enough"]
  expect onset(tab, 1) == 114.4 and onset(tab, 2) == 141.6
}

test "the threads bend the way that the map is wrong, until a find combs them" {
  tab = open_with(map_with(twist: 4))
  expect tab.texts(css(".inner-map output")) == ["4.0° off"]
  expect tab.attribute(css("[data-bearing='0']"), "cx") == "8.2"
  expect tab.count(css(".inner-map .near")) == 15
  give_lesson(tab, 0.0, 250.0)

  // These are the threads from 30° west to 20° east. The next ends at 34°, where the lesson has
  // faded.
  expect tab.count(css(".inner-map .true")) == 6
}

test "readiness is given for each depth" {
  tab = open_with(map_with(depth_percent: 75))
  expect tab.texts(css(".gauge b")) == ["100%", "100%", "0%"]
  expect tab.texts(css(".readiness output")) == ["66%"]
}
