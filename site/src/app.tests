import random
import test_tabs { BrowserTab, becomes_true, css, wait }
import ./rules/game { Game }
import ./rules/ground { Beetle, Depth, lookout }
import ./rules/hunt { no_noise }
import ./helpers {
  aim_at, fast_forward, figures, give_lesson, has_no_save, has_saved, is_gold, news, notebook,
  open_game, pixel_of, press_sand, sand_color, tally,
}
import ./rules/games { itri_after }

with test_tabs

test "the page opens on the kit at its lookout, with a small patch of gold" {
  tab = open_game()
  expect news(tab) == "Itri is an orphan, and digs in all the wrong places."
  expect sand_color(tab, 180.0, 64.0).r == 0xf3
  expect is_gold(tab, 10.0, 150.0) and not is_gold(tab, 10.0, 195.0)
}

test "a find spreads the gold in its own direction, and nowhere else" {
  tab = open_game()
  give_lesson(tab, 10.0, 160.0)
  expect news(tab) == "Caught! Itri's map is corrected around 10° east."
  expect is_gold(tab, 10.0, 195.0) and not is_gold(tab, -50.0, 120.0)
}

test "an unsure kit listens again, digs where its fan points, and learns nothing from a miss" {
  set_time_limit(120s)
  tab = open_game()
  press_sand(tab, 0.0, 300.0)
  expect becomes_true(2s, () => news(tab) == "Itri places it 13° west.")
  expect tab.is_visible("The fan is too wide to dig.")

  // The first fan spreads 17.7° to each side.
  wait(400ms)
  expect [-34.0, -28.0, 2.0, 8.0].map(bearing => sand_color(tab, bearing, 220.0).b > 95)
    == [false, true, true, false]
  expect becomes_true(5s, () => tab.is_visible("The fan is narrow enough to dig."))

  // The hole is 44 cm west of the beetle, inside the last fan.
  wait(8s)
  expect news(tab) == "Itri dug 44 cm wide, and learned nothing."
  expect sand_color(tab, -6.0, 250.0).g > 90 and sand_color(tab, 6.0, 250.0).g < 60
  expect not is_gold(tab, 10.0, 195.0)
}

test "the hole is left where the kit dug, and not where the beetle was" {
  dug = Game(2).kit().hunt(Beetle { bearing: 10, distance: 160, depth: :shallow }, no_noise).hole
  spot = dug?.spot else panic("the kit didn't dig")
  tab = open_game()
  give_lesson(tab, 10.0, 160.0)
  expect sand_color(tab, F64(lookout.bearing_to(spot)), F64(lookout.distance_to(spot))).r < 70
  expect sand_color(tab, 10.0, 160.0).r > 120
}

test "aiming tells what a find there would teach" {
  tab = open_game()
  aim_at(tab, -30.0, 310.0)
  expect figures(tab) == [
    "30° west, 3.0 m",
    "A find corrects aim 80%, depth 8%",
    "Chance of a find: 0%",
    "If found: 16% ready, 12.8° off",
  ]
  tab.hover(css(".caption"))
  expect tab.count(css(".lesson-figures")) == 0
}

test "a press outside the pit or during a hunt buries nothing" {
  tab = open_game()
  press_sand(tab, 90.0, 200.0)
  expect news(tab).starts_with("Itri is an orphan")
  press_sand(tab, 10.0, 120.0)
  give_lesson(tab, -60.0, 300.0)
  expect news(tab) == "Caught! Itri's map is corrected around 10° east."
}

test "a beetle can be buried with the keyboard" {
  tab = open_game()
  for key in ["right", "right", "left", "down"] { tab.press_in(css("canvas"), key) }
  expect tab.is_visible("5° east, 1.3 m")
  tab.press("enter")
  expect becomes_true(11s, () => news(tab) == "Caught! Itri's map is corrected around 5° east.")
}

test "the keyboard can aim between its large steps" {
  tab = open_game()
  for key in ["right", "shift+right", "shift+right"] { tab.press_in(css("canvas"), key) }
  expect tab.texts(css(".lesson-figures b")) == ["7° east, 1.2 m"]
}

// Presses a key for each whole step, and with Shift for each of what's left.
fn move_aim(tab: BrowserTab, key: Str, amount: Int, step: Int) {
  for _ in 0..amount / step { tab.press(key) }
  for _ in 0..amount % step { tab.press("shift+{key}") }
}

// Each beetle takes a few seconds in a browser, so only eight are drawn.
test "the keyboard can bury any beetle" {
  set_time_limit(120s)
  var rng = random.new(each(1..=8))
  beetle = Beetle {
    bearing: rng.between(-70, 70),
    distance: rng.between(80, 300),
    depth: Depth.all[rng.below(3)],
  }

  tab = open_game()
  tab.press("{Int(beetle.depth) + 1}")
  aim_at(tab, F64(beetle.bearing), F64(beetle.distance))
  figures_by_mouse = figures(tab)
  tab.hover(css(".caption"))

  tab.press_in(css("canvas"), "enter")
  farther = beetle.distance - 120
  move_aim(tab, if beetle.bearing < 0 { "left" } else { "right" }, beetle.bearing.abs(), 5)
  move_aim(tab, if farther < 0 { "up" } else { "down" }, farther.abs(), 10)
  expect figures(tab) == figures_by_mouse

  tab.press("enter")
  expect has_saved(tab, itri_after([:bury(beetle)]))
}

test "the keyboard can put the aim away" {
  tab = open_game()
  tab.press_in(css("canvas"), "down")
  expect tab.count(css(".lesson-figures")) == 1
  tab.press("escape")
  expect tab.count(css(".lesson-figures")) == 0
}

test "a tap aims a beetle to bury, and an interrupted touch doesn't" {
  set_time_limit(120s)
  tab = open_game()
  (x, y) = pixel_of(tab, 10.0, 120.0)
  tab.finger_down(css("canvas"), x, y)
  tab.cancel_touch()
  expect news(tab).starts_with("Itri is an orphan") and tab.count(css(".lesson-figures")) == 0

  tab.finger_down(css("canvas"), x, y)
  tab.finger_up()
  tab.tap("Bury here")
  wait(11s)
  expect news(tab).starts_with("Caught!") and tab.count(css(".lesson-figures")) == 0
}

test "the page fits a phone, where a press lands in the same place" {
  tab = open_game()
  tab.resize(360, 740)
  give_lesson(tab, 0.0, 120.0)
  expect news(tab) == "Caught! Itri's map is corrected straight ahead."
  expect not tab.overflows_horizontally(css("html"))
}

test "the arrow keys stop at the pit's corners" {
  set_time_limit(120s)
  tab = open_game()
  tab.focus(css("canvas"))
  for key in ["right", "down"] {
    for _ in 0..20 { tab.press(key) }
  }

  expect figures(tab) == [
    "70° east, 3.0 m",
    "A find corrects aim 80%, depth 8%",
    "Chance of a find: 0%",
    "If found: 2% ready, 15.9° off",
  ]

  for key in ["left", "up"] {
    for _ in 0..40 { tab.press(key) }
  }

  expect figures(tab) == [
    "70° west, 0.8 m",
    "A find corrects aim 12%, depth 8%",
    "Chance of a find: 100%",
    "If found: 0% ready, 16.6° off",
  ]
}

// This is the first lesson that README.md shows.
test "Space aims and then buries, and the catch leaves the kit too full to be hand-fed" {
  set_time_limit(120s)
  tab = open_game()
  expect notebook(tab) == ["17.3° off", "0%"]
  for key in ["tab", "space"] { tab.press(key) }
  expect figures(tab) == [
    "straight ahead, 1.2 m",
    "A find corrects aim 24%, depth 8%",
    "Chance of a find: 100%",
    "If found: 3% ready, 16.4° off",
  ]

  expect has_no_save(tab)
  tab.press("ctrl+right")
  expect figures(tab)[0] == "straight ahead, 1.2 m"

  tab.press("space")
  fast_forward(tab, 10s)
  expect news(tab) == "Caught! Itri's map is corrected straight ahead."
  expect notebook(tab) == ["16.3° off", "4%"] and tab.texts(css(".belly")) == ["Full"]
  expect tab.is_disabled("Hand-feed")
  tab.press("h")
  expect tally(tab) == [1, 0, 0, 5]
}

test "a held Enter only aims, and F turns Fast on and off" {
  tab = open_game()
  tab.focus(css("canvas"))
  tab.key_down("enter")
  for _ in 0..10 {
    wait(200ms)
    tab.key_repeat("enter")
  }

  tab.key_up("enter")
  expect figures(tab)[0] == "straight ahead, 1.2 m"
  expect tally(tab) == [0, 0, 0, 6] and has_no_save(tab)
  for is_on in [true, false] {
    tab.press("f")
    expect tab.attribute("Fast", "aria-pressed") == "{is_on}"
  }
}
