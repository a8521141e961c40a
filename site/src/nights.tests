import test_tabs { css, wait }
import ./helpers {
  advice, fast_forward, give_lesson, is_gold, news, open_game, press_sand, sand_color, tally,
}
import ./rules/game { Game }
import ./rules/games { burying, itri_after }
import ./rules/ground { Beetle, lookout }
import ./rules/keepers { Keeper }

with test_tabs

test "a catch isn't given away before the kit has dug" {
  set_time_limit(120s)
  tab = open_game()
  press_sand(tab, 10.0, 160.0)
  wait(3s)
  expect tally(tab) == [0, 0, 0, 6] and not is_gold(tab, 15.0, 185.0)
  expect tab.is_disabled("Hand-feed") and tab.is_disabled("Sleep until dusk")
  wait(8s)
  expect tally(tab) == [1, 0, 0, 5] and tab.is_visible("Full") and is_gold(tab, 15.0, 185.0)
}

test "a starving kit has to be hand-fed, which costs one beetle and teaches nothing" {
  set_time_limit(120s)
  tab = open_game()
  give_lesson(tab, -50.0, 280.0)
  expect tab.is_visible("Hungry") and tab.count(css(".belly .filled")) == 1
  tab.click("Deep")
  give_lesson(tab, 50.0, 280.0)
  expect news(tab) == "The beetle went still before Itri was sure enough to dig."
  expect advice(tab).starts_with("Itri is too hungry to hunt")

  give_lesson(tab, 10.0, 100.0)
  expect tally(tab) == [0, 2, 0, 4]
  tab.double_click("Hand-feed")
  tab.click("Shallow")
  wait(2s)
  expect tally(tab) == [0, 2, 1, 3] and tab.is_visible("Full")
  expect is_gold(tab, 10.0, 150.0) and not is_gold(tab, 10.0, 195.0)
}

test "the gold is for the chosen depth, and a deeper beetle is dug short" {
  set_time_limit(120s)
  tab = open_game()
  expect is_gold(tab, -20.0, 90.0)
  tab.click("Deep")
  wait(2s)
  expect not is_gold(tab, -20.0, 90.0)
  give_lesson(tab, -20.0, 90.0)
  expect news(tab) == "Right place, but Itri stopped at 18 cm of 24."
}

test "ending a night early asks first, and the ears grow by dusk" {
  set_time_limit(120s)
  tab = open_game()
  tab.click("Sleep until dusk")
  tab.press("escape")
  expect tab.is_visible("Night 1 · Practice")

  tab.click("Sleep until dusk")
  tab.click("End the night")
  wait(4s)
  expect tab.is_visible("Night 2 · Dusk")
  expect news(tab) == "Itri's ears grew: the west by 9 mm, and the east by 5."
  expect tab.texts(css(".hearing text")) == ["West", "69 mm", "East", "65 mm"]
  give_lesson(tab, 10.0, 100.0)
  tab.click("Practice tonight")
  expect tab.is_visible("Night 2 · Practice") and tally(tab) == [0, 0, 0, 6]
}

test "a night has six beetles, and a double press sleeps only once" {
  set_time_limit(120s)
  tab = open_game()
  for _ in 0..7 { give_lesson(tab, 10.0, 90.0) }
  expect tally(tab) == [6, 0, 0, 0] and advice(tab).starts_with("That was the last beetle.")
  tab.double_click("Sleep until dusk")
  wait(8s)
  expect tab.is_visible("Night 2 · Dusk")
}

test "the day smooths over the night's holes" {
  set_time_limit(120s)
  var played = Game(2)
  done = played.play(:bury(Beetle { bearing: 10, distance: 160, depth: :shallow }))
  spot = done?.hole?.spot else panic("the kit didn't dig")
  (bearing, cm) = (F64(lookout.bearing_to(spot)), F64(lookout.distance_to(spot)))

  tab = open_game()
  give_lesson(tab, 10.0, 160.0)
  expect sand_color(tab, bearing, cm).r < 70
  for label in ["Sleep until dusk", "End the night"] { tab.click(label) }
  fast_forward(tab, 6s)
  expect sand_color(tab, bearing, cm).r > 120
}

test "even one unused beetle is asked about" {
  tab = open_game(saved: itri_after(List.filled(5, burying(10, 80))))
  tab.click("Sleep until dusk")
  expect tab.is_visible("You still have 1 beetle, which won't keep until tomorrow.")
}

test "the ears are called fully grown only once both have stopped" {
  set_time_limit(120s)
  tab = open_game(saved: Keeper.doting.game_at_dusk(2, 14))
  expect news(tab).starts_with("Itri's ears grew: the west by 0 mm, and the east by ")
  expect news(open_game(saved: Keeper.doting.game_at_dusk(2, 20))) == "Itri's ears are fully grown."
}
