import test_tabs { css, wait }
import ./helpers { diary_rows, fast_forward, news, open_game, press_sand, tally }
import ./rules/games { burying, itri_after, released_itri }

with test_tabs

test "the diary keeps catches, misses and hand-fed meals apart" {
  (near, far) = (burying(10, 80), burying(-60, 300))
  moves = [far, far, :hand_feed, near, near, near, :sleep, :begin(:practice), far, :sleep]
  tab = open_game(saved: itri_after(moves))
  tab.click("Diary")
  wait(400ms)
  expect diary_rows(tab) == ["1 Practice 60 and 60 mm 3 2 1", "2 Practice 69 and 65 mm 0 1 0"]
  expect tab.bounding_box(css("table")).width < tab.bounding_box(css("dialog")).width
}

test "two presses on the diary's Night put the last night first" {
  tab = open_game(saved: released_itri())
  tab.click("Diary")
  wait(400ms)
  for _ in 0..2 { tab.click("Night") }
  rows = diary_rows(tab)
  expect rows.map(row => row.first_bytes(2)).join("") == "7 6 5 4 3 2 1 "
  expect rows[0] == "7 Trial 110 and 93 mm 10 0 0"
}

test "starting over asks first, and drops a hunt that's under way" {
  tab = open_game()
  press_sand(tab, 10.0, 120.0)
  for label in ["Diary", "Start over", "Cancel"] { tab.click(label) }
  expect news(tab) == "Something rustles under the sand."

  for label in ["Diary", "Start over", "Take a new kit"] { tab.click(label) }
  fast_forward(tab, 10s)
  expect news(tab).starts_with("Tiziri is an orphan") and tally(tab) == [0, 0, 0, 6]
}

test "Fast plays a hunt in a third of the time" {
  tab = open_game()
  tab.click("Fast")
  press_sand(tab, 10.0, 120.0)
  wait(2400ms)
  expect tally(tab) == [1, 0, 0, 5]
}

test "sound starts off, and a hunt plays through with it on" {
  tab = open_game()
  expect tab.attribute("Sound", "aria-pressed") == "false"
  tab.click("Sound")
  press_sand(tab, 10.0, 120.0)
  fast_forward(tab, 10s)
  expect tab.attribute("Sound", "aria-pressed") == "true" and tally(tab) == [1, 0, 0, 5]
}

test "the shortcuts work, except behind the guide" {
  tab = open_game()
  tab.press("?")
  tab.press("h")
  tab.click("Back to the sand")
  expect tally(tab) == [0, 0, 0, 6]

  tab.press("h")
  tab.press("3")
  expect tally(tab) == [0, 0, 1, 5] and tab.attribute("Deep", "aria-pressed") == "true"
}

test "the guide explains the forecasts and a finger's aim" {
  tab = open_game()
  tab.click("Guide")
  for words in [
    "chance of a find",
    "If found",
    "dashed line",
    "After a sleep",
    "chance of going home",
    "recommended from 50%",
    "Bury here",
    "Five nights is good keeping.",
  ] {
    expect tab.has_text(css(".guide"), words)
  }
}

test "nothing that a person does at random breaks the page" {
  set_time_limit(120s)
  open_game().run_random_steps(60)
}
