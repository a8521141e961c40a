import test_tabs { BrowserTab, becomes_true, css, wait }
import ./helpers {
  aim_at, fast_forward, has_no_save, has_saved, news, open_game, press_sand, put_save, shows_lesson,
  tally, tap_sand,
}
import ./rules/game { Game }
import ./rules/games { burying, itri_after }
import ./rules/keepers { Keeper }

with test_tabs

fn open_phone(saved: Game? = none) -> BrowserTab {
  tab = open_game(saved: saved)
  tab.resize(390, 800)
  tab
}

fn aimed_place(tab: BrowserTab) -> Text { tab.texts(css(".lesson-figures b")).join("") }

fn has_no_aim(tab: BrowserTab) -> Bool {
  tab.count(css(".lesson-figures")) == 0 and not tab.is_visible("Bury here")
}

test "a tap only aims, and a double tap on Bury here buries one beetle" {
  set_time_limit(120s)
  tab = open_phone()
  tap_sand(tab, 0.0, 150.0)
  wait(2s)
  expect shows_lesson(tab, 77, "5% ready, 16.1° off") and tally(tab) == [0, 0, 0, 6]
  expect has_no_save(tab)

  tap_sand(tab, 0.0, 120.0)
  button = tab.bounding_box("Bury here")
  for _ in 0..2 {
    tab.finger_down(css("main"), button.x + button.width / 2.0, button.y + button.height / 2.0)
    tab.finger_up()
  }

  fast_forward(tab, 20s)
  expect tally(tab) == [1, 0, 0, 5] and has_no_aim(tab)
  expect has_saved(tab, itri_after([burying(0, 120)]))
}

test "a change of depth keeps the place, and that very beetle is buried" {
  tab = open_phone()
  tap_sand(tab, -23.0, 187.0)
  tab.tap("Deep")
  expect aimed_place(tab) == "23° west, 1.9 m"
  tab.tap("Bury here")
  expect has_saved(tab, itri_after([burying(-23, 187, depth: :deep)]))
}

test "a tap outside the pit clears the aim, and an interrupted touch leaves it" {
  tab = open_phone()
  tap_sand(tab, 0.0, 150.0)
  tab.finger_down(css("canvas"), 100.0, 190.0)
  tab.finger_move(css("canvas"), 100.0, 185.0)
  tab.cancel_touch()
  expect aimed_place(tab) == "straight ahead, 1.5 m" and tab.is_visible("Bury here")
  tap_sand(tab, 150.0, 200.0)
  expect has_no_aim(tab)
}

test "any move or new kit clears a finger's aim, whichever tab makes it" {
  set_time_limit(120s)
  choices: List<List<Text>> = [
    ["Hand-feed"],
    ["Sleep until dusk", "End the night", "Practice tonight"],
    ["Diary", "Start over", "Take a new kit"],
  ]

  labels = choices[each(0..choices.size)]
  tab = open_phone()
  mover = if each(true, false) { tab } else { open_game() }
  tap_sand(tab, 0.0, 150.0)
  expect tab.is_visible("Bury here")
  for label in labels {
    mover.click(label)
    fast_forward(mover, 4s)
  }

  expect has_no_aim(tab)
  tap_sand(tab, 10.0, 120.0)
  expect aimed_place(tab) == "10° east, 1.2 m" and tab.is_visible("Bury here")
}

test "a tab that missed a move catches up in place of burying, and its aim is gone" {
  tab = open_phone()
  tap_sand(tab, 0.0, 150.0)
  put_save(tab, itri_after([:hand_feed]), is_heard: false)
  tab.tap("Bury here")
  expect has_no_aim(tab) and has_saved(tab, itri_after([:hand_feed]))
}

test "a tap during a hunt leaves no aim for later, and one after the dig aims at once" {
  set_time_limit(120s)
  tab = open_phone()
  tap_sand(tab, 0.0, 120.0)
  tab.tap("Bury here")
  wait(1s)
  tap_sand(tab, 20.0, 150.0)
  expect becomes_true(10s, () => news(tab).starts_with("Caught!")) and has_no_aim(tab)
  tap_sand(tab, 20.0, 150.0)
  expect aimed_place(tab) == "20° east, 1.5 m" and tab.is_visible("Bury here")
  fast_forward(tab, 4s)
  expect aimed_place(tab) == "20° east, 1.5 m"
}

test "a tap at dusk does nothing" {
  tab = open_phone(saved: Keeper.careful.game_at_dusk(2, 2))
  tap_sand(tab, 0.0, 150.0)
  expect has_no_aim(tab)
  tab.tap("Practice tonight")
  expect has_no_aim(tab) and tally(tab) == [0, 0, 0, 6]
}

test "the mouse buries only what's under it, and Bury here only what a finger aimed" {
  tab = open_game()
  tap_sand(tab, 0.0, 150.0)
  press_sand(tab, 150.0, 200.0)
  expect aimed_place(tab) == "straight ahead, 1.5 m" and tab.is_visible("Bury here")
  aim_at(tab, 10.0, 120.0)
  expect aimed_place(tab) == "10° east, 1.2 m" and not tab.is_visible("Bury here")
  press_sand(tab, 10.0, 120.0)
  expect has_saved(tab, itri_after([burying(10, 120)]))
}

test "the keys go on from a finger's aim, and can put it away" {
  tab = open_game()
  tap_sand(tab, 0.0, 150.0)
  tab.press_in(css("canvas"), "escape")
  expect has_no_aim(tab)
  tap_sand(tab, 0.0, 150.0)
  for key in ["right", "enter"] { tab.press_in(css("canvas"), key) }
  expect has_saved(tab, itri_after([burying(5, 150)]))
}
