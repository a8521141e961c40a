import test_tabs { BrowserTab, becomes_true, css, wait }
import ./helpers { advice, fast_forward, news, notebook, open_game, tally }
import ./rules/game { Game, altered }
import ./rules/keepers { Keeper }
import ./rules/night { Night, Turn }

with test_tabs

test "a well taught kit feeds itself through a trial, and goes home" {
  set_time_limit(120s)
  tab = open_game(saved: Keeper.careful.game_at_dusk(34, 5))
  expect tab.texts(css("button.primary")) == ["Hold the trial"]
  tab.click("Hold the trial")
  fast_forward(tab, 80s)
  expect tally(tab) == [9, 1, 0, 0]
  expect tab.texts(css(".trial-count")) == ["9 unaided catches · 8 needed"]
  expect tab.texts(css(".ending *")) == ["Itri goes home", "Released on night 5"]

  for label in ["Rescue another kit", "Take a new kit"] { tab.double_click(label) }
  expect news(tab).starts_with("Tiziri is an orphan") and tab.count(css(".ending")) == 0
}

test "an untaught kit's trial waits for it to be fed" {
  set_time_limit(120s)
  tab = open_game(saved: Keeper.doting.game_at_dusk(2, 2))
  expect tab.texts(css("button.primary")) == ["Practice tonight"]
  tab.click("Hold the trial")
  fast_forward(tab, 30s)
  expect tally(tab) == [0, 2, 0, 8]
  tab.click("Hand-feed")
  fast_forward(tab, 13s)
  expect tally(tab) == [0, 3, 1, 6]
}

test "seven catches and a hand-fed meal don't make eight" {
  set_time_limit(120s)
  turns = List.filled(7, Turn.hunted(:caught)) + List.filled(2, Turn.hunted(:dug_wide))
  tonight = Night { ..Game(2).tonight, plan: :trial, turns }
  tab = open_game(saved: altered(Game(2), belly: 0, tonight: tonight))
  tab.click("Hand-feed")
  fast_forward(tab, 4s)
  expect news(tab) == "Itri caught 7 of 10 unaided, and stays with you for now."
  expect tab.texts(css(".trial-count"))
    == ["7 unaided catches · 8 needed · 1 hand-fed, not counted"]
  expect tab.count(css(".ending")) == 0

  tab.click("Sleep until dusk")
  fast_forward(tab, 5s)
  expect tab.is_visible("Night 2 · Dusk")
}

test "a second tab follows a trial without hurrying it along" {
  set_time_limit(120s)
  tab = open_game(saved: Keeper.careful.game_at_dusk(2, 7))
  other = open_game()
  tab.click("Hold the trial")
  wait(2s)
  expect tally(tab) == [0, 0, 0, 10] and tally(other) == [1, 0, 0, 9]

  tab.close()
  other.click("Carry on here")
  expect becomes_true(10s, () => tally(other) == [2, 0, 0, 8])
}

test "a tab that was following runs the trial that it begins" {
  set_time_limit(120s)
  (tab, other) = (open_game(), open_game())
  for label in ["Sleep until dusk", "End the night"] { other.click(label) }
  wait(4s)
  tab.click("Hold the trial")
  wait(1s)
  expect not tab.is_visible("Carry on here") and other.is_visible("Carry on here")
  expect tally(other)[3] == 9
}

fn hold_itris_last_trial_for_three_catches() -> BrowserTab {
  tab = open_game(saved: Keeper.careful.game_at_dusk(2, 7))
  expect tab.is_visible("Chance of going home tonight: 97%")
  tab.click("Hold the trial")
  expect becomes_true(30s, () => tally(tab) == [3, 0, 0, 7])
  tab
}

fn expect_itri_went_home(tab: BrowserTab) {
  expect news(tab) == "Itri caught 10 of 10 unaided, and doesn't need you any more."
  expect advice(tab) == "That was the whole idea." and notebook(tab) == ["0.9° off", "100%"]
}

test "a trial goes on by itself after a reload, and ends just as it does with none" {
  set_time_limit(120s)
  tab = hold_itris_last_trial_for_three_catches()
  if each(true, false) { tab.reload() }
  fast_forward(tab, 70s)
  expect_itri_went_home(tab)
}

test "a trial goes on behind a link's question, and a no leaves the kit released" {
  set_time_limit(120s)
  tab = hold_itris_last_trial_for_three_catches()
  tab.visit("/?kit=7")
  fast_forward(tab, 70s)
  expect tab.is_visible("Start over with kit 7?")
  expect_itri_went_home(tab)

  tab.click("Cancel")
  expect tab.is_visible("Itri goes home") and tab.address() == "/"
}

test "a half-taught kit fails its trial, and keeps what its finds taught it" {
  set_time_limit(120s)
  tab = open_game(saved: Keeper.careful.game_at_dusk(2, 4))
  tab.click("Hold the trial")
  for _ in 0..12 {
    fast_forward(tab, 10s)
    if tab.is_visible("Famished") and tab.is_visible("Hand-feed") { tab.click("Hand-feed") }
  }

  expect tally(tab) == [3, 6, 1, 0] and notebook(tab) == ["4.1° off", "72%"]
  expect news(tab) == "Itri caught 3 of 10 unaided, and stays with you for now."
  expect advice(tab) == "Sleep, and then practice where the gold runs short."
}
