import test_tabs { BrowserTab, css, wait }
import ./helpers {
  aim_at, chance_of_find, fast_forward, give_lesson, has_no_save, has_saved, news, notebook,
  open_game, percent_after, put_save, shows_lesson,
}
import ./rules/ears { Ears }
import ./rules/forecast
import ./rules/game { altered }
import ./rules/games { anzar_on_night_4, burying, itri_after, released_itri }
import ./rules/keepers { Keeper }
import ./rules/night { Night }

with test_tabs

test "aiming gives the chance of a find and what it would gain, and saves nothing" {
  tab = open_game()
  aim_at(tab, 0.0, 120.0)
  expect shows_lesson(tab, 100, "3% ready, 16.4° off")
  aim_at(tab, 0.0, 150.0)
  expect shows_lesson(tab, 77, "5% ready, 16.1° off")
  aim_at(tab, 0.0, 300.0)
  expect shows_lesson(tab, 0, "20% ready, 14.1° off")

  expect notebook(tab) == ["17.3° off", "0%"]
  expect tab.is_visible("After a sleep: 0%")
  expect has_no_save(tab)
}

test "a lesson's figures follow the depth" {
  tab = open_game()
  aim_at(tab, 0.0, 150.0)
  tab.press("2")
  expect shows_lesson(tab, 66, "9% ready, 16.1° off")
  tab.press("3")
  expect shows_lesson(tab, 0, "9% ready, 16.1° off")
}

test "hunger lowers the chance of a find, and a meal restores the very same figure" {
  set_time_limit(120s)
  tab = open_game()
  aim_at(tab, 0.0, 150.0)
  at_first = chance_of_find(tab)
  give_lesson(tab, 0.0, 300.0)
  expect news(tab) == "Itri dug 44 cm wide, and learned nothing." and tab.is_visible("Hungry")
  aim_at(tab, 0.0, 150.0)
  expect shows_lesson(tab, 66, "5% ready, 16.1° off")

  tab.press("h")
  wait(2s)
  expect chance_of_find(tab) == at_first
}

test "a beetle well inside the gold can still be a gamble" {
  tab = open_game(saved: Keeper.careful.game_at_dusk(2, 4))
  for label in ["Practice tonight", "Deep"] { tab.click(label) }
  aim_at(tab, 0.0, 200.0)
  expect shows_lesson(tab, 60, "40% ready, 7.3° off")
}

test "a lesson's figures come into a status that a screen reader is already watching" {
  tab = open_game()
  status = css(".stage [role='status']")
  expect tab.count(css(".stage:has([role='status'])")) == 1 and not tab.has_text(status, "Chance")
  tab.press_in(css("canvas"), "enter")
  expect tab.has_text(status, "Chance of a find: 100%")
  expect tab.has_text(status, "If found: 3% ready, 16.4° off")
}

test "the notebook gives the range of tomorrow's readiness, and a sleep lands in it" {
  set_time_limit(120s)
  tab = open_game(saved: Keeper.careful.game_at_dusk(2, 4))
  expect tab.texts(css(".readiness output")) == ["18%"]
  expect tab.texts(css(".readiness .forecast")) == ["After a sleep: 15–27%"]
  for label in ["Practice tonight", "Sleep until dusk", "End the night"] { tab.click(label) }
  fast_forward(tab, 4s)
  expect tab.texts(css(".readiness output")) == ["20%"]
}

test "tomorrow's range follows a find" {
  tab = open_game()
  give_lesson(tab, 10.0, 160.0)
  played = itri_after([burying(10, 160)])
  outlook = forecast.after_sleep(played.tonight.ears, played.map, played.leans_west)
  expect tab.is_visible("After a sleep: {outlook.least}–{outlook.most}%")
}

test "fully grown ears leave one figure for tomorrow" {
  dusk = Keeper.careful.game_at_dusk(2, 4)
  tonight = Night { ..dusk.tonight, ears: Ears { west: 150, east: 150 } }
  tab = open_game(saved: altered(dusk, tonight: tonight))
  expect tab.texts(css(".readiness output")) == ["18%"] and tab.is_visible("After a sleep: 18%")
}

test "a kit that has gone home has no tomorrow in the notebook" {
  tab = open_game(saved: released_itri())
  expect tab.is_visible("Itri goes home") and tab.count(css(".forecast")) == 0
}

fn chance_of_going_home(tab: BrowserTab) -> Int {
  percent_after(tab, "Chance of going home tonight: ")
}

test "practice is recommended for a kit that would probably fail, though the trial may be held" {
  tab = open_game(saved: Keeper.careful.game_at_dusk(2, 4))
  expect (chance_of_going_home(tab) - 7).abs() <= 10
  expect tab.texts(css("button.primary")) == ["Practice tonight"]
  tab.click("Hold the trial")
  expect tab.is_visible("Night 4 · Trial")
  expect tab.texts(css(".forecast")) == ["After a sleep: 15–27%"]
}

test "the trial is recommended for a kit that would probably pass, whatever its luck will be" {
  set_time_limit(120s)
  dusk = Keeper.careful.game_at_dusk(3, 5)
  tab = open_game(saved: dusk)
  expect news(tab).starts_with("Tiziri") and tab.texts(css(".readiness output")) == ["68%"]
  expect tab.is_visible("After a sleep: 48–64%") and (chance_of_going_home(tab) - 65).abs() <= 10
  expect tab.texts(css("button.primary")) == ["Hold the trial"]
  expect has_saved(tab, dusk)

  figures = tab.texts(css(".forecast"))
  tab.reload()
  expect tab.texts(css(".forecast")) == figures
  put_save(tab, altered(dusk, kit_number: 4))
  tab.reload()
  expect news(tab).starts_with("Anzar") and tab.texts(css(".forecast")) == figures
}

test "the trial's chance follows another tab from one dusk to the next" {
  tab = open_game(saved: Keeper.careful.game_at_dusk(3, 4))
  expect tab.texts(css("button.primary")) == ["Practice tonight"]
  put_save(tab, Keeper.careful.game_at_dusk(3, 5))
  expect (chance_of_going_home(tab) - 65).abs() <= 10
  expect tab.texts(css("button.primary")) == ["Hold the trial"]
}

test "a beetle that Anzar is sure to find is still a good bet once he has caught it" {
  set_time_limit(120s)
  tab = open_game(saved: anzar_on_night_4())
  aim_at(tab, -70.0, 200.0)
  expect chance_of_find(tab) == 100
  give_lesson(tab, -70.0, 200.0)
  expect news(tab) == "Caught! Anzar's map is corrected around 70° west."
  aim_at(tab, -70.0, 200.0)
  expect chance_of_find(tab) >= 95
}
