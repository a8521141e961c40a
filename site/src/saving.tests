import json
import test_tabs { css, wait }
import ./helpers {
  give_lesson, has_saved, is_gold, news, open_game, press_sand, put_earlier_save_text, put_save,
  put_save_text, tally,
}
import ./rules/game { Game }
import ./rules/games { after_moves, itri_after, released_itri }
import ./rules/keepers { Keeper }

with test_tabs

test "lessons outlast a reload, and a reload can't take back a miss" {
  tab = open_game()
  give_lesson(tab, 10.0, 160.0)
  press_sand(tab, -60.0, 300.0)
  tab.reload()
  wait(400ms)
  expect tally(tab) == [1, 1, 0, 4] and is_gold(tab, 15.0, 185.0)
}

// A page test can't kill its browser, so this looks in the one area that outlasts that.
test "a move is saved where a crash can't take it" {
  tab = open_game()
  tab.click("Hand-feed")
  expect has_saved(tab, itri_after([:hand_feed]))
}

test "a game that an earlier build saved is carried on" {
  tab = open_game()
  put_earlier_save_text(tab, json.encode(Game(3)))
  tab.reload()
  tab.click("Hand-feed")
  tab.reload()
  expect news(tab) == "Tiziri takes the beetle from your fingers."
}

test "a move in another tab ends the hunt that this one is showing" {
  tab = open_game()
  press_sand(tab, -60.0, 300.0)
  other = open_game()
  other.click("Hand-feed")
  wait(400ms)
  expect tally(tab) == [0, 1, 1, 4] and tally(other) == [0, 1, 1, 4]
  expect news(tab) == "Itri takes the beetle from your fingers."
}

test "a tab that hasn't heard of a new kit can't wipe out its lessons" {
  set_time_limit(120s)
  tab = open_game(saved: released_itri())
  put_save(tab, Keeper.careful.game_at_dusk(3, 4), is_heard: false)
  for label in ["Rescue another kit", "Take a new kit"] { tab.click(label) }
  expect tab.texts(css(".night")) == ["Night 4 · Dusk"]
}

test "whatever is pressed in a tab that has fallen behind, it only catches up" {
  set_time_limit(120s)
  (first, dusk) = (Game(2), Keeper.careful.game_at_dusk(2, 2))
  later_dusk = Keeper.careful.game_at_dusk(3, 4)
  later = after_moves(later_dusk, [:begin(:practice)])
  cases: List<(Game, Game, List<Text>)> = [
    (first, later, ["Hand-feed"]),
    (first, later, [css("canvas"), css("canvas")]),
    (first, later, ["Sleep until dusk", "End the night"]),
    (first, later, ["Diary", "Start over", "Take a new kit"]),
    (dusk, later_dusk, ["Practice tonight"]),
    (dusk, later_dusk, ["Hold the trial"]),
  ]

  (seen, newer, targets) = cases[each(0..cases.size)]
  tab = open_game(saved: seen)
  put_save(tab, newer, is_heard: false)
  for target in targets { tab.press_in(target, "enter") }
  expect has_saved(tab, newer)
  expect news(tab).starts_with("Tiziri")
}

test "the game goes on when it can't be saved" {
  tab = open_game()
  tab.set_storage_full(true)
  give_lesson(tab, 10.0, 100.0)
  give_lesson(tab, 10.0, 100.0)
  expect tally(tab) == [2, 0, 0, 4]
}

test "moves that couldn't be saved are saved with the next one that can be" {
  set_time_limit(120s)
  tab = open_game()
  for is_full in [false, true, false] {
    tab.set_storage_full(is_full)
    give_lesson(tab, 10.0, 100.0)
  }

  tab.reload()
  expect tally(tab) == [3, 0, 0, 3]
}

const itri_at_dusk_5: [u8] = embed "../../test/lib/itri_at_dusk_5.json"

test "a game from before lessons kept the aim opens on the same night, ears, belly and diary" {
  tab = open_game()
  put_save_text(tab, itri_at_dusk_5.utf8_lossy())
  tab.reload()
  expect tab.is_visible("Night 5 · Dusk") and tab.texts(css(".belly")) == ["Peckish"]
  expect tab.attribute(css(".hearing svg"), "aria-label")
    == some("The west ear is 94 mm long, and the east 82.")

  tab.click("Diary")
  wait(400ms)
  for ears in ["60 and 60 mm", "69 and 65 mm", "78 and 71 mm", "86 and 76 mm"] {
    expect tab.count(css("tbody tr", showing: ears)) == 1
  }
}
