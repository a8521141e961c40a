import test_tabs { wait }
import ./helpers {
  chosen_depth, diary_rows, fast_forward, has_saved, is_gold, news, open_game, put_save,
}
import ./rules/game { Game }
import ./rules/games { in_practice, later_saves, released_itri }

with test_tabs

test "the depth stays from night to night, and a new kit starts on Shallow in every tab" {
  set_time_limit(120s)
  tab = open_game()
  for label in ["Deep", "Sleep until dusk", "End the night"] { tab.click(label) }
  fast_forward(tab, 4s)
  tab.click("Practice tonight")
  expect chosen_depth(tab) == "Deep"

  other = open_game()
  other.click("Deep")
  for label in ["Diary", "Start over", "Take a new kit"] { tab.click(label) }
  wait(2s)
  for either in [tab, other] {
    expect news(either).starts_with("Tiziri is an orphan") and chosen_depth(either) == "Shallow"
    expect is_gold(either, 0.0, 90.0)
  }
}

test "however a tab comes to a later game, Shallow is chosen exactly if it's another kit" {
  set_time_limit(120s)
  (later, is_another_kit) = later_saves()[each(0..later_saves().size)]
  is_heard = each(true, false)
  tab = open_game(saved: in_practice(2, 2))
  tab.click("Middling")
  put_save(tab, later, is_heard: is_heard)
  if not is_heard { tab.click("Hand-feed") }
  expect chosen_depth(tab) == if is_another_kit { "Shallow" } else { "Middling" }
}

test "rescuing another kit asks first, and the diary is kept until the answer is yes" {
  set_time_limit(120s)
  released = released_itri()
  tab = open_game(saved: released)
  tab.double_click("Rescue another kit")
  expect tab.is_visible("Rescue another kit?") and tab.is_visible("Itri's diary won't be kept.")
  expect has_saved(tab, released)

  tab.press("escape")
  for label in ["Rescue another kit", "Cancel"] { tab.click(label) }
  tab.reload()
  expect tab.is_visible("Itri goes home")
  tab.click("Diary")
  wait(400ms)
  expect diary_rows(tab).size == released.night_number()

  for label in ["Back to the sand", "Rescue another kit", "Take a new kit"] { tab.click(label) }
  expect news(tab).starts_with("Tiziri is an orphan") and tab.is_visible("Night 1 · Practice")
}

test "a held key doesn't answer the question that it opened" {
  set_time_limit(120s)
  tab = open_game(saved: released_itri())
  key = each("enter", "space")
  tab.focus("Rescue another kit")
  tab.key_down(key)
  for _ in 0..3 {
    wait(400ms)
    tab.key_repeat(key)
  }

  tab.key_up(key)
  expect tab.is_visible("Rescue another kit?") and tab.is_visible("Itri goes home")
}

test "there's another kit after the one with the largest number" {
  tab = open_game(saved: Game(Int.max_value()))
  expect news(tab).starts_with("Sahel is an orphan")
  for label in ["Diary", "Start over", "Take a new kit"] { tab.click(label) }
  expect news(tab).starts_with("Tafat is an orphan")
}
