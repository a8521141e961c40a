import test_tabs { wait }
import ./helpers {
  chosen_depth, diary_rows, fast_forward, has_saved, is_gold, news, open_game, put_save,
  put_save_text, tally,
}
import ./rules/game { Game }
import ./rules/games { after_moves, released_itri }
import ./rules/keepers { Keeper }

with test_tabs

test "the depth stays from night to night, and a new kit starts on Shallow in every tab" {
  set_time_limit(120s)
  tab = open_game()
  for label in ["Deep", "Sleep until dusk", "End the night"] { tab.click(label) }
  fast_forward(tab, 4s)
  tab.click("Practice tonight")
  expect chosen_depth(tab) == "Deep"

  other = open_game()
  other.click("Deep")
  for label in ["Diary", "Start over", "Take a new kit"] { tab.click(label) }
  wait(2s)
  for either in [tab, other] {
    expect news(either).starts_with("Tiziri is an orphan") and chosen_depth(either) == "Shallow"
    expect is_gold(either, 0.0, 90.0)
  }
}

fn in_practice(kit_number: Int, night: Int, keeper: Keeper = :doting) -> Game {
  after_moves(keeper.game_at_dusk(kit_number, night), [:begin(:practice)])
}

// What another tab may save while this one shows Itri's second night, and whether it's another kit.
fn later_saves() -> List<(Game, Bool)> {
  [
    (in_practice(2, 4), false),
    (in_practice(3, 1), true),
    (in_practice(10, 2), true),
    (in_practice(2, 1), true),
    (in_practice(2, 2, keeper: :timid), true),
  ]
}

test "however a tab comes to a later game, Shallow is chosen exactly if it's another kit" {
  set_time_limit(120s)
  (later, is_another_kit) = later_saves()[each(0..later_saves().size)]
  is_heard = each(true, false)
  tab = open_game(saved: in_practice(2, 2))
  tab.click("Middling")
  put_save(tab, later, is_heard: is_heard)
  if not is_heard { tab.click("Hand-feed") }
  expect chosen_depth(tab) == if is_another_kit { "Shallow" } else { "Middling" }
}

test "a yes counts only for the kit, and the night, that it was asked about" {
  set_time_limit(120s)
  (later, is_another_kit) = later_saves()[each(0..later_saves().size)]
  is_starting_over = each(true, false)
  tab = open_game(saved: in_practice(2, 2))
  labels: List<Text> = if is_starting_over { ["Diary", "Start over"] } else { ["Sleep until dusk"] }
  for label in labels { tab.click(label) }
  put_save(tab, later)
  tab.click(if is_starting_over { "Take a new kit" } else { "End the night" })
  expected = if is_starting_over and not is_another_kit { Game(3) } else { later }
  expect has_saved(tab, expected)
}

test "rescuing another kit asks first, and the diary is kept until the answer is yes" {
  set_time_limit(120s)
  released = released_itri()
  tab = open_game(saved: released)
  tab.double_click("Rescue another kit")
  expect tab.is_visible("Rescue another kit?") and tab.is_visible("Itri's diary won't be kept.")
  expect has_saved(tab, released)

  tab.press("escape")
  for label in ["Rescue another kit", "Cancel"] { tab.click(label) }
  tab.reload()
  expect tab.is_visible("Itri goes home")
  tab.click("Diary")
  wait(400ms)
  expect diary_rows(tab).size == released.night_number()

  for label in ["Back to the sand", "Rescue another kit", "Take a new kit"] { tab.click(label) }
  expect news(tab).starts_with("Tiziri is an orphan") and tab.is_visible("Night 1 · Practice")
}

test "a held key doesn't answer the question that it opened" {
  set_time_limit(120s)
  tab = open_game(saved: released_itri())
  key = each("enter", "space")
  tab.focus("Rescue another kit")
  tab.key_down(key)
  for _ in 0..3 {
    wait(400ms)
    tab.key_repeat(key)
  }

  tab.key_up(key)
  expect tab.is_visible("Rescue another kit?") and tab.is_visible("Itri goes home")
}

test "a yes does nothing once another tab has rescued another kit" {
  set_time_limit(120s)
  (tab, other) = (open_game(saved: released_itri()), open_game())
  for either in [tab, other] { either.click("Rescue another kit") }
  for label in ["Take a new kit", "Hand-feed"] { tab.click(label) }
  wait(400ms)
  other.click("Take a new kit")
  wait(2s)
  for either in [tab, other] {
    expect news(either) == "Tiziri takes the beetle from your fingers."
    expect either.is_visible("Night 1 · Practice") and tally(either) == [0, 0, 1, 5]
  }
}

test "a yes about one Itri can't give away the next, who came with a refused save" {
  set_time_limit(120s)
  tab = open_game(saved: released_itri())
  tab.click("Rescue another kit")
  put_save_text(tab, "nonsense")
  other = open_game()
  other.click("Hand-feed")
  wait(400ms)
  tab.click("Take a new kit")
  expect news(tab) == "Itri takes the beetle from your fingers."
}
