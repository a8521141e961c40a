// A question may be left open while another tab plays on.
import test_tabs { wait }
import ./helpers { has_saved, news, open_game, put_save, put_save_text, tally }
import ./rules/game { Game }
import ./rules/games { in_practice, later_saves, released_itri }
import ./rules/keepers { Keeper }

with test_tabs

test "a yes counts only for the kit, and the night, that it was asked about" {
  set_time_limit(120s)
  (later, is_another_kit) = later_saves()[each(0..later_saves().size)]
  is_starting_over = each(true, false)
  tab = open_game(saved: in_practice(2, 2))
  labels: List<Text> = if is_starting_over { ["Diary", "Start over"] } else { ["Sleep until dusk"] }
  for label in labels { tab.click(label) }
  put_save(tab, later)
  tab.click(if is_starting_over { "Take a new kit" } else { "End the night" })
  expected = if is_starting_over and not is_another_kit { Game(3) } else { later }
  expect has_saved(tab, expected)
}

test "a question left open can't end a later night that another tab has begun" {
  set_time_limit(120s)
  (tab, other) = (open_game(), open_game())
  tab.click("Sleep until dusk")
  for label in ["Sleep until dusk", "End the night"] { other.click(label) }
  wait(4s)
  other.click("Practice tonight")
  wait(400ms)
  tab.click("End the night")
  wait(4s)
  expect tab.is_visible("Night 2 · Practice")
}

test "a question left open can't give away a new kit that another tab has taken" {
  set_time_limit(120s)
  (tab, other) = (open_game(), open_game())
  for label in ["Diary", "Start over"] { tab.click(label) }
  for label in ["Diary", "Start over", "Take a new kit"] { other.click(label) }
  wait(400ms)
  expect tab.is_visible("Itri will go to another keeper, along with this diary.")
  tab.click("Take a new kit")
  expect news(tab).starts_with("Tiziri is an orphan")
}

test "a yes does nothing once another tab has rescued another kit" {
  set_time_limit(120s)
  (tab, other) = (open_game(saved: released_itri()), open_game())
  for either in [tab, other] { either.click("Rescue another kit") }
  for label in ["Take a new kit", "Hand-feed"] { tab.click(label) }
  wait(400ms)
  other.click("Take a new kit")
  wait(2s)
  for either in [tab, other] {
    expect news(either) == "Tiziri takes the beetle from your fingers."
    expect either.is_visible("Night 1 · Practice") and tally(either) == [0, 0, 1, 5]
  }
}

test "a yes about one Itri can't give away the next, who came with a refused save" {
  set_time_limit(120s)
  tab = open_game(saved: released_itri())
  tab.click("Rescue another kit")
  put_save_text(tab, "nonsense")
  other = open_game()
  other.click("Hand-feed")
  wait(400ms)
  tab.click("Take a new kit")
  expect news(tab) == "Itri takes the beetle from your fingers."
}

test "a yes to a link does nothing once another tab has taken a new kit" {
  set_time_limit(120s)
  tab = open_game(saved: Keeper.careful.game_at_dusk(2, 3), address: "/?kit=7")
  put_save(tab, Game(3), is_heard: each(true, false))
  tab.click("Take a new kit")
  expect has_saved(tab, Game(3)) and news(tab).starts_with("Tiziri")
}
