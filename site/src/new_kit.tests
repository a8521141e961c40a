import json
import test_tabs { BrowserTab, css, wait }
import ./helpers { fast_forward, is_gold, news, open_game }
import ./rules/game { Game }
import ./rules/keepers { Keeper }

with test_tabs

fn chosen_depth(tab: BrowserTab) -> Text {
  tab.attribute(css(".depths [aria-pressed='true']"), "aria-label") else panic("it has no label")
}

test "the depth stays from night to night, and a new kit starts on Shallow in every tab" {
  set_time_limit(120s)
  tab = open_game()
  for label in ["Deep", "Sleep until dusk", "End the night"] { tab.click(label) }
  fast_forward(tab, 4s)
  tab.click("Practice tonight")
  expect chosen_depth(tab) == "Deep"

  other = open_game()
  other.click("Deep")
  for label in ["Diary", "Start over", "Take a new kit"] { tab.click(label) }
  wait(2s)
  for either in [tab, other] {
    expect news(either).starts_with("Tiziri is an orphan") and chosen_depth(either) == "Shallow"
    expect is_gold(either, 0.0, 90.0)
  }
}

fn in_practice(kit_number: Int, night: Int) -> Game {
  var played = Keeper.doting.game_at_dusk(kit_number, night)
  _ = played.play(:begin(:practice))
  played
}

// What another tab may save while this one shows Itri's second night, and whether it's another kit.
fn later_saves() -> List<(Text, Bool)> {
  [
    (json.encode(in_practice(2, 4)), false),
    (json.encode(in_practice(3, 1)), true),
    (json.encode(in_practice(10, 2)), true),
  ]
}

test "however a tab comes to a later game, Shallow is chosen exactly if it's another kit" {
  set_time_limit(120s)
  (later, is_another_kit) = later_saves()[each(0..later_saves().size)]
  is_heard = each(true, false)
  tab = open_game(saved: in_practice(2, 2))
  tab.click("Middling")
  tab.store(:unsent, "fennec", later, is_heard: is_heard)
  if not is_heard { tab.click("Hand-feed") }
  expect chosen_depth(tab) == if is_another_kit { "Shallow" } else { "Middling" }
}
