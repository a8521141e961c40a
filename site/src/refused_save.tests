import json
import test_tabs { BrowserTab, role }
import ./helpers { news, open_game }
import ./rules/game { Game }

with test_tabs

const message = "Your saved game couldn't be read, so this is a new one."

// `earlier` is what an earlier build left.
fn reload_with(tab: BrowserTab, newer: Text?, earlier: Text?) {
  tab.store(:unsent, "fennec", newer, is_heard: false)
  tab.store(:local, "fennec", earlier, is_heard: false)
  tab.reload()
}

// An alert is what a screen reader is told of.
fn alerts(tab: BrowserTab) -> List<Text> { tab.texts(role(:alert)).filter(text => text != "") }

fn tiziri() -> Text { json.encode(Game(3)) }

fn overfed() -> Text {
  tiziri().replace(`"turns":[]`, `"turns":[` + List.filled(7, `"hand_fed"`).join(",") + "]")
}

test "a refused save gives a new game that says so, and is left alone until a move is made" {
  set_time_limit(120s)
  refused = each("nonsense", overfed())
  tab = open_game()
  reload_with(tab, refused, tiziri())
  for _ in 0..2 {
    expect news(tab).starts_with("Itri is an orphan") and alerts(tab) == [message]
    for label in ["Deep", "Diary", "Start over", "Cancel"] { tab.click(label) }
    expect alerts(tab) == [message] and tab.stored(:unsent, "fennec") == some(refused)
    tab.reload()
  }

  tab.click("Hand-feed")
  expect alerts(tab).is_empty()
  tab.reload()
  expect alerts(tab).is_empty() and news(tab) == "Itri takes the beetle from your fingers."
}

test "an earlier build's save is refused in the same way" {
  tab = open_game()
  reload_with(tab, none, "nonsense")
  expect news(tab).starts_with("Itri is an orphan") and alerts(tab) == [message]
}
