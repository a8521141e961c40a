import json
import test_tabs { BrowserTab, role, wait }
import ./helpers {
  earlier_save_text, news, open_game, put_earlier_save_text, put_save_text, save_text, tally,
}
import ./rules/game { Game }

with test_tabs

const message = "Your saved game couldn't be read, so this is a new one."

// `earlier` is what an earlier build left.
fn reload_with(tab: BrowserTab, newer: Text?, earlier: Text?) {
  put_save_text(tab, newer, is_heard: false)
  put_earlier_save_text(tab, earlier, is_heard: false)
  tab.reload()
}

// An alert is what a screen reader is told of.
fn alerts(tab: BrowserTab) -> List<Text> { tab.texts(role(:alert)).filter(text => text != "") }

fn tiziri() -> Text { json.encode(Game(3)) }

// Seven meals are more than a night has beetles for.
fn overfed() -> Text {
  tiziri().replace(`"turns":[]`, `"turns":[` + List.filled(7, `"hand_fed"`).join(",") + "]")
}

test "a refused save gives a new game that says so, and is left alone until a move is made" {
  set_time_limit(120s)
  refused = each("nonsense", overfed())
  tab = open_game()
  reload_with(tab, refused, tiziri())
  for _ in 0..2 {
    expect news(tab).starts_with("Itri is an orphan") and alerts(tab) == [message]
    for label in ["Deep", "Diary", "Start over", "Cancel"] { tab.click(label) }
    expect alerts(tab) == [message] and save_text(tab) == some(refused)
    tab.reload()
  }

  tab.click("Hand-feed")
  expect alerts(tab).is_empty()
  tab.reload()
  expect alerts(tab).is_empty() and news(tab) == "Itri takes the beetle from your fingers."
}

test "an earlier build's save is refused in the same way" {
  tab = open_game()
  reload_with(tab, none, "nonsense")
  expect news(tab).starts_with("Itri is an orphan") and alerts(tab) == [message]
}

fn expect_new_kit(tab: BrowserTab, name: Str, has_message: Bool) {
  expect news(tab).starts_with("{name} is an orphan")
  expect alerts(tab) == if has_message { [message] } else { [] }
}

test "the newest save that's there decides, and the message shows exactly if that's refused" {
  set_time_limit(120s)
  anzar = json.encode(Game(4))
  cases: List<(Text?, Text?, Text, Bool)> = [
    (none, none, "Itri", false),
    (none, tiziri(), "Tiziri", false),
    (none, "nonsense", "Itri", true),
    (anzar, none, "Anzar", false),
    (anzar, tiziri(), "Anzar", false),
    (anzar, "nonsense", "Anzar", false),
    ("nonsense", none, "Itri", true),
    ("nonsense", tiziri(), "Itri", true),
    ("nonsense", "nonsense", "Itri", true),
  ]

  tab = open_game()
  for (newer, earlier, name, has_message) in cases {
    reload_with(tab, newer, earlier)
    expect_new_kit(tab, name, has_message)
    expect save_text(tab) == newer and earlier_save_text(tab) == earlier
  }
}

test "whatever is wrong with the save, it gives a new kit and the message, and not a broken page" {
  set_time_limit(120s)
  damaged: List<Text> = [
    "",
    "null",
    `{}`,
    tiziri().first_bytes(500),
    tiziri().replace(`"belly":2`, `"belly":4`),
    overfed(),
    tiziri().replace(`"doubt":140`, `"doubt":-1`),
    tiziri().replace(`"doubt":140`, `"doubt":9223372036854775807`),
    tiziri().replace(`"crispness":`, `"crispness":-`),
    tiziri().replace(`"lag":-`, `"lag":-900000000000000`),
    tiziri().replace(`"west":60`, `"west":151`),
    "[".repeat(100_000),
  ]

  tab = open_game()
  for text in damaged {
    reload_with(tab, text, tiziri())
    expect_new_kit(tab, "Itri", true)
  }
}

// The new kit is the very game that the earlier build left, which mustn't pass for no change.
test "a move or a new kit in either tab ends the message for good" {
  set_time_limit(120s)
  (newer, earlier) = each((some("nonsense"), tiziri()), (none, "nonsense"))
  takes_new_kit = each(false, true)
  tab = open_game()
  reload_with(tab, newer, earlier)
  other = open_game()
  expect alerts(other) == [message]
  labels: List<Text> = if takes_new_kit {
    ["Diary", "Start over", "Take a new kit"]
  } else {
    ["Hand-feed"]
  }

  for label in labels { tab.click(label) }
  wait(400ms)
  expect alerts(tab).is_empty() and alerts(other).is_empty()
  other.reload()
  expect alerts(other).is_empty()
  expect news(other).starts_with(if takes_new_kit { "Tiziri is an orphan" } else { "Itri takes" })
}

test "a bad save that turns up under an open tab isn't written over before the message shows" {
  set_time_limit(120s)
  tab = open_game()
  for earlier in [none, some(tiziri())] {
    for is_heard in [true, false] {
      reload_with(tab, none, earlier)
      put_save_text(tab, "nonsense", is_heard: is_heard)
      if not is_heard { tab.click("Hand-feed") }
      expect_new_kit(tab, "Itri", true)
      expect save_text(tab) == some("nonsense")
    }
  }
}

test "a tab that read a save before it went bad keeps that kit, and saves it at its next move" {
  set_time_limit(120s)
  tab = open_game()
  for is_newer in [true, false] {
    for is_heard in [true, false] {
      if is_newer {
        reload_with(tab, tiziri(), none)
        put_save_text(tab, "nonsense", is_heard: is_heard)
      } else {
        reload_with(tab, none, tiziri())
        put_earlier_save_text(tab, "nonsense", is_heard: is_heard)
      }

      expect_new_kit(tab, "Tiziri", false)
      tab.click("Hand-feed")
      tab.reload()
      expect news(tab) == "Tiziri takes the beetle from your fingers." and alerts(tab).is_empty()
    }
  }
}

test "an earlier build's save isn't hidden by a tab that hasn't heard of it" {
  tab = open_game()
  put_earlier_save_text(tab, tiziri(), is_heard: false)
  tab.click("Hand-feed")
  expect_new_kit(tab, "Tiziri", false)
}

test "the new game goes on when it can't be saved either" {
  set_time_limit(120s)
  tab = open_game()
  reload_with(tab, "nonsense", tiziri())
  tab.set_storage_full(true)
  tab.click("Hand-feed")
  expect tally(tab) == [0, 0, 1, 5] and not alerts(tab).has(message)
}
