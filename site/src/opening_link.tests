import json
import test_tabs { BrowserTab, css, role }
import ./helpers { chosen_depth, give_lesson, news, open_game }
import ./rules/game { Game }

with test_tabs

fn notebook(tab: BrowserTab) -> List<Text> { tab.texts(css(".notebook output")) }

fn has_no_save(tab: BrowserTab) -> Bool {
  tab.stored_keys(:unsent).is_empty() and tab.stored_keys(:local).is_empty()
}

fn expect_rescued(tab: BrowserTab, name: Str, error: Str) {
  expect news(tab) == "{name} is an orphan, and digs in all the wrong places."
  expect notebook(tab) == ["{error}° off", "0%"]
  expect tab.is_visible("Night 1 · Practice") and chosen_depth(tab) == "Shallow"
  expect tab.count(css("dialog[open]")) == 0
}

test "on a first visit a link gives its kit, and saves nothing until a move" {
  set_time_limit(120s)
  tab = open_game(address: "/?kit=7")
  for _ in 0..2 {
    expect_rescued(tab, "Sahel", "16.6")
    expect has_no_save(tab)
    tab.reload()
  }

  give_lesson(tab, 0.0, 150.0)
  expect news(tab) == "Sahel dug 40 cm wide, and learned nothing." and not has_no_save(tab)
}

test "a linked kit is the very kit that Start over comes to" {
  set_time_limit(120s)
  (linked, plain) = (open_game(address: "/?kit=3"), open_game(browser: "other"))
  for label in ["Diary", "Start over", "Take a new kit"] { plain.click(label) }
  for either in [linked, plain] {
    give_lesson(either, 0.0, 150.0)
    expect news(either) == "Caught! Tiziri's map is corrected straight ahead."
    expect notebook(either) == ["16.2° off", "5%"]
  }

  expect not has_no_save(linked)
  expect linked.stored(:unsent, "fennec") == plain.stored(:unsent, "fennec")
}

test "the first kit in the address is read, and the rest is ignored" {
  set_time_limit(120s)
  tab = open_game()
  for (query, name, error) in [
    ("kit=1", "Azru", "17.6"),
    ("kit=999999", "Sahel", "17.6"),
    ("kit=12&kit=7", "Anzar", "17.5"),
    ("from=mail&kit=7#top", "Sahel", "16.6"),
    ("%&toolkit=3&kit=7", "Sahel", "16.6"),
  ] {
    tab.visit("/?{query}")
    expect_rescued(tab, name, error)
  }
}

test "any other value gives Itri, with no message" {
  set_time_limit(120s)
  tab = open_game()
  for value in [
    "0", "-3", "07", "7.5", "1000000", "99999999999999999999", "Sahel", "", "+7", "%2B7", "%ff",
    "0&kit=7", "&kit=7", "#kit=7",
  ] {
    tab.visit("/?kit={value}")
    expect_rescued(tab, "Itri", "17.3")
    expect tab.texts(role(:alert)).all(text => text == "") and has_no_save(tab)
  }
}

test "the kit after a linked one has the next number" {
  set_time_limit(120s)
  number = each(7, 999_999)
  tab = open_game(address: "/?kit={number}")
  for label in ["Diary", "Start over", "Take a new kit"] { tab.click(label) }
  expect tab.stored(:unsent, "fennec") == some(json.encode(Game(number + 1)))
}

test "a link gives its kit in place of a refused save, which is reported and left alone" {
  tab = open_game()
  tab.store(:unsent, "fennec", "nonsense")
  tab.visit("/?kit=7")
  expect_rescued(tab, "Sahel", "16.6")
  expect tab.is_visible("Your saved game couldn't be read, so this is a new one.")
  expect tab.stored(:unsent, "fennec") == some("nonsense")
}
