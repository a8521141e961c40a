import json
import test_tabs { BrowserTab, role, wait }
import ./helpers {
  chosen_depth, give_lesson, has_no_save, has_saved, news, notebook, open_game,
  put_earlier_save_text, put_save, put_save_text, save_text, tally,
}
import ./rules/game { Game }
import ./rules/games { released_itri }
import ./rules/keepers { Keeper }

with test_tabs

fn is_asking(tab: BrowserTab) -> Bool { tab.is_visible("Take a new kit") }

fn expect_rescued(tab: BrowserTab, name: Str, error: Str) {
  expect news(tab) == "{name} is an orphan, and digs in all the wrong places."
  expect notebook(tab) == ["{error}° off", "0%"]
  expect tab.is_visible("Night 1 · Practice") and chosen_depth(tab) == "Shallow"
  expect not is_asking(tab)
}

test "on a first visit a link gives its kit, and saves nothing until a move" {
  set_time_limit(120s)
  tab = open_game(address: "/?kit=7")
  for _ in 0..2 {
    expect_rescued(tab, "Sahel", "16.6")
    expect has_no_save(tab)
    tab.reload()
  }

  give_lesson(tab, 0.0, 150.0)
  expect news(tab) == "Sahel dug 40 cm wide, and learned nothing." and not has_no_save(tab)
}

test "a linked kit is the very kit that Start over comes to" {
  set_time_limit(120s)
  (linked, plain) = (open_game(address: "/?kit=3"), open_game(browser: "other"))
  for label in ["Diary", "Start over", "Take a new kit"] { plain.click(label) }
  for either in [linked, plain] {
    give_lesson(either, 0.0, 150.0)
    expect news(either) == "Caught! Tiziri's map is corrected straight ahead."
    expect notebook(either) == ["16.2° off", "5%"]
  }

  expect not has_no_save(linked)
  expect save_text(linked) == save_text(plain)
}

test "the first kit in the address is read, and the rest is ignored" {
  set_time_limit(120s)
  tab = open_game()
  for (query, name, error) in [
    ("kit=1", "Azru", "17.6"),
    ("kit=5", "Nour", "16.9"),
    ("kit=6", "Zuzu", "16.7"),
    ("kit=8", "Tafat", "17.7"),
    ("kit=999999", "Sahel", "17.6"),
    ("kit=12&kit=7", "Anzar", "17.5"),
    ("from=mail&kit=7#top", "Sahel", "16.6"),
    ("%&toolkit=3&kit=7", "Sahel", "16.6"),
  ] {
    tab.visit("/?{query}")
    expect_rescued(tab, name, error)
  }
}

test "any other value gives Itri, with no message" {
  set_time_limit(120s)
  tab = open_game()
  for value in [
    "0", "-3", "07", "7.5", "1000000", "99999999999999999999", "Sahel", "", "+7", "%2B7", "%ff",
    "0&kit=7", "&kit=7", "#kit=7",
  ] {
    tab.visit("/?kit={value}")
    expect_rescued(tab, "Itri", "17.3")
    expect tab.texts(role(:alert)).all(text => text == "") and has_no_save(tab)
  }
}

test "the kit after a linked one has the next number" {
  set_time_limit(120s)
  number = each(7, 999_999)
  tab = open_game(address: "/?kit={number}")
  for label in ["Diary", "Start over", "Take a new kit"] { tab.click(label) }
  expect has_saved(tab, Game(number + 1))
}

test "a link gives its kit in place of a refused save, which is reported and left alone" {
  tab = open_game()
  put_save_text(tab, "nonsense")
  tab.visit("/?kit=7")
  expect_rescued(tab, "Sahel", "16.6")
  expect tab.is_visible("Your saved game couldn't be read, so this is a new one.")
  expect save_text(tab) == some("nonsense")
}

test "a link asks before it replaces a saved game, even one of the same number" {
  set_time_limit(120s)
  saved = each(Game(3), Keeper.careful.game_at_dusk(7, 3), released_itri())
  tab = open_game(saved: saved, address: "/?kit=7")
  expect tab.is_visible("Start over with kit 7?") and has_saved(tab, saved)
  tab.click("Take a new kit")
  expect_rescued(tab, "Sahel", "16.6")
  expect has_saved(tab, Game(7)) and tab.address() == "/"
}

test "a no keeps the saved kit, and a reload asks again only until there's an answer" {
  set_time_limit(120s)
  saved = Keeper.careful.game_at_dusk(2, 3)
  tab = open_game(saved: saved, address: "/?kit=7")
  tab.reload()
  expect tab.is_visible(
    "The link gives you a newly rescued Sahel, and your diary of Itri won't be kept."
  )

  // Enter is a no too, so that a key that's still down from opening the link does no harm.
  tab.press(each("escape", "enter"))
  for _ in 0..2 {
    expect not is_asking(tab) and has_saved(tab, saved) and tab.is_visible("Night 3 · Dusk")
    tab.reload()
  }
}

test "a link asks about an earlier build's save too" {
  tab = open_game()
  put_earlier_save_text(tab, json.encode(Game(3)))
  tab.visit("/?kit=7")
  tab.click("Cancel")
  expect news(tab).starts_with("Tiziri") and save_text(tab) is none
}

test "there's no question if the value is ignored, or the save is already the link's kit" {
  set_time_limit(120s)
  tab = open_game(saved: Game(7), address: each("/?kit=7", "/?kit=03"))
  expect_rescued(tab, "Sahel", "16.6")
  expect has_saved(tab, Game(7))
}

test "a reload after a move carries on with a linked kit, in every tab that opened the link" {
  set_time_limit(120s)
  (tab, other) = (open_game(address: "/?kit=7"), open_game(address: "/?kit=7"))
  tab.click("Hand-feed")
  wait(400ms)
  for either in [tab, other] {
    either.reload()
    expect news(either) == "Sahel takes the beetle from your fingers." and not is_asking(either)
  }
}

test "the link stays in the address while the game can't be saved" {
  tab = open_game(address: "/?kit=7")
  tab.set_storage_full(true)
  tab.click("Hand-feed")
  expect tally(tab) == [0, 0, 1, 5] and not is_asking(tab) and tab.address() == "/?kit=7"
}

test "a linked kit that isn't saved yet can't wipe out what another tab has saved since" {
  set_time_limit(120s)
  is_heard = each(true, false)
  theirs = Keeper.careful.game_at_dusk(3, 4)
  tab = open_game(address: "/?kit=7")
  put_save(tab, theirs, is_heard: is_heard)
  if not is_heard { tab.click("Hand-feed") }
  expect has_saved(tab, theirs) and news(tab).starts_with("Tiziri")
}

test "a linked kit starts on Shallow in another tab that had the same kit" {
  set_time_limit(120s)
  other = open_game(saved: Game(7))
  for label in ["Hand-feed", "Deep"] { other.click(label) }
  open_game(address: "/?kit=7").click("Take a new kit")
  wait(400ms)
  expect_rescued(other, "Sahel", "16.6")
}
