import test_tabs { BrowserTab, css }
import url
import ./helpers { has_no_save, has_saved, news, notebook, open_game, put_save }
import ./rules/game { Game }
import ./rules/keepers { Keeper }
import ./sharing { Copier }

with test_tabs

fn status() -> Text { css(".kit-link [role='status']") }

// Checks that this is a whole address, and gives it from its path on, as a tab is opened.
fn from_path(link: Str) -> Text {
  parts = url.parse(link) else panic("{link} isn't an address")
  expect link.starts_with("http") and parts.normalized_host() is not none
  "/" + link.split('/').list()[3..].join("/")
}

fn copy_link(tab: BrowserTab) -> Text {
  for label in ["Diary", "Copy link"] { tab.click(label) }
  expect tab.texts(status()) == ["Link copied."]
  from_path(tab.copied() else panic("nothing was copied"))
}

test "a link copied on any night, or after a release, gives a friend the kit as it was rescued" {
  set_time_limit(120s)
  saved = each(Game(3), Keeper.careful.game_at_dusk(3, 5), Keeper.careful.released_kit(3))
  tab = open_game(saved: saved)
  link = copy_link(tab)
  expect link == "/?kit=3" and tab.is_visible("Kit 3")
  expect has_saved(tab, saved)

  friend = open_game(address: link, browser: "friend")
  expect news(friend).starts_with("Tiziri is an orphan") and friend.is_visible("Night 1 · Practice")
  expect notebook(friend) == ["17.7° off", "0%"]
}

test "a link has nothing else of the address after its path, and copying it saves nothing" {
  set_time_limit(120s)
  (address, number, link) = each(
    ("/", 2, "/?kit=2"),
    ("/?from=mail&kit=7#top", 7, "/?kit=7"),
    ("/index.html?kit=999999", 999_999, "/index.html?kit=999999"),
  )

  tab = open_game(address: address)
  expect copy_link(tab) == link and tab.is_visible("Kit {number}")
  expect has_no_save(tab)
}

test "a kit whose number no link can hold has no Copy link" {
  set_time_limit(120s)
  number = each(1_000_000, 0, -3)
  tab = open_game(saved: Game(number))
  tab.click("Diary")
  expect tab.is_visible("Kit {number}") and not tab.is_visible("Copy link")
}

test "the Diary says that a link was copied only until it's closed, or shows another kit" {
  set_time_limit(120s)
  tab = open_game()
  _ = copy_link(tab)
  for label in ["Back to the sand", "Diary"] { tab.click(label) }
  expect tab.count(css(".kit-link:has([role='status'])")) == 1
  expect not tab.is_visible("Link copied.")

  tab.click("Copy link")
  put_save(tab, Game(3))
  expect tab.is_visible("Kit 3") and not tab.is_visible("Link copied.")
}

type RefusingCopier {}

RefusingCopier is Copier {
  fn write(self, _text: Str) -> Copier.write { :refused }
}

test "a link that the browser won't copy is shown and announced" with Copier = RefusingCopier {} {
  set_time_limit(120s)
  tab = open_game(address: "/?kit=999999#top")
  tab.resize(320, 640)
  for label in ["Diary", "Copy link"] { tab.click(label) }
  link = tab.texts(css(".kit-link [role='status'] code")).join("")
  expect from_path(link) == "/?kit=999999" and not tab.has_text(status(), "Link copied.")
  expect not tab.overflows_horizontally(css("dialog"))
}

test "the guide mentions links" {
  tab = open_game()
  tab.click("Guide")
  expect tab.has_text(css(".guide"), "Copy link")
}
