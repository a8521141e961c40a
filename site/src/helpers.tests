// Steps and questions that the page tests share.
import json
import test_tabs { BrowserTab, TestColor, css, open_tab, wait }
import ./rules/game { Game }

// Only the next five functions know where the page keeps its save, and where earlier builds did.
const save_key = "fennec"

pub fn save_text(tab: BrowserTab) -> Text? { tab.stored(:unsent, save_key) }

pub fn earlier_save_text(tab: BrowserTab) -> Text? { tab.stored(:local, save_key) }

// The page takes this for another tab's write, or misses it if it isn't heard.
pub fn put_save_text(tab: BrowserTab, text: Str?, is_heard: Bool = true) {
  tab.store(:unsent, save_key, text, is_heard: is_heard)
}

pub fn put_earlier_save_text(tab: BrowserTab, text: Str?, is_heard: Bool = true) {
  tab.store(:local, save_key, text, is_heard: is_heard)
}

pub fn has_no_save(tab: BrowserTab) -> Bool {
  tab.stored_keys(:unsent).is_empty() and tab.stored_keys(:local).is_empty()
}

pub fn put_save(tab: BrowserTab, played: Game, is_heard: Bool = true) {
  put_save_text(tab, json.encode(played), is_heard: is_heard)
}

pub fn has_saved(tab: BrowserTab, played: Game) -> Bool {
  save_text(tab) == some(json.encode(played))
}

// Few frames make the tests quick, and the page keeps time by the clock anyway.
pub fn open_game(saved: Game? = none, address: Str = "/", browser: Str = "tab") -> BrowserTab {
  tab = open_tab(address, browser: browser)
  if saved is some(played) {
    put_save(tab, played)
    tab.visit(address)
  }

  tab.set_frame_rate(5)
  wait(400ms)
  tab
}

// Where a place in the pit is on the canvas. This is worked out apart from the page's own geometry.
pub fn pixel_of(tab: BrowserTab, bearing: F64, cm: F64) -> (F64, F64) {
  scale = tab.bounding_box(css("canvas")).width / 960.0
  angle = bearing.to_radians()
  ((480.0 + cm * 1.54 * angle.sin()) * scale, (276.0 + cm * 1.54 * 0.66 * angle.cos()) * scale)
}

pub fn aim_at(tab: BrowserTab, bearing: F64, cm: F64) {
  (x, y) = pixel_of(tab, bearing, cm)
  tab.point_at(css("canvas"), x, y)
}

pub fn press_sand(tab: BrowserTab, bearing: F64, cm: F64) {
  aim_at(tab, bearing, cm)
  tab.pointer_down()
  tab.pointer_up()
}

pub fn tap_sand(tab: BrowserTab, bearing: F64, cm: F64) {
  (x, y) = pixel_of(tab, bearing, cm)
  tab.finger_down(css("canvas"), x, y)
  tab.finger_up()
}

// Buries a beetle, and waits for the longest hunt to end.
pub fn give_lesson(tab: BrowserTab, bearing: F64, cm: F64) {
  press_sand(tab, bearing, cm)
  tab.hover(css(".caption"))
  fast_forward(tab, 10s)
}

pub fn fast_forward(tab: BrowserTab, time: Duration) {
  tab.set_frame_rate(1)
  wait(time)
  tab.set_frame_rate(5)
}

pub fn sand_color(tab: BrowserTab, bearing: F64, cm: F64) -> TestColor {
  (x, y) = pixel_of(tab, bearing, cm)
  tab.color_at(css("canvas"), x, y)
}

// Bare sand is purple at every hour of the night.
pub fn is_gold(tab: BrowserTab, bearing: F64, cm: F64) -> Bool {
  color = sand_color(tab, bearing, cm)
  color.r > color.b + 15 and color.g > color.b - 10
}

pub fn news(tab: BrowserTab) -> Text { tab.texts(css(".caption strong")).join("") }

pub fn advice(tab: BrowserTab) -> Text { tab.texts(css(".caption span")).join("") }

pub fn notebook(tab: BrowserTab) -> List<Text> { tab.texts(css(".notebook output")) }

// The lines of a lesson's figures, if any are showing.
pub fn figures(tab: BrowserTab) -> List<Text> { tab.texts(css(".lesson-figures *")) }

pub fn diary_rows(tab: BrowserTab) -> List<Text> {
  tab.texts(css("tbody tr")).filter(row => row != "")
}

pub fn chosen_depth(tab: BrowserTab) -> Text {
  tab.attribute(css(".depths [aria-pressed='true']"), "aria-label") else panic("it has no label")
}

// How many beetles the sky shows as caught, missed, hand-fed and still to come.
pub fn tally(tab: BrowserTab) -> List<Int> {
  ["Caught", "Missed", "Hand-fed", "To come"].map(
    label => tab.count(css("li[aria-label='{label}']"))
  )
}

// The number in the one text that reads like "Chance of a find: 77%".
pub fn percent_after(tab: BrowserTab, words: Str) -> Int {
  texts = tab.texts(css(".forecast")).filter(text => text.starts_with(words))
  [text] = texts else panic("{texts.size} forecasts begin with {words}")
  text.strip_prefix(words)?.strip_suffix("%")?.to_int() else panic("no percentage in {text}")
}

pub fn chance_of_find(tab: BrowserTab) -> Int { percent_after(tab, "Chance of a find: ") }

// A lesson's chance may be 5 points from the truth.
pub fn shows_lesson(tab: BrowserTab, chance: Int, if_found: Str) -> Bool {
  (chance_of_find(tab) - chance).abs() <= 5 and tab.is_visible("If found: {if_found}")
}
