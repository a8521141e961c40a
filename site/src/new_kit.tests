import test_tabs { BrowserTab, css, wait }
import ./helpers { fast_forward, is_gold, news, open_game }

with test_tabs

fn chosen_depth(tab: BrowserTab) -> Text {
  tab.attribute(css(".depths [aria-pressed='true']"), "aria-label") else panic("it has no label")
}

test "the depth stays from night to night, and a new kit starts on Shallow in every tab" {
  set_time_limit(120s)
  tab = open_game()
  for label in ["Deep", "Sleep until dusk", "End the night"] { tab.click(label) }
  fast_forward(tab, 4s)
  tab.click("Practice tonight")
  expect chosen_depth(tab) == "Deep"

  other = open_game()
  other.click("Deep")
  for label in ["Diary", "Start over", "Take a new kit"] { tab.click(label) }
  wait(2s)
  for either in [tab, other] {
    expect news(either).starts_with("Tiziri is an orphan") and chosen_depth(either) == "Shallow"
    expect is_gold(either, 0.0, 90.0)
  }
}
