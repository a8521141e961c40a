import test_tabs { css }
import ./helpers { aim_at, open_game }
import ./rules/keepers { Keeper }

with test_tabs

test "a lesson's tag can be read at the side of a narrow window" {
  tab = open_game()
  tab.resize(360, 740)
  aim_at(tab, -70.0, 300.0)
  expect tab.bounding_box(css(".lesson-tag")).x >= 0.0
}

test "the belly can be seen during a trial on a small phone" {
  tab = open_game(saved: Keeper.doting.game_at_dusk(2, 2))
  tab.resize(320, 640)
  tab.click("Hold the trial")
  mark = tab.bounding_box(css(".belly i:last-of-type"))
  expect mark.x + mark.width <= 320.0
}
