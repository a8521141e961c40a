import test_tabs { wait }
import ./helpers { advice, give_lesson, news, open_game }

const no_gold = "There's no gold at this depth yet. Try a shallower beetle."

test "the advice follows the choice of depth, and says when there's no gold" with test_tabs {
  tab = open_game()
  tab.click("Deep")
  expect news(tab) == "Itri is an orphan, and digs in all the wrong places."
  expect advice(tab) == no_gold
  tab.click("Middling")
  expect advice(tab)
    == "Press the sand to bury a beetle. The gold patch is where Itri can find one so far."
}

test "a miss where there's no gold says so, until the kit has to be fed" with test_tabs {
  set_time_limit(120s)
  tab = open_game()
  tab.click("Deep")
  give_lesson(tab, -60.0, 150.0)
  expect news(tab) == "Itri dug 40 cm wide, and learned nothing." and advice(tab) == no_gold
  give_lesson(tab, -60.0, 150.0)
  expect advice(tab) == "Itri is too hungry to hunt, and needs a beetle from your hand."

  tab.click("Hand-feed")
  wait(2s)
  expect news(tab) == "Itri takes the beetle from your fingers." and advice(tab) == no_gold
}
