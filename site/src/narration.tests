import test_tabs { wait }
import ./helpers { advice, give_lesson, news, open_game }
import ./rules/game { Move, altered }
import ./rules/games { burying, itri_after }
import ./rules/ground { Beetle }
import ./rules/hunt { Kit, no_noise }
import ./rules/inner_map { InnerMap, Memory }

const no_gold = "There's no gold at this depth yet. Try a shallower beetle."

test "the advice follows the choice of depth, and says when there's no gold" with test_tabs {
  tab = open_game()
  tab.click("Deep")
  expect news(tab) == "Itri is an orphan, and digs in all the wrong places."
  expect advice(tab) == no_gold
  tab.click("Middling")
  expect advice(tab)
    == "Press the sand to bury a beetle. The gold patch is where Itri can find one so far."
}

test "a miss where there's no gold says so, until the kit has to be fed" with test_tabs {
  set_time_limit(120s)
  tab = open_game()
  tab.click("Deep")
  give_lesson(tab, -60.0, 150.0)
  expect news(tab) == "Itri dug 40 cm wide, and learned nothing." and advice(tab) == no_gold
  give_lesson(tab, -60.0, 150.0)
  expect advice(tab) == "Itri is too hungry to hunt, and needs a beetle from your hand."

  tab.click("Hand-feed")
  wait(2s)
  expect news(tab) == "Itri takes the beetle from your fingers." and advice(tab) == no_gold
}

test "with no gold even for a shallow beetle, nothing shallower is suggested" with test_tabs {
  itri = Game(2)
  too_unsure = InnerMap.of(direction => Memory { ..itri.map.at(direction), doubt: 900 })
  tab = open_game(saved: altered(itri, map: too_unsure))
  expect advice(tab) == "There's no gold at this depth yet."
}

fn advice_for_deep(moves: [Move]) -> Text {
  played = itri_after(moves)
  expect not Survey(played).reaches_pit(:deep)
  caption(played, Survey(played), :deep, :rest, none, none).advice
}

test "the last beetle, dusk and a trial keep their advice where there's no gold" {
  far = burying(-60, 300, depth: :deep)
  expect advice_for_deep([far, :hand_feed, far, :hand_feed, far, :hand_feed])
    == "That was the last beetle. Let Itri sleep."
  expect advice_for_deep([:sleep]).starts_with("Old lessons are a little off now.")
  expect advice_for_deep([:sleep, :begin(:trial)]).starts_with("These beetles are wild")
}

// This tries the pit's near edge itself, apart from the survey that the page draws from.
fn finds_any_beetle(played: Game, depth: Depth) -> Bool {
  fed = Kit { ..played.kit(), is_hungry: false }
  List
    .filled_by(29, index => Beetle { bearing: 5 * index - 70, distance: 80, depth })
    .any(beetle => fed.hunt(beetle, no_noise).outcome() == :caught)
}

test "in any practice, advice speaks of gold only if there's some, and denies it only if there's none" (
  kit_number: u8,
  moves: List<Move>,
) {
  var played = Game(kit_number)
  for move in moves {
    latest = played.play(move)
    if played.stage() != :practice { continue }
    skill = Survey(played)
    for depth in Depth.all {
      has_gold = finds_any_beetle(played, depth)
      for act in Act.all {
        said = caption(played, skill, depth, act, latest, latest?.last_listen()).advice
        if said.contains("gold") { expect has_gold == not said.contains("no gold") }
      }
    }
  }
}
