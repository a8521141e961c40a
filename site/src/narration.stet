// What the page says about the game.
import ./acts { Act }
import ./rules/forager { can_hunt }
import ./rules/game { Game }
import ./rules/ground { Depth }
import ./rules/hunt { Hunt, Listen }
import ./rules/night { catches_for_release }
import ./rules/survey { Survey }
import ./rules/wild

const names: List<Text> = ["Tafat", "Azru", "Itri", "Tiziri", "Anzar", "Nour", "Zuzu", "Sahel"]

pub fn name_of(shown: Game) -> Text { names[shown.kit_number.floor_mod(names.size)] }

pub fn direction(bearing: Int) -> Text {
  if bearing == 0 { return "straight ahead" }
  if bearing < 0 { "{-bearing}° west" } else { "{bearing}° east" }
}

fn around(bearing: Int) -> Text {
  if bearing == 0 { direction(0) } else { "around {direction(bearing)}" }
}

// Says what has just happened, and then what it means or what to do about it.
pub data Caption { news: Text, advice: Text }

fn say(news: Str, advice: Str) -> Caption { Caption { news, advice } }

pub fn caption(
  shown: Game,
  skill: Survey,
  depth: Depth,
  act: Act,
  latest: Hunt?,
  listen: Listen?,
) -> Caption {
  // Whenever the keeper could bury a beetle where there's no gold, the advice says so.
  spec can_bury = shown.stage() == :practice and shown.tonight.turns.size < 6 and shown.belly > 0
  claim if act.shows_result and can_bury and every ray in skill.rays { ray.reach(depth) < 80 } {
    result.advice
      == if depth == :shallow {
        "There's no gold at this depth yet."
      } else {
        "There's no gold at this depth yet. Try a shallower beetle."
      }
  }

  name = name_of(shown)
  if act == :sleep {
    return say("{name} sleeps through the heat of the day.", "Kits grow in their sleep.")
  }

  if not act.shows_result { return during_hunt(name, listen) }
  if shown.stage() == :dusk { return at_dusk(shown) }
  if shown.stage() is :failed_trial | :released { return verdict(shown) }

  usual = if latest is some(done) { after_hunt(name, done) } else { between_hunts(shown) }
  Caption { ..usual, advice: urgent_advice(shown, skill, depth) else usual.advice }
}

fn urgent_advice(shown: Game, skill: Survey, depth: Depth) -> Text? {
  name = name_of(shown)
  if shown.tonight.beetles_left() == 0 { return "That was the last beetle. Let {name} sleep." }
  if not can_hunt(shown.belly) {
    return "{name} is too hungry to hunt, and needs a beetle from your hand."
  }

  if shown.stage() == :trial {
    return "These beetles are wild, and {name} has to find them alone."
  }

  if skill.reaches_pit(depth) { return none }
  no_gold = "There's no gold at this depth yet."
  if depth == :shallow { no_gold } else { "{no_gold} Try a shallower beetle." }
}

fn verdict(shown: Game) -> Caption {
  (name, catches) = (name_of(shown), shown.tonight.catches())
  news = "{name} caught {catches} of {wild.count} unaided"
  if shown.stage() == :released {
    return say("{news}, and doesn't need you any more.", "That was the whole idea.")
  }

  say("{news}, and stays with you for now.", "Sleep, and then practice where the gold runs short.")
}

fn at_dusk(shown: Game) -> Caption {
  (name, now) = (name_of(shown), shown.tonight.ears)
  before = shown.past.last()?.ears else now
  if now == before {
    return say("{name}'s ears are fully grown.", "Lessons will last from now on.")
  }

  say(
    "{name}'s ears grew: the west by {now.west - before.west} mm, and the east by {now.east - before.east}.",
    "Old lessons are a little off now. Practice, or try for {catches_for_release} of {wild.count} wild beetles?",
  )
}

fn between_hunts(shown: Game) -> Caption {
  name = name_of(shown)
  if shown.tonight.turns.last() == some(:hand_fed) {
    return say(
      "{name} takes the beetle from your fingers.",
      "That fills a belly, but it teaches nothing and isn't a catch.",
    )
  }

  is_new = shown.past.is_empty() and shown.tonight.turns.is_empty()
  say(
    if is_new {
      "{name} is an orphan, and digs in all the wrong places."
    } else {
      "{name} is all ears."
    },
    "Press the sand to bury a beetle. The gold patch is where {name} can find one so far.",
  )
}

fn during_hunt(name: Str, listen: Listen?) -> Caption {
  heard = listen else return say("Something rustles under the sand.", "{name} listens.")
  news = "{name} places it {direction(heard.guess.bearing)}."
  if heard.is_sure() { return say(news, "The fan is narrow enough to dig.") }
  say(news, "The fan is too wide to dig.")
}

fn after_hunt(name: Str, done: Hunt) -> Caption {
  (beetle, hole) = (done.beetle, done.last_listen().estimate())
  match done.outcome() {
    :caught => say(
      "Caught! {name}'s map is corrected {around(beetle.bearing)}.",
      "Far beetles teach aim and deep ones teach depth, so try just inside the gold's edge.",
    )
    :dug_wide => say(
      "{name} dug {hole.spot.distance_to(beetle.spot())} cm wide, and learned nothing.",
      "Only a find corrects the map. Bury the next one nearer, well inside the gold.",
    )
    :dug_shallow => say(
      "Right place, but {name} stopped at {hole.depth} cm of {beetle.depth.cm}.",
      "Only a find corrects the map. Work down from a shallower beetle in that direction.",
    )
    :too_unsure => say(
      "The beetle went still before {name} was sure enough to dig.",
      "A near or shallow beetle is easier to hear, and so is any beetle on a full belly.",
    )
  }
}
