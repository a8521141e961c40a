// What the page says about the game.
import ./acts { Act }
import ./rules/game { Game }
import ./rules/hunt { Hunt, Listen }

const names: List<Text> = ["Tafat", "Azru", "Itri", "Tiziri", "Anzar", "Nour", "Zuzu", "Sahel"]

pub fn name_of(shown: Game) -> Text { names[shown.kit_number.floor_mod(names.size)] }

pub fn direction(bearing: Int) -> Text {
  if bearing == 0 { return "straight ahead" }
  if bearing < 0 { "{-bearing}° west" } else { "{bearing}° east" }
}

// Says what has just happened, and then what it means or what to do about it.
pub data Caption { news: Text, advice: Text }

fn say(news: Str, advice: Str) -> Caption { Caption { news, advice } }

pub fn caption(shown: Game, act: Act, latest: Hunt?, listen: Listen?) -> Caption {
  name = name_of(shown)
  if not act.shows_result { return during_hunt(name, listen) }
  if latest is some(done) { return after_hunt(name, done) }
  say(
    "{name} is an orphan, and digs in all the wrong places.",
    "Press the sand to bury a beetle. The gold patch is where {name} can find one so far.",
  )
}

fn during_hunt(name: Str, listen: Listen?) -> Caption {
  heard = listen else return say("Something rustles under the sand.", "{name} listens.")
  news = "{name} places it {direction(heard.guess.bearing)}."
  if heard.is_sure() { return say(news, "The fan is narrow enough to dig.") }
  say(news, "The fan is too wide to dig.")
}

fn after_hunt(name: Str, done: Hunt) -> Caption {
  (beetle, hole) = (done.beetle, done.last_listen().estimate())
  match done.outcome() {
    :caught => say(
      "Caught! {name}'s map is corrected around {direction(beetle.bearing)}.",
      "Far beetles teach aim and deep ones teach depth, so try just inside the gold's edge.",
    )
    :dug_wide => say(
      "{name} dug {hole.spot.distance_to(beetle.spot())} cm wide, and learned nothing.",
      "Only a find corrects the map. Bury the next one nearer, well inside the gold.",
    )
    :dug_shallow => say(
      "Right place, but {name} stopped at {hole.depth} cm of {beetle.depth.cm}.",
      "Only a find corrects the map. Work down from a shallower beetle in that direction.",
    )
    :too_unsure => say(
      "The beetle went still before {name} was sure enough to dig.",
      "A near or shallow beetle is easier to hear, and so is any beetle on a full belly.",
    )
  }
}
