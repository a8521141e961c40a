// What's written on the sky: the night, what has become of its beetles, and the kit's belly.
import icons { Icon }
import ./play
import ./rules/forager { Belly, full_belly }
import ./rules/night { Turn }

table appetite(belly: Belly) -> Str {
  0    => "Famished"
  1    => "Hungry"
  2    => "Peckish"
  else => "Full"
}

pub view Scoreboard() {
  tonight = play.shown.tonight

  <header class="scoreboard">
    <hgroup>
      <h1>"A Fennec Goes Home"</h1>
      <p class="night">"Night {play.shown.night_number()} · {tonight.plan?.label else "Dusk"}"</p>
    </hgroup>
    <div class="tally">
      <ol class="beetles" aria-label="Tonight's beetles">
        for index, turn in tonight.turns key index { <UsedBeetle turn={turn}/> }
        for index in 0..tonight.beetles_left() {
          <li aria-label="To come"><Icon name={icons.bug}/></li>
        }
      </ol>
      <p class="belly" class.low={play.shown.kit().is_hungry}>
        {appetite(play.shown.belly)}
        for share in 1..=full_belly { <i class.filled={share <= play.shown.belly}></i> }
      </p>
    </div>
  </header>
}

view UsedBeetle(turn: Turn) {
  match turn {
    :hunted(:caught) => <li class="caught" aria-label="Caught"><Icon name={icons.check}/></li>
    :hunted(_) => <li class="missed" aria-label="Missed"><Icon name={icons.x}/></li>
    :hand_fed => <li class="hand-fed" aria-label="Hand-fed"><Icon name={icons.hand_heart}/></li>
  }
}
