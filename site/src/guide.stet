// How to play.
import icons { Icon }
import ./rules/forecast { advised_chance }
import ./rules/hunt { rustles, sure_spread }
import ./rules/inner_map { lesson_width }
import ./rules/night { Plan, catches_for_release }

pub view Guide() {
  <ul class="guide">
    <li>
      <Icon name={icons.bug}/>
      <p>
        <b>"Bury a beetle."</b>
        " You have {Plan.practice.beetles} a night. Choose a depth, and press the sand."
        " With a finger, tap to aim and then press Bury here, or tap outside the pit to put the"
        " aim away."
        " Gold marks where a fed kit can find one, though near its edge that takes luck."
      </p>
    </li>
    <li>
      <Icon name={icons.scale}/>
      <p>
        <b>"Weigh it first."</b>
        " Aiming gives the chance of a find, with the kit as hungry as it is now. “If found” gives"
        " the notebook's two figures after a find with no noise, and the dashed line is where the"
        " gold's edge would then be. The chance is an estimate, good to 5 points."
      </p>
    </li>
    <li>
      <Icon name={icons.ear}/>
      <p>
        <b>"Watch the fan."</b>
        " The kit digs at its middle. If it's wider than ±{sure_spread / 10}°, the kit moves"
        " and listens again. A beetle rustles only {rustles} times."
      </p>
    </li>
    <li>
      <Icon name={icons.sparkles}/>
      <p>
        <b>"Only a find teaches."</b>
        " It corrects the map for {lesson_width}° to each side."
        " Far beetles teach aim, and deep ones teach depth. Easy ones teach little."
      </p>
    </li>
    <li>
      <Icon name={icons.hand_heart}/>
      <p>
        <b>"Misses make it hungry,"</b>
        " and hunger blurs its hearing. Hand-feeding fills it up, for the price of a beetle."
      </p>
    </li>
    <li>
      <Icon name={icons.sunrise}/>
      <p>
        <b>"Ears grow by day,"</b>
        " which throws old lessons off, most of all at the sides and deep down."
        " “After a sleep” is the least and the most readiness that today's map could have tomorrow."
      </p>
    </li>
    <li>
      <Icon name={icons.moon_star}/>
      <p>
        <b>"Hold a trial at any dusk."</b>
        " The kit goes home if it catches {catches_for_release} of {Plan.trial.beetles}"
        " wild beetles unaided. Its chance of going home is given to within 10 points, if you"
        " hand-feed only an empty kit, and the trial is recommended from {advised_chance}%."
        " Five nights is good keeping."
      </p>
    </li>
    <li>
      <Icon name={icons.link}/>
      <p>
        <b>"Send a friend your kit."</b>
        " Copy link, in the Diary, gives them the same kit on night 1, untaught and with the same"
        " luck, to try to beat you. A link asks before it takes the place of a saved kit."
      </p>
    </li>
  </ul>
}
