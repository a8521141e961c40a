// How much of a trial night the kit could manage now.
import ../play
import ../rules/forecast
import ../rules/ground { Depth }
import ../rules/night { catches_for_release }
import ../rules/wild

pub view Readiness() {
  <section class="readiness">
    <h2>"Ready for the wild" <output>"{play.skill.readiness()}%"</output></h2>
    for depth in Depth.all {
      percent = play.skill.percent_in_reach(depth)
      <div class="gauge">
        <span>{depth.label}</span>
        <div><i style.width="{percent}%"></i></div>
        <b>"{percent}%"</b>
      </div>
    }
    if play.shown.stage() != :released { <AfterSleep/> }
    <p>
      "This is the gold from {(F64(wild.nearest) / 100.0).to_fixed(1)} m out, where wild "
      "beetles live. A kit that catches {catches_for_release} of {wild.count} in a trial goes home."
    </p>
  </section>
}

view AfterSleep() {
  // Most moves change none of these, and then the nine surveys aren't made again.
  live ears = play.shown.tonight.ears
  live map = play.shown.map
  live leans_west = play.shown.leans_west
  live outlook = forecast.after_sleep(@ears, @map, @leans_west)

  <p class="forecast">
    if @outlook.least == @outlook.most {
      "After a sleep: {@outlook.least}%"
    } else {
      "After a sleep: {@outlook.least}–{@outlook.most}%"
    }
  </p>
}
