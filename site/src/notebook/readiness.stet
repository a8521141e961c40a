// How much of a trial night the kit could manage now.
import ../play
import ../rules/ground { Depth }
import ../rules/wild

pub view Readiness() {
  <section class="readiness">
    <h2>"Ready for the wild" <output>"{play.skill.readiness()}%"</output></h2>
    for depth in Depth.all {
      percent = play.skill.percent_in_reach(depth)
      <div class="gauge">
        <span>{depth.label}</span>
        <div><i style.width="{percent}%"></i></div>
        <b>"{percent}%"</b>
      </div>
    }
    <p>
      "How much of the sand is gold from {(F64(wild.nearest) / 100.0).to_fixed(1)} m out, where the wild beetles live."
    </p>
  </section>
}
