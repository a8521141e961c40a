// The inner map, as threads that set out in a true direction and bend to where the kit places it.
import ../play
import ../rules/survey { Ray }
import ../scene/geometry { Point, at }

const radius = 118.0

fn chart_point(bearing: Int, share: F64) -> Point {
  angle = F64(bearing).to_radians()
  at(angle.sin(), angle.cos()) * (radius * share)
}

table accuracy(error: Int) -> Literal {
  0..=3 => "true"
  4..=8 => "near"
  else  => "astray"
}

pub view MapChart() {
  <section class="inner-map">
    <h2>"Inner map" <output>"{play.skill.mean_error().to_fixed(1)}° off"</output></h2>
    <svg viewBox="-130 -6 260 132" role="img" aria-label="Where the kit places each direction">
      for ray in play.skill.rays key ray.bearing {
        if ray.bearing % 10 == 0 { <Thread ray={ray}/> }
      }
      <circle class="hub" r="4"/>
    </svg>
    <p>"Each thread bends to where the kit thinks that direction is. Finds comb them straight."</p>
  </section>
}

view Thread(ray: Ray) {
  (truth, bend, end) =
    (chart_point(ray.bearing, 1.0), chart_point(ray.bearing, 0.7), chart_point(ray.believed, 1.0))

  <line x2={truth.x} y2={truth.y}/>
  <g class={accuracy(ray.error())}>
    <path d="M0 0Q{bend.x} {bend.y} {end.x} {end.y}"/>
    <circle cx={end.x.round_to(1)} cy={end.y.round_to(1)} r="3" data-bearing={ray.bearing}/>
  </g>
}
