// The latest rustle as each ear heard it, and what the kit made of the differences.
import ../narration { direction }
import ../play
import ../rules/hunt { Listen }

pub view Hearing() {
  ears = play.shown.tonight.ears
  sound = play.listen?.sound
  shift = (F64(sound?.lag else 0) / 45.0).clamp(-48.0, 48.0)
  loudness = if sound is none { 0.0 } else { 17.0 }
  quietness = loudness * (10.0).pow(-F64(sound?.gap else 0) / 2000.0)
  is_east_lower = (play.listen?.guess.bearing else 0) >= 0

  <section class="hearing">
    <h2>"Two ears"</h2>
    <svg
      viewBox="0 0 260 80"
      role="img"
      aria-label="The west ear is {ears.west} mm long, and the east {ears.east}."
    >
      <Trace
        name="West"
        length={ears.west}
        y={20.0}
        start={128.0 + shift}
        loudness={if is_east_lower { quietness } else { loudness }}
      />
      <Trace
        name="East"
        length={ears.east}
        y={60.0}
        start={128.0 - shift}
        loudness={if is_east_lower { loudness } else { quietness }}
      />
    </svg>
    if play.listen is some(heard) {
      <Reading heard={heard}/>
    } else {
      <p class="reading">
        "A rustle reaches the nearer ear first, which gives its bearing. "
        "It's louder in the lower ear, which gives its depth."
      </p>
    }
  </section>
}

view Trace(name: Str, length: Int, y: F64, start: F64, loudness: F64) {
  <text x="0" y={y - 2.0} class="strong">{name}</text>
  <text x="0" y={y + 11.0}>"{length} mm"</text>
  <polyline class="trace" points="52,{y} {burst(start, y, loudness)} 260,{y}"/>
}

// Time runs to the right, so the ear that hears a rustle first has its burst farther left.
fn burst(start: F64, y: F64, loudness: F64) -> Text {
  points = List.filled_by(80, step => {
    age = F64(step) / 10.0
    swing = loudness * age * (1.0 - age).exp() * (age * 8.0).sin()
    "{(start + F64(step)).to_fixed(1)},{(y + swing).to_fixed(1)}"
  })

  points.join(" ")
}

view Reading(heard: Listen) {
  <dl class="reading">
    <dt>{lead(heard.sound.lag)}</dt>
    <dd>{direction(heard.guess.bearing)}</dd>
    <dt>"Lower ear +{(F64(heard.sound.gap) / 100.0).to_fixed(1)} dB"</dt>
    <dd>"{heard.guess.depth} cm deep"</dd>
    <dt>"Fan ±{(F64(heard.guess.spread) / 10.0).to_fixed(1)}°"</dt>
    <dd class.unsure={not heard.is_sure()}>
      if heard.is_sure() { "sure enough" } else { "too unsure" }
    </dd>
  </dl>
}

fn lead(lag: Int) -> Text {
  if lag == 0 { return "Both ears at once" }
  "{if lag < 0 { "West" } else { "East" }} first by {(F64(lag.abs()) / 10.0).to_fixed(1)} µs"
}
