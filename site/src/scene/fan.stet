// The fan of uncertainty, which shows where the kit thinks a rustle came from.
import browser
import ../rules/ground
import ../rules/hunt { Listen }
import ./geometry { point_of, squash, units_per_cm }
import ./paint { Pen, fill, line, outline, rgb, ring, stroke }

const sure_color = rgb(0x86e6f0)
const unsure_color = rgb(0xe2a8ff)
const layers = 5

// The fan unfolds as `opening` goes from 0 to 1.
pub fn draw(pen: Pen, listen: Listen, opening: F64) {
  color = if listen.is_sure() { sure_color } else { unsure_color }
  from = point_of(listen.from)
  (bearing, range) = (F64(listen.guess.bearing), F64(listen.sound.range))
  spread = F64(listen.guess.spread) / 10.0 * opening

  // The layers pile up toward the middle, where the beetle seems likeliest.
  for layer in 1..=layers {
    half = spread * F64(layer) / F64(layers)
    outline(
      pen,
      [from]
        + List.filled_by(9, step => from.out(bearing + half * F64(step - 4) / 4.0, range + 24.0)),
    )
    fill(pen, color.css(opacity: 0.13))
  }

  pen.close_path()
  stroke(pen, color.css(opacity: 0.75), 1.2)

  estimate = point_of(listen.estimate().spot)
  pen.set_line_dash([3.0, 6.0])
  line(pen, [from, estimate], "#ffffffc0", 1.4)
  if listen.is_sure() {
    radius = F64(ground.paw_reach) * units_per_cm
    ring(pen, estimate, radius, radius * squash, color.css(opacity: opening), 2.0)
  }

  pen.set_line_dash(List<F64>())
}
