// The practice pit: its markings, and the ground that's within the kit's reach.
import browser
import ../rules/ground { Depth, farthest, nearest, widest_bearing }
import ../rules/inner_map { lesson_width }
import ../rules/survey { Survey }
import ./geometry { Point, at, lookout }
import ./paint { Pen, fill, label, line, outline, oval, placed, rgb, shape, stroke }

// The pit is drawn a little larger than it is, so that a beetle at its edge is still inside.
const margin = 5

// On any screen, type of this many pixels has figures and capitals at least 10 pixels high.
const label_pixels = 15.0

// `pixel` is how many of the picture's units one pixel of the page covers.
pub fn draw(pen: Pen, pixel: F64) {
  size = label_pixels * pixel
  outline(pen, arc(farthest + margin) + arc(nearest - margin).reversed())
  pen.close_path()
  fill(pen, "#120e3040")
  stroke(pen, "#ffe9d040", 1.5)

  for meters in 1..=3 {
    if meters < 3 { line(pen, arc(meters * 100), "#ffe9d024", 1.0) }
    label(
      pen,
      "{meters} m",
      lookout.out(70.0, F64(meters * 100)) + at(8.0, -size),
      size,
      "#ffe9d0b0",
    )
  }

  for bearing in -60..=60 by 30 {
    ends = [nearest - margin, farthest + margin].map(cm => lookout.out(F64(bearing), F64(cm)))
    line(pen, ends, "#ffe9d024", 1.0)

    // There's little room beside the pit, so a larger label drops lower to keep clear of its rim.
    drop = (size - 12.0) * F64(bearing.abs()) / 26.0
    label(
      pen,
      compass_mark(bearing),
      lookout.out(F64(bearing), 324.0) + at(0.0, drop),
      size,
      "#ffe9d0b0",
    )
  }
}

fn compass_mark(bearing: Int) -> Text {
  if bearing == 0 { "ahead" } else if bearing < 0 { "{-bearing}° W" } else { "{bearing}° E" }
}

fn arc(distance: Int) -> List<Point> {
  List.filled_by(
    widest_bearing + 1,
    step => lookout.out(F64(step * 2 - widest_bearing), F64(distance)),
  )
}

pub fn draw_lookout(pen: Pen) {
  placed(pen, lookout, 0.0, at(1.0, 1.0), () => {
    oval(pen, at(0.0, 14.0), 76.0, 14.0, "#120e3038")
    shape(pen, "M-64-2L-62 12L-34 21L24 22L60 13L65-3Z", "#46365a")
    shape(pen, "M-64-2L-38-15L30-16L65-3L52 7L20 13L-36 11Z", "#82698a")
  })
}

// The edge of the ground where the kit would find a beetle at this depth.
pub fn edge_of_reach(seen: Survey, depth: Depth) -> List<Point> {
  corners = seen.rays.map(ray => lookout.out(F64(ray.bearing), F64(ray.reach(depth) + margin)))
  softened(softened(corners))
}

// Cuts each corner off a line, and leaves its ends where they are.
fn softened(points: [Point]) -> List<Point> {
  var cut: List<Point> = [points[0]]
  for index in 1..points.size {
    for share in [0.25, 0.75] { cut.push(points[index - 1].toward(points[index], share)) }
  }

  cut + [points[points.size - 1]]
}

// A wave of gold runs out over the directions that a find has just corrected.
pub fn draw_lesson(pen: Pen, bearing: Int, progress: F64) {
  distance = F64(nearest) + F64(farthest - nearest) * progress
  for degree in max(bearing - lesson_width, -widest_bearing)..min(
    bearing + lesson_width,
    widest_bearing,
  ) {
    strength = 1.0 - F64((degree - bearing).abs()) / F64(lesson_width)
    streak = [distance - 30.0 * strength, distance].map(cm => lookout.out(F64(degree), cm))
    line(pen, streak, rgb(0xffe2a0).css(opacity: strength * (1.0 - progress * progress)), 1.5)
  }
}

pub fn draw_reach(pen: Pen, edge: [Point]) {
  outline(pen, edge + arc(nearest - margin).reversed())
  fill(pen, "#ffb85c58")
  outline_gold(pen, edge)
  for (color, width) in [("#ffc87818", 11.0), ("#ffc87830", 5.0), ("#ffdca0", 1.5)] {
    stroke(pen, color, width)
  }
}

// The dashes are the same size on any screen, so that they can be made out on a phone.
pub fn draw_reach_if_found(pen: Pen, edge: [Point], pixel: F64) {
  outline_gold(pen, edge)
  pen.set_line_dash([5.0 * pixel, 5.0 * pixel])
  stroke(pen, "#c8ffe0", 1.5 * pixel)
  pen.set_line_dash(List<F64>())
}

// Begins a path along the edge, with a gap wherever there's no gold between it and the pit's rim.
fn outline_gold(pen: Pen, edge: [Point]) {
  pen.begin_path()
  var had_gold = false
  for point in edge {
    has_gold = point.cm_from_lookout() > F64(nearest - margin) + 0.5
    if has_gold or had_gold { pen.line_to(point.x, point.y) } else { pen.move_to(point.x, point.y) }
    had_gold = has_gold
  }
}
