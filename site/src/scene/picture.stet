// The whole picture. It trails a little behind the game, so that nothing in it jumps.
import browser
import ./beetle
import ./desert
import ./fan
import ./farewell
import ./feelings
import ./fennec { Fennec }
import ./frame { Frame }
import ./geometry { Point, eased }
import ./paint { Pen }
import ./pit

pub type Picture { kit: Fennec, hour: F64, reach: List<Point>, farewell_seconds: F64 = 0.0 }

pub fn Picture.new(now: Frame) -> Picture {
  Picture { kit: now.kit(), hour: now.hour(), reach: now.reach }
}

pub fn Picture.follow(edit self, now: Frame, seconds: F64) {
  (quickly, slowly) = (1.0 - (-20.0 * seconds).exp(), 1.0 - (-5.0 * seconds).exp())
  @farewell_seconds = if now.is_farewell() { @farewell_seconds + seconds } else { 0.0 }
  goal = if now.is_farewell() { farewell.leaving(now.kit(), @farewell_seconds) } else { now.kit() }
  @kit = Fennec {
    ..goal,
    place: @kit.place.toward(goal.place, quickly),
    pose: @kit.pose + (goal.pose - @kit.pose) * quickly,
    west_ear: @kit.west_ear + (goal.west_ear - @kit.west_ear) * slowly,
    east_ear: @kit.east_ear + (goal.east_ear - @kit.east_ear) * slowly,
  }

  @hour += (now.hour() - @hour) * slowly
  for index, point in now.reach { @reach[index] = @reach[index].toward(point, slowly) }
}

// `clock` drives whatever moves by itself, such as the stars and the kit's tail. `pixel` is how
// many of the picture's units one pixel of the page covers.
pub fn Picture.draw(self, pen: Pen, now: Frame, clock: F64, pixel: F64) {
  desert.draw(pen, @hour, clock)
  pit.draw_lookout(pen)
  farewell.draw_wild_fennecs(pen, @farewell_seconds, clock)

  // The pit fades away once the kit has no more use for it.
  pen.global_alpha = 1.0 - eased(@farewell_seconds / 2.0)
  pit.draw(pen, pixel)
  pit.draw_reach(pen, @reach)
  for done in now.finished {
    if done.hole is some(hole) { beetle.draw_hole(pen, hole, 1.0) }
  }

  draw_hunt(pen, now, clock)
  pit.draw_reach_if_found(pen, now.reach_if_found, pixel)
  pen.global_alpha = 1

  @kit.draw(pen, clock)
  @draw_flourish(pen, now)
  if now.aim is some(aimed) { beetle.draw_buried(pen, aimed, clock) }
}

// A failed hunt stays on the sand until the next move, so that the keeper can see what went wrong.
fn draw_hunt(pen: Pen, now: Frame, clock: F64) {
  done = now.latest else return
  if now.act == :react and now.is_catch() {
    pit.draw_lesson(pen, done.beetle.bearing, now.progress)
  }

  if now.act.shows_result and now.is_catch() { return }
  if now.listen is some(heard) {
    fan.draw(pen, heard, if now.act == :listen { eased(now.progress * 2.5) } else { 1.0 })
  }

  if now.act == :dig and done.hole is some(hole) { beetle.draw_hole(pen, hole, now.progress) }
  if now.act is :notice | :listen { beetle.draw_rustle(pen, done.beetle, now.progress) }
  beetle.draw_buried(pen, done.beetle, if now.act.shows_result { 0.0 } else { clock })
}

fn Picture.draw_flourish(self, pen: Pen, now: Frame) {
  match now.act {
    :dig => beetle.draw_flying_sand(
      pen,
      @kit.place,
      if @kit.faces_east { 1.0 } else { -1.0 },
      now.progress,
    )
    :react if now.is_catch() => beetle.draw_tossed(pen, @kit.place, now.progress)
    :react => feelings.draw_puzzlement(pen, @kit.place, now.progress)
    :eat => feelings.draw_hearts(pen, @kit.place, now.progress)
    :sleep => feelings.draw_snores(pen, @kit.place, now.progress)
    else => {}
  }
}
