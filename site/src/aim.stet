// Where the keeper is about to bury a beetle.
import ./play
import ./rules/forecast
import ./rules/ground { Beetle, Depth }
import ./rules/survey { Survey }
import ./scene/geometry { Point, at }

pub var depth = Depth.shallow
var pointer: Point? = none

live under_pointer: Beetle? = if @pointer is some(point) {
  geometry.beetle_at(point, @depth)
} else {
  none
}

pub live beetle: Beetle? = if @under_pointer is some(it) and play.allows(:bury(it)) {
  it
} else {
  none
}

// The pointer is often still where the kit has just dug, and mustn't hide how that went.
pub live preview: Beetle? = if play.act == :react { none } else { @beetle }

pub data Lesson { beetle: Beetle, chance: Int, if_found: Survey }

pub live lesson: Lesson? = if @preview is some(aimed) {
  kit = play.shown.kit()
  Lesson {
    beetle: aimed,
    chance: forecast.chance_of_find(kit, aimed),
    if_found: forecast.if_found(kit, aimed),
  }
} else {
  none
}

pub fn choose(chosen: Depth) { @depth = chosen }

task start_each_kit_shallow {
  restart on play.kit_changes

  @depth = :shallow
}

pub fn follow(event: PointerEvent) {
  @pointer = at(event.x, event.y) * (geometry.width / event.width)
}

pub fn clear() { @pointer = none }

pub fn press(event: PointerEvent) {
  // A click's position is rounded to whole pixels, so the aim that's showing is preferred.
  if @pointer is none { follow(event) }
  bury()

  // A finger doesn't stay over the sand, as a mouse does.
  if event.touch { clear() }
}

pub fn press_key(event: KeyEvent) {
  if event.alt or event.ctrl or event.meta { return }
  (degrees, cm) = if event.shift { (1, 1) } else { (5, 10) }
  match event.key {
    "ArrowLeft" => nudge(-degrees, 0)
    "ArrowRight" => nudge(degrees, 0)
    "ArrowUp" => nudge(0, -cm)
    "ArrowDown" => nudge(0, cm)
    "Escape" => clear()
    "Enter" | " " => if @under_pointer is none { nudge(0, 0) } else if not event.repeat { bury() }
    else => return
  }

  event.prevent_default()
}

fn nudge(degrees: Int, cm: Int) {
  from = @under_pointer else Beetle { bearing: 0, distance: 120, depth: @depth }
  to = ground.beetle_nearest(from.bearing + degrees, from.distance + cm, @depth)
  @pointer = geometry.lookout.out(F64(to.bearing), F64(to.distance))
}

fn bury() { play.make(:bury(@beetle else return)) }
