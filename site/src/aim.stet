// Where the keeper is about to bury a beetle.
import ./new_kit
import ./play
import ./rules/forecast
import ./rules/ground { Beetle, Depth }
import ./rules/survey { Survey }
import ./saving
import ./scene/geometry { Point, at }

pub var depth = Depth.shallow

// The mouse and the keys aim with the pointer. A tap's aim stays, and shows whenever the pointer
// isn't in the pit.
var pointer: Point? = none
var tapped: Point? = none

// Where a finger came down. That's no aim yet, since the finger may be about to scroll.
var finger: Point? = none

fn beetle_at(point: Point?, chosen: Depth) -> Beetle? { geometry.beetle_at(try point, chosen) }

live under_pointer = beetle_at(@pointer, @depth)

live aimed: Beetle? = if @under_pointer is none {
  beetle_at(@tapped, @depth)
} else {
  @under_pointer
}

pub live beetle: Beetle? = if @aimed is some(it) and play.allows(:bury(it)) { it } else { none }

pub live is_by_finger = @beetle is not none and @under_pointer is none

// The pointer is often still where the kit has just dug, and mustn't hide how that went.
pub live preview: Beetle? = if play.act == :react and not @is_by_finger { none } else { @beetle }

pub data Lesson { beetle: Beetle, chance: Int, if_found: Survey }

pub live lesson: Lesson? = if @preview is some(it) {
  kit = play.shown.kit()
  Lesson {
    beetle: it,
    chance: forecast.chance_of_find(kit, it),
    if_found: forecast.if_found(kit, it),
  }
} else {
  none
}

pub fn choose(chosen: Depth) { @depth = chosen }

task start_each_kit_shallow {
  restart on new_kit.arrivals

  @depth = :shallow
}

// Every move and every new kit changes the game, whichever tab it came from.
task forget_tap {
  restart on saving.current

  @tapped = none
}

fn point_of(event: PointerEvent) -> Point { at(event.x, event.y) * (geometry.width / event.width) }

pub fn begin_press(event: PointerEvent) {
  @finger = if event.touch { point_of(event) } else { none }
  follow(event)
}

pub fn cancel_press() { @finger = none }

pub fn follow(event: PointerEvent) {
  if not event.touch { @pointer = point_of(event) }
}

pub fn leave(event: PointerEvent) {
  if not event.touch { @pointer = none }
}

pub fn press(event: PointerEvent) {
  // A click's position is rounded to whole pixels, so the place that's already known is preferred.
  if @finger is not none or event.touch {
    tap(@finger.take() else point_of(event))
    return
  }

  if @pointer is none { follow(event) }
  if @under_pointer is not none { bury() }
}

fn tap(point: Point) {
  claim never uses Storage.set

  if beetle_at(point, @depth) is some(it) and not play.allows(:bury(it)) { return }
  @pointer = none
  @tapped = point
}

fn clear() {
  @pointer = none
  @tapped = none
}

pub fn press_key(event: KeyEvent) {
  if event.alt or event.ctrl or event.meta { return }
  (degrees, cm) = if event.shift { (1, 1) } else { (5, 10) }
  match event.key {
    "ArrowLeft" => nudge(-degrees, 0)
    "ArrowRight" => nudge(degrees, 0)
    "ArrowUp" => nudge(0, -cm)
    "ArrowDown" => nudge(0, cm)
    "Escape" => clear()
    "Enter" | " " => if @aimed is none { nudge(0, 0) } else if not event.repeat { bury() }
    else => return
  }

  event.prevent_default()
}

fn nudge(degrees: Int, cm: Int) {
  from = @aimed else Beetle { bearing: 0, distance: 120, depth: @depth }
  to = ground.beetle_nearest(from.bearing + degrees, from.distance + cm, @depth)
  @pointer = geometry.lookout.out(F64(to.bearing), F64(to.distance))
  @tapped = none
}

pub fn bury() { play.make(:bury(@beetle else return)) }
