// Places in the picture, which is always 960 units wide, whatever its size on the screen.
import ../rules/ground { Beetle, Depth, Spot, farthest, nearest, widest_bearing }

pub const width = 960.0
pub const height = 620.0

pub data Point { x: F64, y: F64 }
pub Point is vector

pub fn at(x: F64, y: F64) -> Point { Point { x, y } }

pub fn Point.toward(self, other: Point, share: F64) -> Point { self + (other - self) * share }

// The ground is seen from above and in front, so a circle on it is this much flatter.
pub const squash = 0.66
pub const units_per_cm = 1.54

pub const lookout = at(480.0, 276.0)

pub fn point_of(spot: Spot) -> Point {
  lookout + at(F64(spot.east), F64(spot.south) * squash) * units_per_cm
}

// The point that's so many centimeters from this one along the ground.
pub fn Point.out(self, bearing: F64, cm: F64) -> Point {
  angle = bearing.to_radians()
  self + at(angle.sin(), angle.cos() * squash) * (cm * units_per_cm)
}

// How many centimeters east and south of the lookout a point is, along the ground.
fn Point.on_ground(self) -> (F64, F64) {
  offset = (self - lookout) / units_per_cm
  (offset.x, offset.y / squash)
}

pub fn Point.cm_from_lookout(self) -> F64 {
  (east, south) = @on_ground()
  east.hypot(south)
}

// The beetle that a press at this point would bury. A press just outside the pit counts as its
// edge.
pub fn beetle_at(point: Point, depth: Depth) -> Beetle? {
  (east, south) = point.on_ground()
  bearing = try east.atan2(south).to_degrees().round().to_int()
  distance = try east.hypot(south).round().to_int()
  if bearing.abs() > widest_bearing + 8 or not nearest - 25 <= distance <= farthest + 20 {
    return none
  }

  ground.beetle_nearest(bearing, distance, depth)
}

// Goes from 0 to 1 as `share` does, starting and stopping gently.
pub fn eased(share: F64) -> F64 {
  held = share.clamp(0.0, 1.0)
  held * held * (3.0 - 2.0 * held)
}

// A number from 0 to 1 that looks random, but is the same in every frame.
pub fn scatter(index: Int, salt: Int) -> F64 {
  ((F64(index) * 12.9898 + F64(salt) * 78.233).sin() * 43758.5453).floor_mod(1.0)
}

test "pressing where a beetle is drawn buries that beetle" (beetle: Beetle) {
  expect beetle_at(lookout.out(F64(beetle.bearing), F64(beetle.distance)), beetle.depth) == beetle
}

expect beetle_at(lookout.out(-75.0, 315.0), :deep)
  == Beetle { bearing: -70, distance: 300, depth: :deep }

expect beetle_at(lookout, :deep) is none
expect beetle_at(at(480.0, 100.0), :deep) is none
