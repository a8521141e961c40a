// The sand pit, and the beetles in it. Lengths are in centimeters and angles in degrees.
//
// The kit listens from its lookout, facing south. A bearing of 0 is straight ahead, a negative one
// is to the west, and a positive one is to the east.

pub const widest_bearing = 70
pub const nearest = 80
pub const farthest = 300

// A dig uncovers whatever is this near to its middle, and this far below its floor.
pub const paw_reach = 22
pub const claw_reach = 4

pub type Bearing = Int where -widest_bearing <= it <= widest_bearing
pub type Distance = Int where nearest <= it <= farthest

pub table Depth | label: Str | cm: Int {
  shallow       | "Shallow"  | 6
  middling      | "Middling" | 14
  deep          | "Deep"     | 24
}

pub data Spot { east: Int, south: Int }

pub const lookout = Spot { east: 0, south: 0 }

pub fn Spot.toward(self, bearing: Int, distance: Int) -> Spot {
  angle = F64(bearing).to_radians()
  Spot {
    east: @east + rounded(F64(distance) * angle.sin()),
    south: @south + rounded(F64(distance) * angle.cos()),
  }
}

pub fn Spot.bearing_to(self, other: Spot) -> Int {
  rounded(F64(other.east - @east).atan2(F64(other.south - @south)).to_degrees())
}

pub fn Spot.distance_to(self, other: Spot) -> Int {
  F64(other.east - @east).hypot(F64(other.south - @south)).round().to_int_clamped(0, 100_000)
}

pub fn Spot.is_within(self, limit: Size) -> Bool {
  -limit <= @east <= limit and -limit <= @south <= limit
}

fn rounded(number: F64) -> Int { number.round().to_int_clamped(-100_000, 100_000) }

pub data Beetle { bearing: Bearing, distance: Distance, depth: Depth }

// The beetle in the pit that's nearest to this bearing and distance.
pub fn beetle_nearest(bearing: Int, distance: Int, depth: Depth) -> Beetle {
  Beetle {
    bearing: bearing.clamp(-widest_bearing, widest_bearing),
    distance: distance.clamp(nearest, farthest),
    depth,
  }
}

pub fn Beetle.spot(self) -> Spot { lookout.toward(@bearing, @distance) }

// The prover can't follow this trigonometry, so a test tries it at every place in the pit.
pub fn Beetle.is_measured_truly(self) -> Bool {
  lookout.bearing_to(@spot()) == @bearing and (lookout.distance_to(@spot()) - @distance).abs() <= 1
}

// No hole is anywhere near this far off or this deep, but the limit shows that measuring one can't
// overflow.
const hole_limit = 300_000

pub data Hole { spot: Spot, depth: Int }
  where spot.is_within(hole_limit) and 0 <= depth <= hole_limit

pub fn Hole.is_over(self, beetle: Beetle) -> Bool {
  target = beetle.spot()
  (east, south) = (target.east - @spot.east, target.south - @spot.south)
  east * east + south * south <= paw_reach * paw_reach
}

pub fn Hole.uncovers(self, beetle: Beetle) -> Bool {
  spec east = @spot.east - beetle.spot().east
  spec south = @spot.south - beetle.spot().south
  claim result == (east * east + south * south <= 22 * 22 and beetle.depth.cm - @depth <= 4)

  @is_over(beetle) and @depth + claw_reach >= beetle.depth.cm
}
