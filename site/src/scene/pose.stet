// The ways that a fennec holds itself. Poses can be blended, so one melts into the next.
import ./geometry { Point, at }

// Each point is measured from the ground under the front paws of a fox that faces right.
pub data Pose {
  hip: Point,
  shoulder: Point,
  head: Point,
  hind_paw: Point,
  front_paw: Point = Point { x: 0.0, y: 0.0 },
  // These three are angles, in radians.
  head_tilt: F64 = 0.0,
  ear_droop: F64 = 0.0,
  tail_lift: F64 = 0.0,
  // These go from 0 to 1.
  eyes_shut: F64 = 0.0,
  front_stride: F64 = 0.0,
  hind_stride: F64 = 0.0,
  wag: F64 = 0.0,
}

pub Pose is vector

pub const sitting = Pose {
  hip: at(-15.0, -13.0),
  shoulder: at(-1.0, -27.0),
  head: at(1.0, -49.0),
  hind_paw: at(-12.0, 0.0),
}

pub const listening = Pose { ..sitting, head: at(4.0, -50.0), head_tilt: 0.3, ear_droop: -0.12 }
pub const proud = Pose { ..sitting, head_tilt: -0.1, eyes_shut: 1.0, tail_lift: 0.6, wag: 1.0 }

pub const glum = Pose {
  ..sitting,
  head: at(3.0, -43.0),
  head_tilt: -0.14,
  ear_droop: 0.75,
  tail_lift: -0.12,
}

pub const trotting = Pose {
  hip: at(-27.0, -25.0),
  shoulder: at(-2.0, -24.0),
  head: at(12.0, -39.0),
  hind_paw: at(-31.0, 0.0),
  head_tilt: 0.08,
  tail_lift: 0.1,
  front_stride: 1.0,
  hind_stride: 1.0,
}

pub const leaping = Pose {
  hip: at(-30.0, -38.0),
  shoulder: at(-7.0, -26.0),
  head: at(9.0, -35.0),
  hind_paw: at(-52.0, -24.0),
  front_paw: at(8.0, -2.0),
  head_tilt: 0.2,
  ear_droop: -0.2,
  tail_lift: 0.6,
}

pub const digging = Pose {
  hip: at(-36.0, -31.0),
  shoulder: at(-15.0, -16.0),
  head: at(-1.0, -19.0),
  hind_paw: at(-42.0, 0.0),
  front_paw: at(-6.0, 2.0),
  head_tilt: 0.5,
  tail_lift: 1.0,
  eyes_shut: 1.0,
  front_stride: 1.0,
  wag: 0.6,
}

pub const asleep = Pose {
  hip: at(-16.0, -11.0),
  shoulder: at(4.0, -9.0),
  head: at(15.0, -15.0),
  hind_paw: at(-8.0, 0.0),
  front_paw: at(22.0, 2.0),
  head_tilt: 0.2,
  ear_droop: 0.2,
  tail_lift: -0.15,
  eyes_shut: 1.0,
}
