// Draws a fennec.
import browser
import ./geometry { Point, at }
import ./paint { Pen, curve, line, oval, placed, shape }
import ./pose { Pose }

const fur = "#f3cf9a"
const shaded_fur = "#d3a574"
const pale_fur = "#fff4e2"
const dark = "#2a1a24"

pub data Fennec {
  place: Point,
  pose: Pose,
  // The lengths of the ears, in millimeters.
  west_ear: F64,
  east_ear: F64,
  faces_east: Bool = true,
  leap: F64 = 0.0,
  size: F64 = 1.0,
}

pub fn Fennec.draw(self, pen: Pen, seconds: F64) {
  facing = if @faces_east { 1.0 } else { -1.0 }
  (back_ear, front_ear) = if @faces_east { (@west_ear, @east_ear) } else { (@east_ear, @west_ear) }
  placed(pen, @place, 0.0, at(facing, 1.0) * @size, () => {
    oval(pen, at(-14.0, 2.0), 32.0, 6.0, "#120e3050")
    pen.translate(0, -@leap)
    draw_tail(pen, @pose, seconds)
    draw_body(pen, @pose, seconds)

    breath = at(0.0, 0.7 * (seconds * 2.4).sin())
    placed(pen, @pose.head + breath, @pose.head_tilt, at(1.0, 1.0), () => {
      twitch = if seconds.floor_mod(5.3) < 0.3 { 0.12 * (seconds * 40.0).sin() } else { 0.0 }
      draw_ear(pen, -1.0, back_ear, @pose.ear_droop + twitch)
      draw_ear(pen, 1.0, front_ear, @pose.ear_droop)
      draw_face(pen, @pose.eyes_shut > 0.5 or seconds.floor_mod(3.7) > 3.56)
    })
  })
}

fn draw_tail(pen: Pen, held: Pose, seconds: F64) {
  sway = 0.06 * (seconds * 1.5).sin() + 0.25 * held.wag * (seconds * 14.0).sin()
  placed(pen, held.hip + at(-7.0, 3.0), held.tail_lift + sway, at(1.0, 1.0), () => {
    shape(pen, "M2-5C-14-10-30-20-54-12C-46 8-20 14 2 5Z", "#e8bd85")
    shape(pen, "M-54-12Q-47-14.5-40-14.5L-43-9L-37-7L-41-3L-37 4Q-50-2-54-12Z", "#5a3a34")
  })
}

fn draw_body(pen: Pen, held: Pose, seconds: F64) {
  step = at(9.0 * (seconds * 20.0).sin(), 0.0)
  (front_step, hind_step) = (step * held.front_stride, step * held.hind_stride)
  apart = at(4.0, 0.0)
  draw_leg(pen, held.hip, held.hind_paw + apart + hind_step, shaded_fur)
  draw_leg(pen, held.shoulder + apart, held.front_paw + apart - front_step, shaded_fur)
  line(pen, [held.hip, held.shoulder], fur, 23.0)
  oval(pen, held.hip, 14.0, 13.5, fur)
  draw_leg(pen, held.hip, held.hind_paw - apart - hind_step, fur)
  draw_leg(pen, held.shoulder - apart, held.front_paw - apart + front_step, fur)
  oval(pen, held.shoulder.toward(held.head, 0.1) + at(3.0, 0.0), 8.0, 11.0, pale_fur)
}

fn draw_leg(pen: Pen, top: Point, paw: Point, color: Str) {
  line(pen, [top, paw - at(0.0, 2.0)], color, 6.5)
  oval(pen, paw + at(1.0, -0.5), 4.6, 2.8, pale_fur)
}

fn draw_ear(pen: Pen, side: F64, millimeters: F64, droop: F64) {
  size = 0.34 + millimeters / 125.0
  placed(pen, at(side * 9.0, -6.0), side * (0.55 + droop), at(side * size.sqrt(), size), () => {
    shape(pen, "M-9 2C-19-14-12-38 1-52C15-38 20-12 9 4Z", fur)
    shape(pen, "M-6 0C-14-14-9-33 1-46C12-33 15-12 7 2Z", pale_fur)
    shape(pen, "M-2 0L-7-13L-4-12L-7-22L-4-21Q-4-32 1-40C9-30 12-12 5 0Z", "#e39f92")
  })
}

fn draw_face(pen: Pen, are_eyes_shut: Bool) {
  shape(
    pen,
    "M0-16C11-16 18-9 19-2L24 4L19 5L21 9C13 14 6 17 0 17C-6 17-13 14-21 9L-19 5L-24 4L-19-2C-18-9-11-16 0-16Z",
    fur,
  )
  shape(
    pen,
    "M1 7C4-5 15-5 19 5L21 9C13 14 6 17.5 0 17.5C-6 17.5-13 14-21 9L-19 5C-14-5-2-5 1 7Z",
    pale_fur,
  )
  for side in [-1.0, 1.0] {
    eye = at(1.0 + side * 8.5, 1.0)
    line(pen, [eye + at(side * -2.5, 2.0), at(1.0 + side * 3.2, 8.0)], "#dcae7c", 1.4)
    curve(pen, at(1.0, 11.5), at(1.0 + side * 1.5, 14.5), at(1.0 + side * 4.0, 12.5), dark, 0.8)
    if are_eyes_shut {
      curve(pen, eye - at(3.4, 0.0), eye + at(0.0, 3.6), eye + at(3.4, 0.0), dark, 1.6)
    } else {
      oval(pen, eye, 3.3, 3.8, dark)
      oval(pen, eye + at(1.0, -1.4), 1.1, 1.1, "#ffffff")
    }
  }

  oval(pen, at(1.0, 9.8), 2.7, 2.0, dark)
}
