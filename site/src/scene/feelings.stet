// The little signs that float up from the kit.
import math { pi }
import ./geometry { Point, at }
import ./paint { Pen, label, placed, rgb, shape }

pub fn draw_hearts(pen: Pen, kit: Point, progress: F64) {
  for drift in [-1.0, 0.1, 1.0] {
    place = kit + at(drift * (40.0 + 25.0 * progress), 35.0 * drift.abs() - 100.0 - 45.0 * progress)
    placed(pen, place, drift * 0.3, at(1.0, 1.0), () => {
      shape(
        pen,
        "M0 8C-15-2-7-13 0-5C7-13 15-2 0 8Z",
        rgb(0xffc2d0).css(opacity: (progress * pi).sin()),
      )
    })
  }
}

pub fn draw_snores(pen: Pen, kit: Point, progress: F64) {
  for snore in 0..3 {
    age = (progress * 1.5 + F64(snore) / 3.0).floor_mod(1.0)
    place = kit + at(24.0 + 30.0 * age, -60.0 - 60.0 * age)
    label(pen, "z", place, 20, rgb(0xffffff).css(opacity: (age * pi).sin()))
  }
}

pub fn draw_puzzlement(pen: Pen, kit: Point, progress: F64) {
  place = kit - at(0.0, 88.0 + 12.0 * progress)
  label(pen, "?", place, 28, rgb(0xffffff).css(opacity: (progress * pi).sin()))
}
