// Draws beetles, and the holes that are dug for them.
import ../rules/ground { Beetle, Hole, paw_reach }
import ./geometry { Point, at, point_of, scatter, squash, units_per_cm }
import ./paint { Pen, glow, line, oval, placed, rgb, ring }

pub fn draw(pen: Pen, place: Point, seconds: F64) {
  placed(pen, place, 0.5 + 0.15 * (seconds * 3.0).sin(), at(1.0, 1.0), () => {
    for side in [-1.0, 1.0] {
      for leg in [-1.0, 0.0, 1.0] {
        foot = at(side * 10.0, leg * 7.5 + 1.5 * (seconds * 16.0 + leg * 2.0 + side).sin())
        line(pen, [at(0.0, leg * 2.0), at(side * 7.5, leg * 3.5), foot], "#c8ffe0", 1.1)
      }
    }

    oval(pen, at(0.0, -7.0), 3.2, 3.0, "#c8ffe0")
    oval(pen, at(0.0, 1.0), 5.6, 7.2, "#14504c")
    ring(pen, at(0.0, 1.0), 5.6, 7.2, "#c8ffe0", 1.2)
    line(pen, [at(0.0, -6.0), at(0.0, 8.0)], "#c8ffe0", 0.9)
  })
}

// The keeper can see through the sand, though the kit can't. Each ring is a layer of depth.
pub fn draw_buried(pen: Pen, buried: Beetle, seconds: F64) {
  place = point_of(buried.spot())
  for layer in 0..=Int(buried.depth) {
    radius = 17.0 + 6.0 * F64(layer)
    oval(pen, place, radius, radius * squash, "#120e3070")
    ring(pen, place, radius, radius * squash, "#c8ffe050", 1.0)
  }

  draw(pen, place, seconds)
}

pub fn draw_rustle(pen: Pen, buried: Beetle, progress: F64) {
  for wave in 0..3 {
    age = (progress * 1.4 - F64(wave) * 0.2).clamp(0.0, 1.0)
    radius = 16.0 + age * 95.0
    ring(
      pen,
      point_of(buried.spot()),
      radius,
      radius * squash,
      rgb(0xc8ffe0).css(opacity: 0.6 * (1.0 - age)),
      1.5,
    )
  }
}

pub fn draw_hole(pen: Pen, hole: Hole, share_dug: F64) {
  place = point_of(hole.spot)
  radius = F64(paw_reach) * units_per_cm * share_dug
  oval(pen, place, radius, radius * squash, "#e8b8a01c")
  oval(pen, place, radius * 0.56, radius * 0.52 * squash, "#c8988c70")
  oval(pen, place, radius * 0.44, radius * 0.38 * squash, "#1c1230d0")
}

pub fn draw_flying_sand(pen: Pen, from: Point, facing: F64, progress: F64) {
  for grain in 0..36 {
    age = (progress * 2.0 + scatter(grain, 8)).floor_mod(1.0)
    thrown = at(-facing * (30.0 + 80.0 * scatter(grain, 9)), -60.0 - 90.0 * scatter(grain, 10))
    size = 1.0 + 1.8 * scatter(grain, 11)
    oval(
      pen,
      from + thrown * age + at(0.0, 90.0 * age * age),
      size,
      size,
      rgb(0xf0c8a8).css(opacity: 1.0 - age),
    )
  }
}

// A caught beetle is tossed up in a burst of sparks, and comes down in the kit's mouth.
pub fn draw_tossed(pen: Pen, from: Point, progress: F64) {
  for spark in 0..16 {
    place = (from - at(0.0, 45.0)).out(
      F64(spark) * 22.5,
      progress.sqrt() * (45.0 + 30.0 * scatter(spark, 12)),
    )
    glow(pen, place, 9.0, rgb(0xffe2a0), 1.0 - progress)
  }

  flight = progress / 0.6
  if flight < 1.0 {
    draw(pen, from - at(0.0, 40.0 * flight + 400.0 * flight * (1.0 - flight)), progress * 3.0)
  }
}
