// The sky and the dunes. An `hour` runs from 0 at dusk, through 1 at midnight, 2 at dawn and 3 at
// noon, to 4 at the next dusk.
import browser
import math { pi }
import ./geometry { Point, at, height, scatter, width }
import ./paint { Color, Pen, curve, fill, glow, outline, oval, placed, rgb, shape }

const horizon = 205.0

// Each of these has a color for dusk, midnight, dawn and noon.
type Tint = [Color; 4]

const zenith: Tint = [rgb(0x171a4a), rgb(0x080c26), rgb(0x26356e), rgb(0x4f93cf)]
const haze: Tint = [rgb(0xe0806f), rgb(0x39407f), rgb(0xf7b489), rgb(0xf3e2c0)]
const far_sand: Tint = [rgb(0x8d5573), rgb(0x494a7e), rgb(0xa06f7e), rgb(0xdfa66b)]
const near_sand: Tint = [rgb(0x362850), rgb(0x1e1f45), rgb(0x43345c), rgb(0xa56a48)]

fn tinted(tint: Tint, hour: F64) -> Color {
  earlier = hour.floor().to_int_clamped().floor_mod(4)
  tint[earlier].toward(tint[(earlier + 1) % 4], hour.floor_mod(1.0))
}

pub fn draw(pen: Pen, hour: F64, seconds: F64) {
  wash(pen, 0.0, horizon, tinted(zenith, hour), tinted(haze, hour))
  pen.fill_rect(0, 0, width, height)
  draw_stars(pen, hour.floor_mod(4.0), seconds)
  draw_moon_and_sun(pen, hour)
  draw_dunes(pen, hour)
  draw_ripples(pen)

  shadow = tinted(near_sand, hour).toward(rgb(0x0a0820), 0.55).css()
  draw_acacia(pen, at(128.0, 238.0), shadow)
  for index, (root, size) in tufts { draw_tuft(pen, root, size, seconds + F64(index), shadow) }
}

fn wash(pen: Pen, top: F64, bottom: F64, above: Color, below: Color) {
  fade = pen.create_linear_gradient(0, top, 0, bottom)
  fade.add_color_stop(0, above.css())
  fade.add_color_stop(1, below.css())
  pen.fill_style = fade
}

fn draw_stars(pen: Pen, hour: F64, seconds: F64) {
  darkness = max(0.0, 0.5 + 0.6 * (hour * pi / 2.0).sin())
  for star in 0..110 {
    place = at(scatter(star, 1) * width, scatter(star, 2) * horizon)
    twinkle = 0.75 + 0.25 * (seconds * (1.0 + scatter(star, 3) * 2.0) + F64(star)).sin()
    size = 0.5 + scatter(star, 4).powi(4) * 1.3
    opacity = darkness * twinkle * (1.2 - place.y / horizon)
    oval(pen, place, size, size, rgb(0xfff6e6).css(opacity: opacity))
  }
}

// Both rise in the east. The moon is up from a little before dusk until a little after dawn.
fn draw_moon_and_sun(pen: Pen, hour: F64) {
  since_moonrise = (hour + 0.8).floor_mod(4.0)
  moon = across_sky(since_moonrise / 3.6)
  glow(pen, moon, 120.0, rgb(0xffeccb), 0.3)
  placed(pen, moon, -0.5, at(1.0, 1.0), () => {
    oval(pen, at(0.0, 0.0), 19.0, 19.0, "#fff3dc18")
    shape(pen, "M0-19A19 19 0 0 0 0 19A24 24 0 0 1 0-19Z", "#fff3dc")
  })

  sun = across_sky((hour.floor_mod(4.0) - 2.1) / 1.8)
  glow(pen, sun, 110.0, rgb(0xfff0c0), 0.8)
  oval(pen, sun, 22.0, 22.0, "#fffbe8")
}

fn across_sky(share: F64) -> Point {
  at(width * (1.0 - share), 250.0 - 200.0 * (share.clamp(-0.5, 1.5) * pi).sin())
}

fn draw_dunes(pen: Pen, hour: F64) {
  (far, near) = (tinted(far_sand, hour), tinted(near_sand, hour))
  ridge(pen, 176.0, 17.0, 0.4)
  fill(pen, far.toward(tinted(haze, hour), 0.4).toward(near, 0.15).css())
  ridge(pen, 198.0, 16.0, 3.3)
  fill(pen, far.toward(near, 0.42).css())
  ridge(pen, 226.0, 7.0, 7.4)
  wash(pen, 215.0, 540.0, far, near)
  pen.fill()
}

fn ridge(pen: Pen, level: F64, swell: F64, phase: F64) {
  crest = List.filled_by(81, step => {
    x = F64(step) * width / 80.0
    at(x, level + swell * ((x / 118.0 + phase).sin() + 0.4 * (x / 53.0 + phase * 2.0).sin()))
  })

  outline(pen, crest + [at(width, height), at(0.0, height)])
}

fn draw_ripples(pen: Pen) {
  for ripple in 0..90 {
    nearness = scatter(ripple, 5)
    start = at(scatter(ripple, 6) * width - 30.0, 245.0 + nearness * 375.0)
    length = 24.0 + nearness * 60.0
    bend = start + at(length * 0.4, -3.0 - nearness * 5.0)
    curve(pen, start, bend, start + at(length, 2.0), "#ffe6d20e", 1.0 + nearness * 1.5)
  }
}

fn draw_acacia(pen: Pen, root: Point, color: Str) {
  placed(pen, root, 0.0, at(1.0, 1.0), () => {
    shape(pen, "M-5 0Q2-30-8-46L-42-76H-36L-6-54L-8-82H-4L2-48L34-78H40L6-38Q3-18 7 0Z", color)
    for (x, y, size) in [(-42.0, -78.0, 36.0), (0.0, -88.0, 52.0), (42.0, -79.0, 38.0)] {
      oval(pen, at(x, y), size, size * 0.19, color)
    }
  })
}

const tufts = [
  (at(36.0, 624.0), 120.0), (at(112.0, 628.0), 72.0), (at(918.0, 626.0), 104.0),
  (at(850.0, 626.0), 54.0), (at(792.0, 268.0), 30.0), (at(824.0, 276.0), 20.0),
  (at(226.0, 272.0), 22.0), (at(46.0, 312.0), 30.0),
]

fn draw_tuft(pen: Pen, root: Point, size: F64, seconds: F64, color: Str) {
  for blade in 0..13 {
    lean = F64(blade - 6) / 8.0
    length = size * (0.6 + 0.4 * scatter(blade, 7))
    tip = at(lean + 0.05 * (seconds + lean).sin(), lean * lean * 0.6 - 1.0) * length
    curve(pen, root, root + at(lean * 0.2, -0.7) * length, root + tip, color, 0.8 + size / 60.0)
  }
}
