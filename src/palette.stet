// The poster's colors, and each club's.
import colors { Color }
import math { tau }
import ./season { Club, ClubId }

pub const paper = colors.rgb(0xfb, 0xf7, 0xec)
pub const ink = colors.rgb(0x1d, 0x26, 0x2b)
pub const faint_ink = colors.rgb(0x66, 0x6b, 0x68)
pub const white = colors.rgb(0xff, 0xff, 0xff)
pub const banner = colors.rgb(0x14, 0x3a, 0x2f)
pub const finals_shade = colors.rgb(0xdd, 0xeb, 0xd0)
pub const green = colors.rgb(0x1c, 0x6e, 0x42)
pub const orange = colors.rgb(0xd2, 0x4b, 0x10)
pub const red = colors.rgb(0x9b, 0x1c, 0x1c)
pub const blue = colors.rgb(0x2a, 0x66, 0xb0)
pub const gold = colors.rgb(0xf0, 0xb9, 0x2d)

// A club's line is its `body` color, with any `stripe` down the middle.
pub data Guernsey { body: Color, stripe: Color? }

// A club with no colors of its own gets a hue that's far from its neighbors' in the list.
pub fn Guernsey.new(club: Club, id: ClubId) -> Guernsey {
  if club.colors.first() is some(body) { return Guernsey { body, stripe: club.colors.get(1) } }

  golden_angle = tau * 0.381966
  hue = 0.5 + F64(id) * golden_angle
  lightness = [0.55, 0.72, 0.42][id % 3]
  Guernsey {
    body: colors.oklab(lightness, 0.14 * hue.cos(), 0.14 * hue.sin()),
    stripe: if id >= 8 { white } else { none },
  }
}

fn faded(color: Color) -> Color {
  (lightness, a, b) = color.to_oklab()
  colors.oklab(0.72 + 0.25 * lightness, a / 2.0, b / 2.0)
}

// For a club that's out. It keeps its hues, so that it can still be told from the others.
pub fn Guernsey.muted(self) -> Guernsey {
  Guernsey { body: faded(@body), stripe: @stripe.map(stripe => faded(stripe)) }
}

// A color that can be read on the body's.
pub fn Guernsey.lettering(self) -> Color {
  if @body.to_oklab().0 > 0.66 { ink } else { white }
}

test "clubs with no colors get different ones" {
  bodies = List.filled_by(40, id => Guernsey(Club { name: "A" }, id).body.rgba)
  expect Set.of(bodies).size == 40
}

expect Guernsey { body: gold, stripe: none }.lettering() == ink
expect Guernsey { body: banner, stripe: none }.lettering() == white

test "a muted color is pale enough for dark lettering" (rgb: [u8; 3]) {
  expect Guernsey { body: colors.rgb(rgb[0], rgb[1], rgb[2]), stripe: none }.muted().lettering()
    == ink
}
