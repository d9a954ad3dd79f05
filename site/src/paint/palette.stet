// The colors of a district. Each has its own stone and time of day, and they all end in a colder
// age.
import vectors { Vec3, vec3 }
import ../land/solid { Years, long_sleep }

// Red, green and blue, from 0 to 255.
pub type Color = Vec3<F64>

pub fn hex(code: Int) -> Color {
  vec3(F64(code >> 16), F64((code >> 8) & 255), F64(code & 255))
}

pub fn css(color: Color, opacity: F64 = 1.0) -> Text {
  "rgba({channel(color.x)},{channel(color.y)},{channel(color.z)},{opacity})"
}

fn channel(amount: F64) -> Int { amount.to_int_clamped(0, 255) }

table Paint | evening: Int | morning: Int | desert: Int | far_future: Int {
  zenith    | 0x3f7cb8     | 0x5c9bd0     | 0x5a6fae    | 0x44528c
  midsky    | 0x8fc4de     | 0x9fd2ea     | 0xb3abd6    | 0x9aa0d2
  horizon   | 0xfbe2b6     | 0xe9f1e6     | 0xffd0a6    | 0xf6cfc8
  haze      | 0x939fc6     | 0x9dbbcd     | 0xb495b4    | 0x9c9ac4
  stone     | 0xf0c68e     | 0xe4dccb     | 0xf0a372    | 0xe6c8bd
  shade     | 0x5b4f68     | 0x4d5a6e     | 0x643f5c    | 0x484869
  grass     | 0x9aa04c     | 0x7fa559     | 0xb8a055    | 0x9fae9f
  heather   | 0x96607e     | 0x8a76a8     | 0xb0603a    | 0xf2eff8
  needles   | 0x4f7a4a     | 0x45805a     | 0x5f7846    | 0x4a7f7c
}

pub data Palette {
  zenith: Color,
  midsky: Color,
  horizon: Color,
  haze: Color,
  stone: Color,
  shade: Color,
  grass: Color,
  heather: Color,
  needles: Color,
}

pub fn Palette.new(district: Int, years: Years) -> Palette {
  Palette {
    zenith: mixed(:zenith, district, years),
    midsky: mixed(:midsky, district, years),
    horizon: mixed(:horizon, district, years),
    haze: mixed(:haze, district, years),
    stone: mixed(:stone, district, years),
    shade: mixed(:shade, district, years),
    grass: mixed(:grass, district, years),
    heather: mixed(:heather, district, years),
    needles: mixed(:needles, district, years),
  }
}

fn mixed(paint: Paint, district: Int, years: Years) -> Color {
  today = [paint.desert, paint.evening, paint.morning][district % 3]
  hex(today).mix(hex(paint.far_future), F64(years) / F64(long_sleep))
}

// A color as it looks through this many meters of air.
pub fn Palette.hazed(self, color: Color, distance: F64) -> Color {
  color.mix(@haze.mix(@horizon, 0.4), 1.0 - (-max(distance - 60.0, 0.0) / 520.0).exp())
}
