// The sky, and the mountains that are too far off to move as the hiker walks.
import browser
import math { tau }
import vectors { vec2 }
import ../land/solid { Years }
import ./easel { Easel }
import ./palette { css, hex }

pub fn paint(easel: Easel, district: Int, years: Years) {
  wash(easel)
  sun(easel)
  for i in 0..26 { cloud(easel, F64(i + district * 26), F64(years) / 4000.0) }
  for range in 0..3 { mountains(easel, F64(range), F64(district)) }
}

fn wash(easel: Easel) {
  Easel { pen, layout, palette, .. } = easel
  air = pen.create_linear_gradient(0, easel.level(0.0), 0, easel.level(0.95))
  air.add_color_stop(0.05, css(palette.horizon))
  air.add_color_stop(0.2, css(palette.horizon.mix(palette.midsky, 0.45).mix(hex(0xffffff), 0.2)))
  air.add_color_stop(0.45, css(palette.midsky))
  air.add_color_stop(1, css(palette.zenith))
  pen.fill_style = air
  pen.fill_rect(0, 0, layout.width, layout.height)
}

fn sun(easel: Easel) {
  Easel { pen, layout, lens, .. } = easel
  at = layout.pixel(lens.direction(easel.sun_bearing, 0.42))
  radius = 0.6 * layout.frame / lens.field
  glow = pen.create_radial_gradient(at.x, at.y, 0, at.x, at.y, radius)
  for (stop, opacity) in [(0.05, 1.0), (0.056, 0.62), (0.3, 0.22), (1.0, 0.0)] {
    glow.add_color_stop(stop, css(hex(0xfff6dc), opacity: opacity))
  }

  pen.fill_style = glow
  pen.fill_rect(at.x - radius, at.y - radius, 2.0 * radius, 2.0 * radius)
}

// A number from 0 to 1 that looks random, and is always the same for a seed.
fn scatter(seed: F64) -> F64 { ((seed * 12.9898).sin() * 43758.5453).floor_mod(1.0) }

// A long bank with a flat base, heaped up in three veils.
fn cloud(easel: Easel, seed: F64, drift: F64) {
  rise = 0.16 + 0.85 * scatter(seed).powi(2)
  base = easel.lens.direction(scatter(seed + 0.1) * tau + drift * rise, rise)
  width = (0.07 + 0.22 * scatter(seed + 0.2)) / easel.lens.field
  if not easel.may_show(base, 2.0 * width) { return }
  easel.pen.fill_style = css(easel.palette.horizon.mix(hex(0xffffff), 0.7), opacity: 0.26)
  for veil in [1.0, 2.0, 3.0] {
    shift = vec2(scatter(seed + veil / 7.0) - 0.5, 0.025 * veil)
    easel.polygon(List.filled_by(61, i => {
      x = F64(i) / 30.0 - 1.0
      billow = 0.6 + 0.4 * (x * (3.0 + veil) + seed * veil).sin().abs()
      base + (shift + vec2(x, -(1.0 - x * x).powi(2) * billow * (0.1 + 0.2 * rise))) * width
    }))
  }
}

// Range 0 is the furthest and the tallest.
fn mountains(easel: Easel, range: F64, seed: F64) {
  Easel { pen, layout, lens, palette, .. } = easel
  height = 0.27 - 0.095 * range
  color = palette.haze.mix(palette.horizon, 0.25 - 0.12 * range).mix(palette.needles, 0.13 * range)
  mist = pen.create_linear_gradient(0, easel.level(height), 0, easel.level(0.0))
  mist.add_color_stop(0, css(color))
  mist.add_color_stop(1, css(color.mix(palette.horizon, 0.4)))
  pen.fill_style = mist
  pen.begin_path()
  for column in 0..=240 {
    x = layout.width * F64(column) / 240.0
    bearing = lens.pan + layout.point(x, 0.0).x * lens.field
    pen.line_to(x, easel.level(height * peaks(bearing, seed + range / 3.0)))
  }

  pen.line_to(layout.width, easel.level(0.0) + 1.0)
  pen.line_to(0, easel.level(0.0) + 1.0)
  pen.fill()
}

// Whole numbers of waves, so that the skyline meets itself behind the hiker.
fn peaks(bearing: F64, seed: F64) -> F64 {
  0.15 + [2.0, 5.0, 9.0, 19.0, 41.0].sum(count => {
    (1.0 - (count * bearing + scatter(seed + count) * tau).sin().abs()) * 1.7 / (count + 3.0)
  })
}
