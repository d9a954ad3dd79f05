// The grass, the trail and whatever lies beside it.
import browser
import vectors { Vec3, vec2 }
import ../land/meadow { Meadow, Patch, Prop }
import ../land/trail { Spot }
import ../rules/lens { Point, eye_height }
import ./easel { Easel }
import ./palette { Color, css, hex }

pub fn paint(easel: Easel, meadow: Meadow) {
  if easel.level(0.0) > easel.layout.height { return }
  grass(easel)
  for each_patch in meadow.patches { patch(easel, each_patch) }
  footpath(easel, meadow.path)
  for each_prop in meadow.props { prop(easel, each_prop) }
}

fn grass(easel: Easel) {
  Easel { pen, layout, palette, .. } = easel
  horizon = easel.level(0.0)
  turf = pen.create_linear_gradient(0, horizon, 0, easel.level(-0.5))
  for distance in [900.0, 300.0, 100.0, 40.0] {
    turf.add_color_stop(2.0 * eye_height / distance, css(palette.hazed(palette.grass, distance)))
  }

  turf.add_color_stop(1, css(palette.grass.mix(palette.needles, 0.6).mix(palette.shade, 0.25)))
  pen.fill_style = turf
  pen.fill_rect(0, horizon, layout.width, layout.height - horizon)
}

fn patch(easel: Easel, ground: Patch) {
  Easel { pen, lens, palette, .. } = easel
  distance = (ground.middle - lens.eye).length()
  if not easel.may_show(
    lens.point(ground.middle, 0.0),
    1.6 * ground.radius / distance / lens.field,
  ) {
    return
  }

  (color, opacity) = match ground.cover {
    :heather => (palette.heather, 0.6)
    :rushes => (palette.needles, 0.35)
    :turf => (palette.grass.mix(palette.horizon, 0.35), 0.5)
    :tarn => (palette.zenith.mix(palette.horizon, 0.5), 1.0)
  }

  pen.fill_style = css(palette.hazed(color, distance), opacity: opacity)
  easel.polygon(lens.points(ground.middle, ground.edge.map(spot => Vec3.of(spot, 0.0))))
}

fn footpath(easel: Easel, path: [Spot]) {
  Easel { pen, lens, palette, .. } = easel
  pen.line_width = 0.7
  for i, spot in path {
    // The piece underfoot would wrap right round the panorama, and is below any view.
    distance = (spot - lens.eye).length()
    if distance < 2.5 or not easel.may_show(lens.point(spot, 0.0), 6.0 / distance / lens.field) {
      continue
    }

    next = (i + 1) % path.size
    (step, near, far) = (path[next] - spot, verge(path, i), verge(path, next))
    color = css(palette.hazed(palette.stone.mix(palette.grass, 0.3), distance))
    pen.fill_style = color
    pen.stroke_style = color
    easel.polygon(
      lens.points(spot, [near, step + far, step - far, -near].map(it => Vec3.of(it, 0.0)))
    )
    if distance < 60.0 { pen.stroke() }
  }
}

// From the middle of the path to its edge.
fn verge(path: [Spot], i: Int) -> Spot {
  (path[(i + 1) % path.size] - path[i]).perpendicular().normalize_or_zero() * 1.1
}

// Paints a prop from shapes that are measured from its foot, in units of its own size.
type Stamp { easel: read Easel, foot: Point, scale: F64, distance: F64 }

fn Stamp.dip(self, color: Color) {
  @easel.pen.fill_style = css(@easel.palette.hazed(color, @distance))
}

fn Stamp.shape(self, corners: [(F64, F64)]) {
  @easel.polygon(corners.map(((x, up)) => @foot + vec2(x, -up) * @scale))
}

fn Stamp.oval(self, x: F64, up: F64, half_width: F64, half_height: F64) {
  @easel.oval(@foot + vec2(x, -up) * @scale, half_width * @scale, half_height * @scale)
}

const blades = [
  (-0.14, 0.0), (-0.26, 0.3), (-0.06, 0.08), (-0.02, 0.46), (0.05, 0.09), (0.24, 0.36), (0.14, 0.0),
]

fn prop(easel: Easel, lying: Prop) {
  Easel { lens, palette, .. } = easel
  distance = (lying.spot - lens.eye).length()
  if distance > (if lying.thing is :tuft | :flowers { 70.0 } else { 220.0 }) { return }
  size = if lying.thing == :sheep { 1.0 } else { lying.size }
  stamp = Stamp {
    easel,
    foot: lens.point(lying.spot, 0.0),
    scale: size / distance / lens.field,
    distance,
  }

  if not easel.may_show(stamp.foot, 2.0 * stamp.scale) { return }
  match lying.thing {
    :tuft => {
      stamp.dip(palette.grass.mix(palette.needles, 0.75))
      stamp.shape(blades)
    }
    :flowers => {
      stamp.dip(palette.needles)
      stamp.shape(blades)
      stamp.dip(palette.heather.mix(palette.horizon, lying.size - 0.3))
      for (x, up) in [blades[1], blades[3], blades[5]] { stamp.oval(x, up, 0.06, 0.06) }
    }
    :boulder => {
      stamp.dip(palette.stone.mix(palette.shade, 0.62))
      stamp.shape([(-0.9, 0.0), (-0.7, 0.5), (-0.1, 0.8), (0.6, 0.6), (1.0, 0.0), (0.1, -0.1)])
      stamp.dip(palette.stone.mix(palette.shade, 0.25))
      stamp.shape([(-0.9, 0.0), (-0.7, 0.5), (-0.1, 0.8), (0.6, 0.6), (0.0, 0.4), (-0.3, -0.06)])
    }
    :sheep => sheep(stamp, if lying.size > 0.9 { 1.0 } else { -1.0 })
  }
}

fn sheep(stamp: Stamp, facing: F64) {
  stamp.dip(hex(0x3a3330))
  for x in [-0.4, -0.25, 0.25, 0.4] { stamp.oval(x, 0.22, 0.05, 0.24) }
  stamp.oval(0.75 * facing, 0.45, 0.16, 0.24)
  stamp.dip(hex(0xf6efe0))
  stamp.oval(0.0, 0.66, 0.68, 0.38)
}
