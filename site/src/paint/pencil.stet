// The pencil overlay: it traces the outline that the camera read, labels the four features, and
// doodles in the rest of the head.
import browser
import math { tau }
import vectors { vec2 }
import ../rules/camera { Sighting }
import ../rules/face { Face }
import ../rules/marks { Feature }
import ../rules/names { character_of }
import ./costumes { Anchor, Doodle, doodles }
import ./easel { Layout, Pixel }

const graphite = "#2b2420"
const red_pencil = "#d2452a"
const paper = "#faf3e3"

// `down` and `out` are as long as the face, and run toward its chin and out past its nose.
type Sketch {
  pen: CanvasRenderingContext2D,
  layout: Layout,
  seen: read Sighting,
  down: Pixel,
  out: Pixel,
}

// `progress` goes from 0 to 1 as the hand moves.
pub fn draw(
  pen: CanvasRenderingContext2D,
  layout: Layout,
  seen: Sighting,
  progress: F64 = 1.0,
  has_labels: Bool = true,
) {
  face = seen.likeness.face
  down = (seen.point(face.chin) - seen.point(face.brow)) * layout.frame
  out = down.perpendicular() * down.perpendicular().dot(seen.gaze.axes().1).sign()
  sketch = Sketch { pen, layout, seen, down, out }
  pen.save()
  pen.stroke_style = graphite
  sketch.wash(min(2.0 * progress, 1.0))
  sketch.trace_profile(min(2.0 * progress, 1.0))
  all = doodles(character_of(seen), seen.gaze.is_lying_down())
  for i, doodle in all {
    sketch.doodle(doodle, ((1.4 * progress - 0.4) * F64(all.size) - F64(i)).clamp(0.0, 1.0))
  }

  pen.global_alpha = progress
  if has_labels {
    for feature in Feature.all { sketch.label(feature) }
  }

  pen.restore()
}

// A dotted line where a face used to be, before the weather got at it.
pub fn draw_ghost(pen: CanvasRenderingContext2D, layout: Layout, young: Sighting) {
  pen.save()
  pen.begin_path()
  for pixel in profile(layout, young) { pen.line_to(pixel.x, pixel.y) }
  pen.stroke_style = red_pencil
  pen.line_width = 2
  pen.set_line_dash([2, 4])
  pen.stroke()
  pen.restore()
}

fn Sketch.at(self, position: Int) -> Pixel { @layout.pixel(@seen.point(position)) }
fn Sketch.lead(self) -> F64 { (@down.length() / 110.0).clamp(0.9, 2.2) }

// The outline from a little above the brow to a little below the chin.
fn profile(layout: Layout, seen: Sighting) -> List<Pixel> {
  face = seen.likeness.face
  first = max(face.brow - face.length() * 3 / 10, 0)
  last = min(face.chin + face.length() / 6, seen.outline.reaches.size - 1)
  List.filled_by(last + 1 - first, i => layout.pixel(seen.point(first + i)))
}

// Pales the rock behind the profile, as tracing paper would, so that the pencil shows on it.
fn Sketch.wash(self, strength: F64) {
  brow = @at(@seen.likeness.face.brow)
  (cheek, size) = (brow + @down * 0.4, @down.length())
  fade = @pen.create_radial_gradient(cheek.x, cheek.y, 0.4 * size, cheek.x, cheek.y, 0.95 * size)
  fade.add_color_stop(0, "{paper}90")
  fade.add_color_stop(1, "{paper}00")
  @pen.fill_style = fade
  @pen.global_alpha = strength
  @path(
    profile(@layout, @seen) + [(1.25, 0.5), (0.6, 1.15), (-0.1, 1.1), (-0.4, 0.5)].map(
      ((low, back)) => brow + @down * low - @out * back
    )
  )
  @pen.fill()
}

fn Sketch.path(self, pixels: [Pixel]) {
  @pen.begin_path()
  for pixel in pixels { @pen.line_to(pixel.x, pixel.y) }
}

fn Sketch.trace_profile(self, share: F64) {
  line = profile(@layout, @seen)
  @path(line[..(F64(line.size) * share).to_int_clamped(0, line.size)])
  @pen.global_alpha = 1
  @pen.line_width = 1.5 * @lead()
  @pen.stroke()
}

fn Sketch.anchor(self, anchor: Anchor) -> Pixel {
  face = @seen.likeness.face
  @at(match anchor {
    :brow => face.brow
    :bridge => face.bridge
    :under_nose => face.under_nose
    :mouth => face.mouth
    :chin => face.chin
  })
}

fn Sketch.doodle(self, doodle: Doodle, strength: F64) {
  (origin, across, down) = (@anchor(doodle.anchor), @out * 0.01, @down * 0.01)
  path = Path2D(doodle.path)
  @pen.save()
  @pen.transform(across.x, across.y, down.x, down.y, origin.x, origin.y)
  if doodle.tint is some(tint) { @shade(path, tint, strength) }
  @pen.line_width = @lead() / down.length()
  @pen.global_alpha = 0.85 * strength
  @pen.stroke(path)

  // A second, lighter line that doesn't quite agree makes it look drawn by hand.
  @pen.transform(1.012, 0.012, -0.008, 1, 0.5, 0.4)
  @pen.line_width = 0.5 * @lead() / down.length()
  @pen.global_alpha = 0.4 * strength
  @pen.stroke(path)
  @pen.restore()
}

fn Sketch.shade(self, path: Path2D, tint: Str, strength: F64) {
  @pen.save()
  @pen.fill_style = tint
  @pen.global_alpha = 0.42 * strength
  @pen.fill(path)
  @pen.clip(path)
  @pen.begin_path()
  for x in -300..200 by 4 {
    @pen.move_to(x, 120)
    @pen.line_to(x + 170 + x * x % 7, -140)
  }

  @pen.stroke_style = tint
  @pen.line_width = 1.2
  @pen.stroke()
  @pen.restore()
}

// The labels stand in a row in front of the nose, far enough apart to read however small the face
// is.
fn Sketch.label(self, feature: Feature) {
  face = @seen.likeness.face
  spot = @at(landmark(face, feature))
  gap = max(@down.length() / 3.0, if @seen.gaze.is_lying_down() { 52.0 } else { 25.0 })
  row = @at(face.nose) + @out.normalize_or_zero() * 48.0
  tag = @inside_frame(row + @down.normalize_or_zero() * (gap * (F64(Int(feature)) - 1.2)))
  @path([spot, tag])
  @pen.line_width = 0.8
  @pen.stroke()
  @pen.fill_style = red_pencil
  @pen.begin_path()
  @pen.arc(spot.x, spot.y, 2.0 * @lead(), 0, tau)
  @pen.fill()
  @pen.fill_style = paper
  @pen.fill_rect(tag.x - 23.0, tag.y - 10.0, 46, 20)
  @pen.fill_style = graphite
  @pen.font = "italic 15px Georgia, 'Liberation Serif', serif"
  @pen.text_align = :center
  @pen.fill_text(feature.name, tag.x, tag.y + 4.5)
}

fn landmark(face: Face, feature: Feature) -> Size {
  match feature {
    :brow => face.brow
    :nose => face.nose
    :lips => face.upper_lip
    :chin => face.chin
  }
}

fn Sketch.inside_frame(self, pixel: Pixel) -> Pixel {
  room = vec2(1.0, 1.0) * (@layout.frame / 2.0 - 10.0)
  pixel.max(@layout.middle - room).min(@layout.middle + room)
}
