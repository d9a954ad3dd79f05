import browser
import math { tau }
import vectors { Vec2, vec2 }
import ../rules/lens { Lens, Point }
import ./palette { Palette }

// A place on a canvas, in CSS pixels.
pub type Pixel = Vec2<F64>

// The size of a canvas, and the middle and side of the camera's square frame on it.
pub data Layout { width: F64, height: F64, middle: Pixel, frame: F64 }

pub fn Layout.pixel(self, point: Point) -> Pixel { @middle + point * @frame }
pub fn Layout.point(self, x: F64, y: F64) -> Point { (vec2(x, y) - @middle) * (1.0 / @frame) }

// How many frames it is from the middle to the further side of the canvas.
pub fn Layout.half_width(self) -> F64 { max(@middle.x, @width - @middle.x) / @frame }

// Wipes a canvas, and gives it `density` pixels across each of the layout's.
pub fn fresh_pen(
  canvas: HTMLCanvasElement,
  layout: Layout,
  density: F64,
) -> CanvasRenderingContext2D? {
  width = (layout.width * density).round().to_int_clamped(1, 8192)
  height = (layout.height * density).round().to_int_clamped(1, 8192)
  if canvas.width != width { canvas.width = width }
  if canvas.height != height { canvas.height = height }
  pen = try canvas.get_context("2d")
  pen.set_transform(density, 0, 0, density, 0, 0)
  pen.clear_rect(0, 0, layout.width, layout.height)
  pen.line_join = :round
  pen.line_cap = :round
  pen
}

// What each part of the landscape is painted with.
pub data Easel {
  pen: CanvasRenderingContext2D,
  layout: Layout,
  lens: Lens,
  palette: Palette,
  sun_bearing: F64,
}

// The height on the canvas of whatever rises this much for each meter away.
pub fn Easel.level(self, rise: F64) -> F64 { @layout.pixel(@lens.direction(0.0, rise)).y }

// Whether something that spreads this many frames to each side of a point could show.
pub fn Easel.may_show(self, point: Point, spread: F64) -> Bool {
  point.x.abs() - spread < @layout.half_width()
}

pub fn Easel.polygon(self, points: [Point]) {
  @pen.begin_path()
  for point in points {
    pixel = @layout.pixel(point)
    @pen.line_to(pixel.x, pixel.y)
  }

  @pen.fill()
}

pub fn Easel.oval(self, middle: Point, half_width: F64, half_height: F64) {
  pixel = @layout.pixel(middle)
  @pen.begin_path()
  @pen.ellipse(pixel.x, pixel.y, half_width * @layout.frame, half_height * @layout.frame, 0, 0, tau)
  @pen.fill()
}
