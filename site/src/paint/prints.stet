// The picture on a postcard.
import browser
import vectors { vec2 }
import ../rules/camera { sight }
import ../rules/framing { Framing }
import ./easel { Layout, fresh_pen }
import ./pencil
import ./scene { Scene }

// It shows a little more than the frame, to leave room for a hat.
const layout = Layout { width: 480.0, height: 360.0, middle: vec2(240.0, 190.0), frame: 330.0 }

pub fn develop(
  canvas: HTMLCanvasElement,
  land: Scene,
  shot: Framing,
  has_pencil: Bool,
  density: F64,
) {
  pen = fresh_pen(canvas, layout, density) else return
  land.paint(pen, layout, shot)
  if not has_pencil { return }
  if shot.years > 0 and sight(land.district, shot.after(0)) is some(young) { pencil.draw_ghost(pen, layout, young) }
  if sight(land.district, shot) is some(seen) {
    pencil.draw(pen, layout, seen, has_labels: false)
  }
}
