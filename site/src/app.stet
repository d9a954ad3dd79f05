import browser
import vectors { vec2 }
import ./paint/easel { Layout, fresh_pen }
import ./paint/scene { Scene }
import ./rules/framing { Framing }

fn paint(canvas: HTMLCanvasElement) {
  layout = Layout { width: 1280.0, height: 800.0, middle: vec2(640.0, 400.0), frame: 560.0 }
  pen = fresh_pen(canvas, layout, 1.0) else return
  Scene(1).paint(pen, layout, Framing {
    district: 1,
    years: 0,
    pace: 0,
    pan: 140_000,
    tilt: 12_000,
    field: 50_000,
  })
}

view Page() {
  <canvas role="img" aria-label="Crags" on.mount={paint(element)}></canvas>
}
