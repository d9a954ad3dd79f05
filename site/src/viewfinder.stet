// The canvas, and the gestures that aim the camera.
import browser
import vectors { vec2 }
import extra/gestures { Motion }
import ./hike
import ./paint/easel { Layout, fresh_pen }
import ./paint/pencil
import ./shutter

// This stands until the page has been measured. It's what style.css gives a window of this size.
var layout = layout_for(1280.0, 800.0, 544.0)
var pointers = gestures.Pointers.new()

pub var shows_pencil = true
var sketched = 0.0
live sitter = hike.sighting.map(seen => (seen.crag, seen.gaze))

pub fn toggle_pencil() { @shows_pencil = not @shows_pencil }

fn layout_for(width: F64, height: F64, frame: F64) -> Layout {
  Layout { width, height, middle: vec2(width, height) * 0.5, frame: max(frame, 1.0) }
}

// The style sheet sizes the frame, since it knows where the panels are.
fn measure(element: HTMLElement) {
  box = element.get_bounding_client_rect()
  frame = document.element("div#frame").get_bounding_client_rect()
  @layout = layout_for(box.width, box.height, frame.width)
}

fn density() -> F64 { min(window.device_pixel_ratio, 2.0) }

task paint_landscape {
  restart on hike.shot, @layout

  await next_draw()
  canvas = document.element("canvas#landscape")
  hike.land.paint(fresh_pen(canvas, @layout, density()) else return, @layout, hike.shot)
}

// The hand starts again for each new face, but not for a new view of the same one.
task move_pencil {
  restart on @sitter, @shows_pencil

  @sketched = if hike.prefers_stillness() { 1.0 } else { 0.0 }
  if @sitter is none or not @shows_pencil { return }
  start = await Window.next_frame()
  while @sketched < 1.0 {
    now = await Window.next_frame()
    @sketched = min((now - start) / 900.0, 1.0)
  }
}

task paint_pencil {
  restart on hike.sighting, hike.former_face, @layout, @sketched, @shows_pencil

  await next_draw()
  pen = fresh_pen(document.element("canvas#pencil"), @layout, density()) else return
  if not @shows_pencil { return }
  if hike.former_face is some(young) { pencil.draw_ghost(pen, @layout, young) }
  if hike.sighting is some(seen) { pencil.draw(pen, @layout, seen, progress: @sketched) }
}

// A drag, a pinch or a turn of the wheel.
fn aim_by(motion: Motion) {
  hike.turn(-motion.dx / @layout.frame, motion.dy / @layout.frame)
  hike.zoom(motion.scale, about: @layout.point(motion.x, motion.y))
}

pub view Viewfinder() {
  <div
    class="viewfinder"
    on.mount={ResizeObserver(_ => measure(element)).observe(element)}
    on.pointerdown={if event.button == 0 { @pointers.press(event) }}
    on.pointermove={if @pointers.move(event) is some(motion) { aim_by(motion) }}
    on.pointerup={if @pointers.lift(event) { hike.look_at(@layout.point(event.x, event.y)) }}
    on.pointercancel={@pointers.cancel(event)}
    on.wheel.prevent={aim_by(gestures.wheel(event, always_zooms: true))}
  >
    <canvas id="landscape" role="img" aria-label="The view from the trail"></canvas>
    <canvas id="pencil" aria-hidden="true"></canvas>
    <div id="frame" class="frame" class.found={hike.sighting is not none}>
      if shutter.exposures > 0 { <div class="flash" key={shutter.exposures}></div> }
      if hike.shot.years > 0 {
        <p class="year">"{hike.shot.years.with_commas()} years later"</p>
      }
      <p class="bearings">{hike.shot.summary()}</p>
    </div>
  </div>
}
