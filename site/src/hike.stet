// Where the hiker is, and what her camera is doing.
import json { Json }
import storage
import ./land/district { District, DistrictNumber }
import ./land/solid { long_sleep }
import ./paint/scene { Scene }
import ./rules/camera
import ./rules/framing { Framing, part }
import ./rules/guidebook { Entry, entries_in }
import ./rules/lens { Point }
import ./rules/walk

pub table Way | sign: Int {
  back        | -1
  onward      | 1
}

const zoom_step = 1.2
const first_view = walk.trailhead(District(1))

live last_rest = storage.slot("last rest", first_view)

pub var shot = @last_rest.value
pub var walking: Way? = none

// Whether she's in the far future, or on her way there.
pub var is_later = @shot.years > 0
pub live are_years_passing = @shot.years != (if @is_later { long_sleep } else { 0 })

// The crag that the camera stays on. It's chosen as a walk begins, so that a crag that passes in
// front doesn't steal the camera.
var tracked: Size? = none

pub live district_number = @shot.district
pub live land = Scene(@district_number)
pub live sighting = camera.sight(@land.district, @shot)

pub live former_face = if @shot.years > 0 {
  camera.sight(@land.district, @shot.after(0))
} else {
  none
}

pub live subject = walk.subject(@land.district, @shot)

// The entry of the guidebook that she's following.
data Bookmark is Json { district: DistrictNumber, crag: Size }
live bookmark = storage.slot<Bookmark?>("bookmark", none)

pub live followed =
  entries_in(@district_number).first_where(it => bookmark_of(it) == @bookmark.value)

fn bookmark_of(entry: Entry) -> Bookmark { Bookmark { district: entry.district, crag: entry.crag } }

// Her place is saved too, or a reload just after she arrives would find her in another district.
pub fn follow(entry: Entry) {
  @last_rest.set(@shot)
  @bookmark.set(bookmark_of(entry))
}

pub fn stop_following() { @bookmark.set(none) }

// A hand on the camera takes over from any glide.
fn steer(to: Framing) {
  // Coming back counts too, since she may have left by reloading after another tab had moved on.
  if to.district != @shot.district and @bookmark.value is some(mark) {
    if mark.district == @shot.district or mark.district == to.district { stop_following() }
  }

  glide.stop()
  @shot = to
  @tracked = @subject
}

pub fn jump(to: Framing) {
  halt()
  steer(to)
  @is_later = to.years > 0
}

pub fn turn(right: F64, up: F64) { steer(@shot.turned(right, up)) }

pub fn zoom(scale: F64, about: Point = Point.zero()) {
  steer(@shot.zoomed(scale, right: about.x, up: -about.y))
}

// Zooming about a point beyond a face draws the face toward the middle, so that it isn't lost.
pub fn zoom_in() {
  zoom(zoom_step, about: (@sighting?.cheek() else Point.zero()) * 2.0)
}

pub fn zoom_out() { zoom(1.0 / zoom_step) }

// Zooms in on the crag at a point. If there's none, or it's close already, turns to that point.
pub fn look_at(point: Point) {
  if walk.crag_at(@land.district, @shot, point) is some(crag) {
    close = walk.close_up(@land.district, @shot, crag)
    if @subject != crag or close.field < @shot.field { return glide(close, 600.0) }
  }

  glide(@shot.turned(point.x, -point.y), 400.0)
}

pub fn enter(number: DistrictNumber) { steer(walk.trailhead(District(number)).after(@shot.years)) }

pub fn visit(crag: Size) {
  lookout = Framing { ..@shot, pace: @land.district.crags[crag].lookout }
  glide(walk.close_up(@land.district, lookout, crag), 1600.0)
}

action glide(goal: Framing, milliseconds: F64) {
  restart if running

  @walking = none
  from = @shot
  start = await Window.next_frame()
  var share = if prefers_stillness() { 1.0 } else { 0.0 }
  loop {
    @shot = from.toward(goal, share * share * (3.0 - 2.0 * share)).after(@shot.years)
    if share == 1.0 { return }
    now = await Window.next_frame()
    share = min((now - start) / milliseconds, 1.0)
  }
}

pub fn prefers_stillness() -> Bool { Window.matches_media("(prefers-reduced-motion: reduce)") }

pub fn take_steps(way: Way, count: Int) {
  steer(walk.walked(@land.district, @shot, way.sign * count, @subject))
}

// The first steps are taken at once, so that even the shortest press goes somewhere.
pub fn start_walking(way: Way) {
  if @walking == way { return }
  take_steps(way, 2)
  @walking = way
}

pub fn stop_walking(way: Way) {
  if @walking == way { @walking = none }
}

pub fn halt() { @walking = none }

// She sets off slowly, for finding just the right bend, and then lengthens her stride.
task stride {
  restart on @walking

  way = @walking else return
  start = await Window.next_frame()
  var last_frame = start, owed = 0.0
  loop {
    now = await Window.next_frame()
    paces_a_second = min(10.0 + (now - start) / 25.0, 60.0)
    owed += paces_a_second * min(now - last_frame, 100.0) / 1000.0
    last_frame = now
    count = owed.floor().to_int_clamped(0, 100)
    owed -= F64(count)
    if count > 0 {
      @shot = walk.walked(@land.district, @shot, way.sign * count, @tracked)
    }
  }
}

// A key that's let go in another window is never reported.
task rest_when_left {
  loop {
    await Window.wait_for(["blur"])
    halt()
  }
}

pub fn travel_in_time() { @is_later = not @is_later }

// Ten thousand years take three seconds.
task pass_years {
  run while @are_years_passing

  var last_frame = await Window.next_frame()
  loop {
    now = await Window.next_frame()
    span = part(long_sleep, if prefers_stillness() { 1.0 } else { (now - last_frame) / 3000.0 })
    last_frame = now
    @shot.years = (@shot.years + (if @is_later { span } else { -span })).clamp(0, long_sleep)
  }
}

task remember_place {
  restart on @shot

  await sleep(500ms)
  if @shot != @last_rest.value { @last_rest.set(@shot) }
}
