// The buttons along the bottom of the camera.
import icons { Icon }
import ./hike { Way }
import ./rules/framing { narrowest, widest }
import ./shutter
import ./viewfinder

pub view Controls() {
  <div class="controls paper" role="group" aria-label="Camera">
    <WalkButton way={:back}><Icon name={icons.chevron_left}/><span>"Walk back"</span></WalkButton>
    <WalkButton way={:onward}><Icon name={icons.footprints}/><span>"Walk on"</span></WalkButton>
    <button class="ghost" disabled={hike.shot.field == widest} on.click={hike.zoom_out()}>
      <Icon name={icons.zoom_out}/><span>"Zoom out"</span>
    </button>
    <button class="ghost" disabled={hike.shot.field == narrowest} on.click={hike.zoom_in()}>
      <Icon name={icons.zoom_in}/><span>"Zoom in"</span>
    </button>
    <button
      class="primary shutter"
      aria-label="Take postcard"
      disabled={shutter.prospect is none}
      on.click={shutter.take_postcard()}
    >
      <Icon name={icons.camera}/>
    </button>
    <button
      class="ghost"
      aria-pressed={viewfinder.shows_pencil}
      on.click={viewfinder.toggle_pencil()}
    >
      <Icon name={icons.pencil}/><span>"Pencil"</span>
    </button>
    <button class="ghost years" on.click={hike.travel_in_time()}>
      <Icon name={icons.hourglass}/>
      <span>
        if hike.is_later { "Today" } else { "10,000 years" }
      </span>
    </button>
  </div>
}

// The empty `on.pointermove` keeps hold of a pointer that slides off the button. A click with no
// count comes from a keyboard or a screen reader, which can't hold it down.
view WalkButton(way: Way, children: view()) {
  <button
    class="ghost walk"
    class.held={hike.walking == way}
    on.pointerdown={if event.button == 0 { hike.start_walking(way) }}
    on.pointermove={}
    on.pointerup={hike.stop_walking(way)}
    on.pointercancel={hike.stop_walking(way)}
    on.contextmenu.prevent={}
    on.click={if event.click_count == 0 { hike.take_steps(way, 10) }}
  >
    children()
  </button>
}
