// What the camera makes of its frame.
import icons { Icon }
import ./hike
import ./rules/ageing { fate }
import ./rules/album { Standing }
import ./rules/camera { Sighting, sight }
import ./rules/marks { Feature, full_mark }
import ./rules/names { local_name, renown }
import ./rules/outline { scan_lines }
import ./shutter

pub view Readout() {
  <section class="readout paper" aria-label="The camera's reading">
    if hike.sighting is some(seen) {
      <Verdict seen={seen}/>
    } else if hike.subject is some(crag) {
      <h2>"No face in {hike.land.district.crags[crag].name}"</h2>
      <p class="advice">
        "Not from here, at least. Hold "
        <b>"Walk on"</b>
        " and watch its outline change, or try a closer look at one edge."
      </p>
    } else {
      <h2>"No face in the frame"</h2>
      <p class="advice">"Drag to look around, and tap a crag to zoom in on it."</p>
    }
    if hike.is_later and not hike.are_years_passing { <History/> }
  </section>
}

view History() {
  <p class="history">
    {fate(hike.land.district, hike.shot, hike.former_face, hike.sighting).news}
    if hike.former_face is some(seen) { " The dotted line once scored {seen.score()}." }
  </p>
}

view Verdict(seen: Sighting) {
  marks = seen.likeness.marks

  <header>
    <p class="score"><strong>"{seen.score()}"</strong> " of 100"</p>
    <hgroup>
      <h2>{local_name(hike.land.district, seen)}</h2>
      <p>{renown(seen.score())}</p>
      if shutter.promised is some(state) {
        <p class="promise">
          <Icon name={icons.book_open_text}/>
          "This would {if state == :bettered { "better" } else { "match" }} the entry."
        </p>
      }
    </hgroup>
  </header>
  <ul class="marks">
    for feature in Feature.all {
      <MarkRow label={feature.label} mark={marks.of_feature(feature)}/>
    }
    <MarkRow label="Framing" mark={marks.framing}/>
  </ul>
  <p class="advice">{advice(seen)}</p>
  if shutter.forecast is some(standing) {
    <p class="standing">{forecast(standing)}</p>
  }
}

view MarkRow(label: Str, mark: Int) {
  <li>
    <span>{label}</span>
    <span class="bar"><span style.width="{mark * 100 / full_mark}%"></span></span>
    <span class="number">"{mark}/{full_mark}"</span>
  </li>
}

fn advice(seen: Sighting) -> Text {
  if seen.likeness.marks.framing == full_mark {
    "Well framed. A few paces either way may be better still."
  } else if seen.likeness.face.length() < scan_lines / 2 {
    "Zoom in, until the face fills about half of the frame."
  } else {
    "Zoom out a little, to give the face some room."
  }
}

// What the shutter would do.
fn forecast(standing: Standing) -> Text {
  match standing {
    :new_view => "A new view. Press the red shutter."
    :outdone(best) => "Your album has this view, at {best}."
    :replaces_one(rival) => "This beats your {rival.score} of this view."
    :costly([_]) => "This would replace a face that looks another way. The shutter will ask first."
    :costly(rivals) => "This would replace {rivals.size} postcards. The shutter will ask first."
  }
}
