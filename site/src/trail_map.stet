// The map, which shows where the hiker is and takes her to a crag or to another district.
import icons { Icon }
import ./collection
import ./hike
import ./land/district { Crag, district_count }
import ./land/place_names
import ./land/trail { Spot, toward }
import ./progress_mark { ProgressMark, label_of }
import ./rules/framing { radians }
import ./rules/guidebook { entries_in }
import ./rules/matching { Progress, Tally, progress }

// How many meters the map shows on each side of its middle.
const reach = 360.0

pub view TrailMap() {
  live number = hike.shot.district
  live entries = entries_in(@number)
  live listed = Map.of(@entries, entry => (Int(entry.crag), progress(entry, collection.kept)))
  live tally = Tally(@entries, collection.kept)

  <nav class="map paper" aria-label="Map">
    <header>
      <button
        class="ghost icon"
        aria-label="Previous district"
        disabled={@number == 1}
        on.click={hike.enter(@number - 1)}
      >
        <Icon name={icons.chevron_left}/>
      </button>
      <h2>{place_names.district(@number)}</h2>
      <button
        class="ghost icon"
        aria-label="Next district"
        disabled={@number == district_count}
        on.click={hike.enter(@number + 1)}
      >
        <Icon name={icons.chevron_right}/>
      </button>
    </header>
    <div class="chart">
      <Route/>
      for i, crag in hike.land.district.crags key i {
        <CragButton crag={crag} state={@listed.get(i)} on.choose={hike.visit(i)}/>
      }
    </div>
    <p class="tally">{@tally.summary()}</p>
    <p>"Choose a crag to walk there."</p>
    <ul class="legend">
      <li><ProgressMark state={none}/>{label_of(none)}</li>
      for state in Progress.all {
        <li><ProgressMark state={state}/>{state.label}</li>
      }
      if hike.followed is not none { <li><span class="ring"></span>"The author's spot"</li> }
    </ul>
  </nav>
}

view Route() {
  live path = svg_points(hike.land.district.trail.spots(160))

  here = hike.land.district.trail.spot(hike.shot.pace)
  (pan, half) = (radians(hike.shot.pan), radians(hike.shot.field) / 2.0)

  <svg viewBox="{-reach} {-reach} {2.0 * reach} {2.0 * reach}" aria-hidden="true">
    <polygon class="trail" points={@path}/>
    <polygon
      class="beam"
      points={svg_points([
        here,
        here + toward(pan - half) * 170.0,
        here + toward(pan + half) * 170.0,
      ])}
    />
    if hike.followed is some(entry) {
      spot = hike.land.district.trail.spot(entry.pace)
      <circle class="spot" cx={spot.x.round()} cy={-spot.y.round()} r="26"/>
    }
    <circle class="hiker" cx={here.x.round()} cy={-here.y.round()} r="15"/>
  </svg>
}

// North is up, which is the negative way in SVG.
fn svg_points(spots: [Spot]) -> Text { spots.map(it => "{it.x.round()},{-it.y.round()}").join(" ") }

view CragButton(crag: Crag, state: Progress?, on.choose) {
  <button
    class="plain crag"
    aria-label="Walk to {crag.name}"
    aria-description={label_of(state)}
    data-tip="{crag.name}: {label_of(state)}"
    style.left="{50.0 + 50.0 * crag.foot.x / reach}%"
    style.top="{50.0 - 50.0 * crag.foot.y / reach}%"
    on.click={on.choose()}
  >
    <ProgressMark state={state}/>
  </button>
}
