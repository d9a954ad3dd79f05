// The line that stays in sight while she follows an entry of the guidebook.
import icons { Icon }
import ./hike
import ./rules/directions { direction_to }
import ./rules/guidebook { Entry }

pub view DirectionsLine(entry: Entry) {
  live direction = direction_to(entry, hike.land.district, hike.shot)

  <div class="directions paper">
    <Icon name={icons.signpost}/>
    // It's busy while she walks, so that a screen reader doesn't call out every pace.
    <p role="status" aria-busy={hike.walking is not none}>
      <strong>{@direction.words()}</strong>
      " · {hike.land.district.crags[entry.crag].name}, par {entry.par}"
      if hike.shot.years > 0 { " · The guidebook describes today" }
    </p>
    <button
      class="ghost icon"
      aria-label="Stop following"
      data-tip="Stop following"
      on.click={hike.stop_following()}
    >
      <Icon name={icons.x}/>
    </button>
  </div>
}
