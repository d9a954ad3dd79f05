// One postcard up close, beside the same framing in ten thousand years.
import browser
import icons { Icon }
import widgets/toasts
import ./collection
import ./hike
import ./land/solid { long_sleep }
import ./paint/prints
import ./paint/scene { Scene }
import ./picture { Picture }
import ./rules/ageing { fate }
import ./rules/camera { Sighting, sight }
import ./rules/postcard { Postcard }
import ./sheets

pub view CloseLook(card: Postcard, on.discard) {
  var has_pencil = true
  live land = Scene(card.shot.district)
  live young = sight(@land.district, card.shot.after(0))
  live aged = sight(@land.district, card.shot.after(long_sleep))

  <div class="pair">
    <figure>
      <Picture
        land={@land}
        shot={card.shot.after(0)}
        label="The view today"
        has_pencil={@has_pencil}
        density={2.0}
      />
      <figcaption>"Today: {outcome(@young)}"</figcaption>
    </figure>
    if card.is_revisited {
      <figure>
        <Picture
          land={@land}
          shot={card.shot.after(long_sleep)}
          label="The view in 10,000 years"
          has_pencil={@has_pencil}
          density={2.0}
        />
        <figcaption>"In 10,000 years: {outcome(@aged)}"</figcaption>
      </figure>
    } else {
      <div class="unseen">
        <p>"How will this face age?"</p>
        <button class="primary" on.click={return_later(card)}>
          <Icon name={icons.hourglass}/>"Return in 10,000 years"
        </button>
      </div>
    }
  </div>
  if card.is_revisited {
    <p class="fate">{fate(@land.district, card.shot, @young, @aged).news}</p>
  }
  <footer class="row">
    <label><input type="checkbox" role="switch" checked={edit @has_pencil}/>"Pencil lines"</label>
    <button class="ghost" on.click={on.discard()}>"Throw away"</button>
    <button on.click={await save(@land, card, @has_pencil)}>
      <Icon name={icons.download}/>"Save picture"
    </button>
    <button
      on.click={
        hike.jump(card.shot)
        sheets.close()
      }
    >
      <Icon name={icons.footprints}/>"Stand here again"
    </button>
  </footer>
}

fn outcome(seen: Sighting?) -> Text { seen.map(it => "{it.score()} of 100") else "no face" }

fn return_later(card: Postcard) {
  collection.mark_revisited(card.shot)
  hike.jump(card.shot.after(0))
  hike.travel_in_time()
  sheets.close()
}

fn save(land: Scene, card: Postcard, has_pencil: Bool) {
  canvas = document.create_element("canvas")
  prints.print(canvas, land, card, has_pencil)
  if await canvas.blob("image/png") is some(png) {
    Files.download(File([png], "{card.name}.png"))
  } else {
    toasts.show("This browser couldn't make the picture.", kind: :error)
  }
}
