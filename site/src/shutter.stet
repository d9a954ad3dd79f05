// The shutter: what it would do with the view, and what it says once it has.
import widgets/toasts
import ./collection
import ./hike
import ./offers
import ./rules/album { Standing }
import ./rules/guidebook { entries_in }
import ./rules/matching { promise }
import ./rules/postcard { Postcard }

// The postcard that the shutter would take now.
pub live prospect = if hike.sighting is some(seen) and not hike.are_years_passing {
  some(Postcard(hike.land.district, hike.shot, seen))
} else {
  none
}

// What the shutter would do with it.
pub live forecast = @prospect.map(card => offers.forecast(card))

live entries = entries_in(hike.district_number)

// What it would newly earn in the guidebook.
pub live promised = if @prospect is some(card) {
  @entries.filter_map(entry => promise(entry, collection.kept, card)).first()
} else {
  none
}

pub var exposures = 0

pub action take_postcard() {
  overlap if running

  if hike.are_years_passing { return toasts.show("Wait for the years to settle.") }
  (some(card), some(foretold)) =
    (@prospect, @forecast) else return toasts.show("There's no face in the frame to take.")
  told = if foretold is :costly(_) { [] } else { foretold.losses() }
  standing = await offers.offer(card, told) else return
  is_kept = standing is not :outdone(_)
  if is_kept { @exposures += 1 }
  if is_kept and not collection.is_saved {
    toasts.show("{card.name} isn't saved yet, and will be lost if you leave.", kind: :warning)
  } else {
    toasts.show(news(card, standing), kind: if is_kept { :success } else { :info })
  }
}

fn news(card: Postcard, standing: Standing) -> Text {
  match standing {
    :new_view => "{card.name} is in your album."
    :outdone(best) => "Your album keeps the {best} that it has of this view."
    :replaces_one(_) | :costly(_) => {
      scores = standing.losses().map(it => "your {it.score}").join(" and ")
      "This {card.score} takes the place of {scores}."
    }
  }
}
