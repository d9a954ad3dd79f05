// The album as it's kept in this browser, and the shutter that adds to it.
import storage
import widgets/toasts
import ./hike
import ./rules/album { Album, Standing }
import ./rules/framing { Framing }
import ./rules/postcard { Postcard, with_gazes }

// Earlier versions of the page kept the album here. It stands in until her next change.
live inherited = storage.slot("album", Album())

// Only this area outlasts a browser that's killed.
live saved = storage.slot("album", @inherited.value, area: :unsent)
pub live kept = @saved.value

// The postcard that the shutter would take now.
pub live prospect = if hike.sighting is some(seen) and not hike.are_years_passing {
  some(Postcard(hike.land.district, hike.shot, seen))
} else {
  none
}

live comparable = @kept.with_gazes(hike.district_number)

// What the shutter would do with it.
pub live forecast = @prospect.map(card => @comparable.standing(card))

pub var exposures = 0

pub action take_postcard() {
  overlap if running

  if hike.are_years_passing { return toasts.show("Wait for the years to settle.") }
  (some(card), some(foretold)) =
    (@prospect, @forecast) else return toasts.show("There's no face in the frame to take.")
  standing =
    await offer(card, if foretold is :costly(_) { [] } else { foretold.losses() }) else return
  is_kept = standing is not :outdone(_)
  if is_kept { @exposures += 1 }
  if is_kept and @saved.has_failed {
    toasts.show("{card.name} isn't saved yet, and will be lost if you leave.", kind: :warning)
  } else {
    toasts.show(news(card, standing), kind: if is_kept { :success } else { :info })
  }
}

// Returns what became of the postcard. If it would displace any that she wasn't `told` of, she's
// asked first, and the answer is none unless she agrees.
fn offer(card: Postcard, told: [Postcard]) -> Standing? {
  (standing, is_kept) = @saved.change(it => {
    var album = it.with_gazes(card.shot.district)
    outcome = (album.standing(card), album.offer(card, told))
    if outcome.1 { it = album }
    outcome
  })

  if is_kept or standing is :outdone(_) { return standing }
  losses = standing.losses()
  named = losses.map(it => "{it.name} ({it.score})").join(" and ")
  warning = "This {card.score} would take the place of {named}."
  if await toasts.show_with_button(warning, "Replace") { await offer(card, losses) } else { none }
}

fn news(card: Postcard, standing: Standing) -> Text {
  match standing {
    :new_view => "{card.name} is in your album."
    :outdone(best) => "Your album keeps the {best} that it has of this view."
    :replaces_one(_) | :costly(_) => {
      scores = standing.losses().map(it => "your {it.score}").join(" and ")
      "This {card.score} takes the place of {scores}."
    }
  }
}

pub fn mark_revisited(shot: Framing) { @saved.change(it => it.mark_revisited(shot)) }

pub action discard(card: Postcard) {
  overlap if running

  @saved.change(it => it.remove(card.shot))
  if await toasts.show_with_button("{card.name} is out of the album.", "Undo") {
    if await offer(with_gazes([card], card.shot.district)[0], []) is some(:outdone(_)) {
      toasts.show("The album now has one that's as good.")
    }
  }
}

// A slot holds on to a change that it couldn't save, but doesn't try again by itself.
task save_when_there_is_room {
  run while @saved.has_failed

  loop {
    await sleep(2s)
    @saved.change(_ => {})
  }
}

// Storage keeps the text of an album that it can't read, but says nothing.
task warn_if_unreadable {
  run while @saved.is_unreadable or (@saved.found is none and @inherited.is_unreadable)

  toasts.show(
    "The album that's saved in this browser can't be read, and has been set aside.",
    kind: :error,
    duration: 0s,
  )
}
