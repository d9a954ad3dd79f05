// The album as it's kept in this browser, and the shutter that adds to it.
import json
import storage
import widgets/toasts
import ./hike
import ./rules/album { Album, Standing, is_among }
import ./rules/framing { Framing }
import ./rules/guidebook { entries_in }
import ./rules/matching { promise }
import ./rules/postcard { Postcard, with_gazes }
import ./rules/salvage { salvage }
import ./turns { in_turn }

// Earlier versions of the page kept the album here. It stands in until her next change.
live inherited_text = storage.slot("album", "", from_text: as_found, to_text: as_it_is)
live inherited = salvage(@inherited_text.value)

// Only this area outlasts a browser that's killed. The slot reads only a whole album, so that it
// keeps any other text under "album.unread" when it next saves.
live saved = storage.slot("album", Album(), area: :unsent)
live saved_text = storage.slot("album", "", from_text: as_found, to_text: as_it_is, area: :unsent)

fn as_found(text: Str) -> Text? { text }
fn as_it_is(text: Text) -> Text { text }

// A slot that has failed to save holds on to her changes, and stops following the browser.
live whole = if @saved.has_failed {
  json.try_decode<Album>(@saved_text.value)
} else {
  @saved.found
}

live is_damaged = if @saved.has_failed { @whole is none } else { @saved.is_unreadable }
live salvaged = if @is_damaged { salvage(@saved_text.value) } else { none }

// The album that the browser has, and the one that it had once this tab had last tried to save.
live stored = @salvaged?.album else @whole else @inherited?.album else Album()
var stored_before = Album()

// Changes that had no room stand until another tab saves first.
live is_overtaken = @saved.has_failed and @stored != @stored_before
pub live kept = if @saved.has_failed and not @is_overtaken { @saved.value } else { @stored }

fn read_again() {
  @saved_text.read_again()
  @saved.read_again()
}

// The album with all that other tabs have saved, even if this one hasn't heard of it.
pub fn newest() -> Album {
  await in_turn(() => {
    read_again()
    @kept
  })
}

// Changes the newest album, or what can be salvaged of it, when this tab's turn comes. The change
// isn't saved if it fails.
fn change<R, E>(make_change: pure fn(edit Album) -> R fails E) -> R fails E {
  await in_turn(() => {
    read_again()
    if @is_overtaken { give_way() }
    var album = @kept
    outcome = make_change(edit album)
    save(album)
    outcome
  })
}

// The slot's own `change` would fail for good once another tab had saved first.
fn save(take album: Album) {
  @saved.set(album)
  @stored_before = @stored
}

// Gives up the changes that had no room, and tells her what they were.
fn give_way() {
  (before, ours, theirs) = (@stored_before.cards, @saved.value.cards, @stored.cards)
  lost = ours.filter(card => not is_among(card, before) and not is_among(card, theirs))
  if not lost.is_empty() {
    what = if lost.size <= 3 { list_of(lost) } else { "{lost.size.with_commas()} postcards" }
    tell_of_loss("{what} {if lost.size == 1 { "was" } else { "were" }}")
  } else if theirs.any(card => before.has(card) and not ours.has(card)) {
    tell_of_loss("your changes to the album here were")
  }

  save(@stored)
}

// It stays, since she's probably looking at the other tab.
fn tell_of_loss(what_was: Str) {
  toasts.show("Another tab saved first, so {what_was} lost.", kind: :warning, duration: 0s)
}

fn list_of(cards: [Postcard]) -> Text { cards.map(it => "{it.name} ({it.score})").join(" and ") }

// The postcard that the shutter would take now.
pub live prospect = if hike.sighting is some(seen) and not hike.are_years_passing {
  some(Postcard(hike.land.district, hike.shot, seen))
} else {
  none
}

live comparable = @kept.with_gazes(hike.district_number)

// What the shutter would do with it.
pub live forecast = @prospect.map(card => @comparable.standing(card))

// What it would newly earn in the guidebook.
live entries = entries_in(hike.district_number)

pub live promised = if @prospect is some(card) {
  @entries.filter_map(entry => promise(entry, @kept, card)).first()
} else {
  none
}

pub var exposures = 0

pub action take_postcard() {
  overlap if running

  if hike.are_years_passing { return toasts.show("Wait for the years to settle.") }
  (some(card), some(foretold)) =
    (@prospect, @forecast) else return toasts.show("There's no face in the frame to take.")
  standing =
    await offer(card, if foretold is :costly(_) { [] } else { foretold.losses() }) else return
  is_kept = standing is not :outdone(_)
  if is_kept { @exposures += 1 }
  if is_kept and @saved.has_failed {
    toasts.show("{card.name} isn't saved yet, and will be lost if you leave.", kind: :warning)
  } else {
    toasts.show(news(card, standing), kind: if is_kept { :success } else { :info })
  }
}

data Refused { standing: Standing }

// Returns what became of the postcard. If it would displace any that she wasn't `told` of, she's
// asked first, and the answer is none unless she agrees.
fn offer(card: Postcard, told: [Postcard]) -> Standing? {
  await change(album => {
    album = album.with_gazes(card.shot.district)
    standing = album.standing(card)
    if not album.offer(card, told) { fail Refused { standing } }
    standing
  }) catch refused {
    if refused.standing is :outdone(_) { return refused.standing }
    losses = refused.standing.losses()
    warning = "This {card.score} would take the place of {list_of(losses)}."
    if await toasts.show_with_button(warning, "Replace") { await offer(card, losses) } else { none }
  }
}

fn news(card: Postcard, standing: Standing) -> Text {
  match standing {
    :new_view => "{card.name} is in your album."
    :outdone(best) => "Your album keeps the {best} that it has of this view."
    :replaces_one(_) | :costly(_) => {
      scores = standing.losses().map(it => "your {it.score}").join(" and ")
      "This {card.score} takes the place of {scores}."
    }
  }
}

data Outdated {}

// Saves an album that was worked out from `before`, unless that's no longer the newest. It says
// whether it did.
pub fn update(before: Album, after: Album) -> Bool {
  await change(album => {
    if album != before { fail Outdated {} }
    album = after
  }) catch _ {
    return false
  }

  if @saved.has_failed {
    toasts.show(
      "Your album isn't saved yet, and its changes will be lost if you leave.",
      kind: :warning,
    )
  }

  true
}

pub action mark_revisited(shot: Framing) {
  overlap if running

  await change(it => it.mark_revisited(shot))
}

pub action discard(card: Postcard) {
  overlap if running

  await change(it => it.remove(card.shot))
  if await toasts.show_with_button("{card.name} is out of the album.", "Undo") {
    if await offer(with_gazes([card], card.shot.district)[0], []) is some(:outdone(_)) {
      toasts.show("The album now has one that's as good.")
    }
  }
}

// A slot holds on to a change that it couldn't save, but doesn't try again by itself.
task save_when_there_is_room {
  run while @saved.has_failed

  loop {
    await sleep(2s)
    await change(_ => {})
  }
}

task give_way_at_once {
  run while @is_overtaken

  await change(_ => {})
}

live is_inheriting = @saved.found is none and @salvaged is none

// Storage keeps the text of an album that it can't read, but says nothing. The two slots hear of
// another tab's save one after the other, so this waits until both have the text.
task warn_if_unreadable {
  run while (@saved.is_unreadable and @saved_text.found is not none and @salvaged is none)
    or (@is_inheriting and @inherited_text.found is not none and @inherited is none)

  toasts.show(
    "The album that's saved in this browser can't be read, and has been set aside.",
    kind: :error,
    duration: 0s,
  )
}

// The news ends once she has changed what was salvaged, even if there's no room to save that.
live stand_in = if @saved.has_failed {
  none
} else if @is_inheriting {
  @inherited
} else {
  @salvaged
}

live left_out = @stand_in?.left_out else 0

// A toast with a button is the kind that goes when its task is stopped.
task tell_what_was_left_out {
  run while @left_out > 0
  restart on @left_out

  were = @left_out.with_noun("postcard was", "postcards were")
  _ = await toasts.show_with_button(
    "Your saved album is damaged, and {were} left out.",
    "OK",
    kind: :warning,
    duration: 0s,
  )
}
