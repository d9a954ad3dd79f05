// The album as it's kept in this browser.
import json
import storage
import widgets/toasts
import ./rules/album { Album, is_among }
import ./rules/framing { Framing }
import ./rules/postcard { list_of }
import ./rules/salvage { salvage }
import ./turns { in_turn }

// Earlier versions of the page kept the album here. It stands in until her next change.
live inherited_text = storage.slot("album", "", from_text: as_found, to_text: as_it_is)
live inherited = salvage(@inherited_text.value)

// Only this area outlasts a browser that's killed. The slot reads only a whole album, so that it
// keeps any other text under "album.unread" when it next saves.
live saved = storage.slot("album", Album(), area: :unsent)
live saved_text = storage.slot("album", "", from_text: as_found, to_text: as_it_is, area: :unsent)

fn as_found(text: Str) -> Text? { text }
fn as_it_is(text: Text) -> Text { text }

// A slot that has failed to save holds on to her changes, and stops following the browser.
live whole = if @saved.has_failed {
  json.try_decode<Album>(@saved_text.value)
} else {
  @saved.found
}

live is_damaged = if @saved.has_failed { @whole is none } else { @saved.is_unreadable }
live salvaged = if @is_damaged { salvage(@saved_text.value) } else { none }

// The album that the browser has, and the one that it had once this tab had last tried to save.
live stored = @salvaged?.album else @whole else @inherited?.album else Album()
var stored_before = Album()

// Changes that had no room stand until another tab saves first.
live is_overtaken = @saved.has_failed and @stored != @stored_before
pub live kept = if @saved.has_failed and not @is_overtaken { @saved.value } else { @stored }
pub live is_saved = not @saved.has_failed

fn read_again() {
  @saved_text.read_again()
  @saved.read_again()
}

// The album with all that other tabs have saved, even if this one hasn't heard of it.
pub fn newest() -> Album {
  await in_turn(() => {
    read_again()
    @kept
  })
}

// Changes the newest album, or what can be salvaged of it, when this tab's turn comes. The change
// isn't saved if it fails.
pub fn change<R, E>(make_change: pure fn(edit Album) -> R fails E) -> R fails E {
  await in_turn(() => {
    read_again()
    if @is_overtaken { give_way() }
    var album = @kept
    outcome = make_change(edit album)
    save(album)
    outcome
  })
}

// The slot's own `change` would fail for good once another tab had saved first.
fn save(take album: Album) {
  @saved.set(album)
  @stored_before = @stored
}

// Gives up the changes that had no room, and tells her what they were.
fn give_way() {
  (before, ours, theirs) = (@stored_before.cards, @saved.value.cards, @stored.cards)
  lost = ours.filter(card => not is_among(card, before) and not is_among(card, theirs))
  if not lost.is_empty() {
    what = if lost.size <= 3 { list_of(lost) } else { "{lost.size.with_commas()} postcards" }
    tell_of_loss("{what} {if lost.size == 1 { "was" } else { "were" }}")
  } else if theirs.any(card => before.has(card) and not ours.has(card)) {
    tell_of_loss("your changes to the album here were")
  }

  save(@stored)
}

// It stays, since she's probably looking at the other tab.
fn tell_of_loss(what_was: Str) {
  toasts.show("Another tab saved first, so {what_was} lost.", kind: :warning, duration: 0s)
}

data Outdated {}

// Saves an album that was worked out from `before`, unless that's no longer the newest. It says
// whether it did.
pub fn update(before: Album, after: Album) -> Bool {
  await change(album => {
    if album != before { fail Outdated {} }
    album = after
  }) catch _ {
    return false
  }

  if @saved.has_failed {
    toasts.show(
      "Your album isn't saved yet, and its changes will be lost if you leave.",
      kind: :warning,
    )
  }

  true
}

pub action mark_revisited(shot: Framing) {
  overlap if running

  await change(it => it.mark_revisited(shot))
}

// A slot holds on to a change that it couldn't save, but doesn't try again by itself.
task save_when_there_is_room {
  run while @saved.has_failed

  loop {
    await sleep(2s)
    await change(_ => {})
  }
}

task give_way_at_once {
  run while @is_overtaken

  await change(_ => {})
}

live is_inheriting = @saved.found is none and @salvaged is none

// Storage keeps the text of an album that it can't read, but says nothing. The two slots hear of
// another tab's save one after the other, so this waits until both have the text.
task warn_if_unreadable {
  run while (@saved.is_unreadable and @saved_text.found is not none and @salvaged is none)
    or (@is_inheriting and @inherited_text.found is not none and @inherited is none)

  toasts.show(
    "The album that's saved in this browser can't be read, and has been set aside.",
    kind: :error,
    duration: 0s,
  )
}

// The news ends once she has changed what was salvaged, even if there's no room to save that.
live stand_in = if @saved.has_failed {
  none
} else if @is_inheriting {
  @inherited
} else {
  @salvaged
}

live left_out = @stand_in?.left_out else 0

// A toast with a button is the kind that goes when its task is stopped.
task tell_what_was_left_out {
  run while @left_out > 0
  restart on @left_out

  were = @left_out.with_noun("postcard was", "postcards were")
  _ = await toasts.show_with_button(
    "Your saved album is damaged, and {were} left out.",
    "OK",
    kind: :warning,
    duration: 0s,
  )
}
