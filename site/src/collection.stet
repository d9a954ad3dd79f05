// The album that she has, and how it's changed when other tabs share it and storage may be full.
import widgets/toasts
import ./album_storage
import ./rules/album { Album, is_among }
import ./rules/framing { Framing }
import ./rules/postcard { Postcard, list_of }
import ./turns { in_turn }

// The album that the browser has, and the one that it had once this tab had last tried to save.
live stored = album_storage.stored.album
var stored_before = Album()

// Changes that had no room wait for it, unless another tab saves first and so overtakes them.
type Changes = saved | waiting(Album) | overtaken(Album)

live changes: Changes = match album_storage.unsaved {
  none => :saved
  some(ours) => if @stored == @stored_before { :waiting(ours) } else { :overtaken(ours) }
}

// Her album, which is the one that the page shows.
pub live kept = if @changes is :waiting(ours) { ours } else { @stored }
pub live is_saved = @changes is :saved

// Her album with all that other tabs have saved, even if this one hasn't heard of it.
pub fn newest() -> Album {
  await in_turn(() => {
    album_storage.read_again()
    @kept
  })
}

// Changes the newest album when this tab's turn comes. The change isn't saved if it fails.
pub fn change<R, E>(make_change: pure fn(edit Album) -> R fails E) -> R fails E {
  await in_turn(() => {
    give_way_if_overtaken()
    var album = @kept
    outcome = make_change(edit album)
    save(album)
    outcome
  })
}

fn save(take album: Album) {
  album_storage.write(album)
  @stored_before = @stored
}

data Outdated {}

// Saves an album that was worked out from `before`, unless that's no longer the newest. It says
// whether it did.
pub fn update(before: Album, after: Album) -> Bool {
  await change(album => {
    if album != before { fail Outdated {} }
    album = after
  }) catch _ {
    return false
  }

  if not @is_saved {
    toasts.show(
      "Your album isn't saved yet, and its changes will be lost if you leave.",
      kind: :warning,
    )
  }

  true
}

pub action mark_revisited(shot: Framing) {
  overlap if running

  await change(it => it.mark_revisited(shot))
}

// Storage doesn't try again by itself.
task save_when_there_is_room {
  run while not @is_saved

  loop {
    await sleep(2s)
    await in_turn(() => {
      give_way_if_overtaken()
      save(@kept)
    })
  }
}

task give_way_at_once {
  run while @changes is :overtaken(_)

  await in_turn(() => give_way_if_overtaken())
}

// Looks at the storage afresh. If another tab has saved first, this one gives up the changes that
// had no room, and tells her what they were. It has to be this tab's turn.
fn give_way_if_overtaken() {
  album_storage.read_again()
  :overtaken(ours) = @changes else return
  if what_was_lost(@stored_before.cards, ours.cards, @stored.cards) is some(what_was) {
    // It stays, since she's probably looking at the other tab.
    toasts.show("Another tab saved first, so {what_was} lost.", kind: :warning, duration: 0s)
  }

  // Only a write makes the storage let go of this tab's album.
  save(@stored)
}

// The words for what `ours` did to `before` and `theirs` didn't, if there's anything.
fn what_was_lost(before: [Postcard], ours: [Postcard], theirs: [Postcard]) -> Text? {
  lost = ours.filter(card => not is_among(card, before) and not is_among(card, theirs))
  if not lost.is_empty() {
    what = if lost.size <= 3 { list_of(lost) } else { "{lost.size.with_commas()} postcards" }
    "{what} {if lost.size == 1 { "was" } else { "were" }}"
  } else if theirs.any(card => before.has(card) and not ours.has(card)) {
    "your changes to the album here were"
  } else {
    none
  }
}
