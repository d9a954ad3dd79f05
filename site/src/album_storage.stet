// The album's texts in the browser's storage, and what can be read from them.
import json
import storage
import ./rules/album { Album }
import ./rules/salvage { Salvage, salvage }

// Only this area outlasts a browser that's killed. The slot reads only a whole album, so that it
// keeps any other text under "album.unread" when it next saves. The second has the same text, raw.
live slot = storage.slot("album", Album(), area: :unsent)
live text = storage.slot("album", "", from_text: as_found, to_text: as_it_is, area: :unsent)

// Earlier versions of the page kept the album here. It's only ever read.
live inherited_text = storage.slot("album", "", from_text: as_found, to_text: as_it_is)
live inherited = salvage(@inherited_text.value)

fn as_found(raw: Str) -> Text? { raw }
fn as_it_is(raw: Text) -> Text { raw }

// An album that there was no room to write. The slot holds on to it until a write succeeds.
pub live unsaved = if @slot.has_failed { some(@slot.value) } else { none }

// What can be read of the album's text.
type Contents = whole(Album) | salvaged(Salvage) | nothing

live contents = if @unsaved is none {
  // If the text is damaged while the page is open, the slot still has the last whole album.
  contents_of(@slot.found, @slot.is_unreadable)
} else {
  // A slot that couldn't write stops following the browser, so this reads the text for itself.
  whole = json.try_decode<Album>(@text.value)
  contents_of(whole, whole is none)
}

fn contents_of(whole: Album?, is_damaged: Bool) -> Contents {
  if is_damaged and salvage(@text.value) is some(rest) { return :salvaged(rest) }
  if whole is some(album) { :whole(album) } else { :nothing }
}

// The album that the browser has, and how many postcards were left out of it as damaged.
pub live stored = match @contents {
  :whole(album) => Salvage { album, left_out: 0 }
  :salvaged(rest) => rest
  :nothing => @inherited else Salvage { album: Album(), left_out: 0 }
}

// Whether there's a text of which nothing could be salvaged. The two slots hear of another tab's
// save one after the other, so this waits until both have the text. A slot that couldn't write is
// still unreadable after another tab has mended the text, which is the fault that README.md gives.
pub live is_set_aside = @contents is not :salvaged(_)
  and ((@slot.is_unreadable and @text.found is not none)
    or (@slot.found is none and @inherited_text.found is not none and @inherited is none))

// Picks up what other tabs have saved, even if this one hasn't heard of it.
pub fn read_again() {
  @text.read_again()
  @slot.read_again()
}

// The slot's own `change` would fail for good once another tab had saved first.
pub fn write(take album: Album) { @slot.set(album) }
