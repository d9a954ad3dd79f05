// Offering one postcard to her album, as the shutter and Undo do.
import widgets/toasts
import ./collection
import ./hike
import ./rules/album { Standing }
import ./rules/postcard { Postcard, list_of, with_gazes }

// Her album, as a postcard of this district would find it.
pub live comparable = collection.kept.with_gazes(hike.district_number)

data Refused { standing: Standing }

// Returns what became of the postcard. If it would displace any that she wasn't `told` of, she's
// asked first, and the answer is none unless she agrees.
pub fn offer(card: Postcard, told: [Postcard]) -> Standing? {
  await collection.change(album => {
    album = album.with_gazes(card.shot.district)
    standing = album.standing(card)
    if not album.offer(card, told) { fail Refused { standing } }
    standing
  }) catch refused {
    if refused.standing is :outdone(_) { return refused.standing }
    losses = refused.standing.losses()
    warning = "This {card.score} would take the place of {list_of(losses)}."
    if await toasts.show_with_button(warning, "Replace") { await offer(card, losses) } else { none }
  }
}

// Throws a postcard away, and offers it back if she presses Undo.
pub action discard(card: Postcard) {
  overlap if running

  await collection.change(it => it.remove(card.shot))
  if await toasts.show_with_button("{card.name} is out of the album.", "Undo") {
    if await offer(with_gazes([card], card.shot.district)[0], []) is some(:outdone(_)) {
      toasts.show("The album now has one that's as good.")
    }
  }
}
