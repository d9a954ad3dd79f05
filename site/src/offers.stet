// Offering one postcard to her album, as the shutter and Undo do.
import widgets/toasts
import ./collection
import ./hike
import ./rules/album { Standing }
import ./rules/gazes { find_gazes }
import ./rules/postcard { Postcard, list_of }

// This is kept ready, since the forecast is made again at every move of the camera.
live comparable =
  collection.kept.with_gazes(find_gazes(collection.kept.cards, [hike.district_number]))

// What would become of a postcard of the district that she's in.
pub fn forecast(card: Postcard) -> Standing { @comparable.standing(card) }

data Refused { card: Postcard, standing: Standing }

// Returns what became of the postcard. If it would displace any that she wasn't `told` of, she's
// asked first, and the answer is none unless she agrees.
pub fn offer(offered: Postcard, told: [Postcard]) -> Standing? {
  await collection.change(album => {
    // Undo may offer an older postcard.
    gazes = find_gazes(album.cards + [offered], [offered.shot.district])
    card = gazes.fill_in(offered)
    album = album.with_gazes(gazes)
    standing = album.standing(card)
    if not album.offer(card, told) { fail Refused { card, standing } }
    standing
  }) catch refused {
    Refused { card, standing } = refused
    if standing is :outdone(_) { return standing }
    losses = standing.losses()
    warning = "This {card.score} would take the place of {list_of(losses)}."
    if await toasts.show_with_button(warning, "Replace") { await offer(card, losses) } else { none }
  }
}

// Throws a postcard away, and offers it back if she presses Undo.
pub action discard(card: Postcard) {
  overlap if running

  await collection.change(it => it.remove(card.shot))
  if await toasts.show_with_button("{card.name} is out of the album.", "Undo") {
    if await offer(card, []) is some(:outdone(_)) {
      toasts.show("The album now has one that's as good.")
    }
  }
}
