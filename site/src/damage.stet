// What she's told of a saved album that's damaged.
import widgets/toasts
import ./album_storage
import ./collection
import ./notices

// Its tasks run for as long as it's in the page, and it draws nothing of its own.
pub view DamageWarnings() {
  // The news ends once she has changed what was salvaged, even if there's no room to save that.
  live left_out = if collection.is_saved { album_storage.stored.left_out } else { 0 }

  // Storage keeps the text of an album that it can't read, but says nothing.
  task warn_if_set_aside {
    run while album_storage.is_set_aside

    toasts.show(
      "The album that's saved in this browser can't be read, and has been set aside.",
      kind: :error,
      duration: 0s,
    )
  }

  task tell_what_was_left_out {
    run while @left_out > 0
    restart on @left_out

    were = @left_out.with_noun("postcard was", "postcards were")
    await notices.show_until_stopped(
      "Your saved album is damaged, and {were} left out.",
      kind: :warning,
    )
  }
}
