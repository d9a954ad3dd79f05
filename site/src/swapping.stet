// Saving the album as a file, and adding one from another browser or a friend.
import icons { Icon }
import uploads
import worker
import widgets/toasts
import ./collection
import ./rules/album_file { Delivery, text_of, unpack }

pub view SwapButtons() {
  <div class="row">
    <button disabled={collection.kept.cards.is_empty()} on.click={save_album()}>
      <Icon name={icons.download}/>"Save album"
    </button>
    <uploads.FileButton multiple={false} on.files={for file in value { add_from(file) }}>
      <Icon name={icons.upload}/>"Add from file"
    </uploads.FileButton>
  </div>
}

fn save_album() {
  text = text_of(collection.kept)
  Files.download(Files.from_bytes("Faces in the Cliffs album.txt", "text/plain", text))
}

action add_from(file: File) {
  queue if running

  Delivery { cards, total } =
    await read(file) else return toasts.show("That file can't be read as an album.", kind: :error)
  added = collection.add(cards)
  rest = if added < total { ", {(total - added).with_commas()} not added" } else { "" }
  toasts.show(
    "{added.with_noun("postcard", "postcards")} added{rest}",
    kind: if added > 0 { :success } else { :info },
  )
}

// Taking hundreds of postcards again takes seconds, so a worker does it, unless none can be loaded.
fn read(file: File) -> Delivery? {
  text = try await Files.read_text(file)
  await worker.run(() => unpack(text)) else unpack(text)
}

// A toast with a button is the kind that goes when its task is stopped.
task tell_of_work {
  run while add_from.running

  _ = await toasts.show_with_button("Working on that file…", "OK", duration: 0s)
}
