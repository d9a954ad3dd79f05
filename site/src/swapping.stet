// Saving the album as a file, and adding one from another browser or a friend.
import icons { Icon }
import uploads
import worker
import widgets/dialog
import widgets/toasts
import ./collection
import ./hike
import ./land/place_names
import ./rules/album { is_among }
import ./rules/album_file { Delivery, text_of, unpack }
import ./rules/postcard { Postcard }

pub view SwapButtons() {
  <footer class="row">
    <button disabled={collection.kept.cards.is_empty()} on.click={await save_album()}>
      <Icon name={icons.download}/>"Save album"
    </button>
    <uploads.FileButton multiple={false} on.files={for file in value { add_from(file) }}>
      <Icon name={icons.upload}/>"Add from file"
    </uploads.FileButton>
  </footer>
}

fn save_album() {
  text = text_of(await collection.newest())
  Files.download(Files.from_bytes("Faces in the Cliffs album.txt", "text/plain", text))
}

action add_from(file: File) {
  queue if running

  Delivery { cards, total } =
    await read(file) else return toasts.show("That file can't be read as an album.", kind: :error)
  told = await agreed_losses(cards)
  added = await collection.add(cards, told)
  rest = if added < total { ", {(total - added).with_commas()} not added" } else { "" }
  toasts.show(
    "{added.with_noun("postcard")} added{rest}",
    kind: if added > 0 { :success } else { :info },
  )
}

// Taking hundreds of postcards again takes seconds, so a worker does it, unless none can be loaded.
pub fn read(file: File) -> Delivery? {
  text = try await Files.read_text(file)
  await worker.run(() => unpack(text)) else unpack(text)
}

// The postcards that she agrees to have replaced. She's asked again if another tab has meanwhile
// put in one that wasn't named.
fn agreed_losses(found: [Postcard]) -> List<Postcard> {
  var told = List<Postcard>()
  loop {
    losses = collection.cost_of(found)
    if losses.all(card => is_among(card, told)) { return told }
    if not await ask_to_replace(losses) { return [] }
    told = losses
  }
}

var is_asking = false

fn ask_to_replace(losses: [Postcard]) -> Bool {
  them = if losses.size == 1 { "it" } else { "them" }
  named = losses.map(it => "{it.name} ({it.score}), {place_names.district(it.shot.district)}")

  // She may have closed the album and walked on, and a key that's let go in a dialog isn't heard.
  hike.halt()
  @is_asking = true
  agrees = await dialog.confirm(
    "The file beats {losses.size.with_commas()} of your postcards. Replace {them}?",
    detail: named.join("\n"),
    accept: "Replace",
    decline: "Keep mine",
    is_destructive: true,
  )

  @is_asking = false
  agrees
}

// A toast with a button is the kind that goes when its task is stopped.
task tell_of_work {
  run while add_from.running and not @is_asking

  _ = await toasts.show_with_button("Working on that file…", "OK", duration: 0s)
}
