// Saving the album as a file, and adding one from another browser or a friend.
import icons { Icon }
import uploads
import worker
import widgets/dialog
import widgets/toasts
import ./collection
import ./hike
import ./land/district { DistrictNumber }
import ./land/place_names
import ./notices
import ./rules/album { is_among }
import ./rules/album_file { Delivery, districts_in, text_of, unpack }
import ./rules/merging { losses_to, merge }
import ./rules/postcard { Postcard, with_gazes }

pub view SwapButtons() {
  <footer class="row">
    <button disabled={collection.kept.cards.is_empty()} on.click={await save_album()}>
      <Icon name={icons.download}/>"Save album"
    </button>
    <uploads.FileButton multiple={false} on.files={for file in value { add_from(file) }}>
      <Icon name={icons.upload}/>"Add from file"
    </uploads.FileButton>
  </footer>
}

fn save_album() {
  text = text_of(await collection.newest())
  Files.download(Files.from_bytes("Faces in the Cliffs album.txt", "text/plain", text))
}

action add_from(file: File) {
  queue if running

  (Delivery { cards, total }, reread) =
    await read(file) else return toasts.show("That file can't be read as an album.", kind: :error)
  added = await merge_in(cards, reread)
  rest = if added < total { ", {(total - added).with_commas()} not added" } else { "" }
  toasts.show(
    "{added.with_noun("postcard")} added{rest}",
    kind: if added > 0 { :success } else { :info },
  )
}

// Hundreds of postcards take seconds, so a worker does the job, unless none can be loaded.
fn in_worker<R: Owned + Copy>(job: pure fn() -> R uses nothing) -> R {
  await worker.run(job) else job()
}

// Beside the file's postcards, this gives the older ones of hers that they'll be compared with,
// read again for their gazes. That's as slow as the file, so both are done at once.
pub fn read(file: File) -> (Delivery, List<Postcard>)? {
  text = try await Files.read_text(file)
  hers = collection.kept.cards
  (delivery, reread) = await all(
    () => await in_worker(() => unpack(text)),
    () => await find_gazes(hers, await in_worker(() => districts_in(text))),
  )

  (try delivery, reread)
}

// Reads again the postcards of these districts that have no gaze. Each district has to be built for
// that, so they're shared out among the workers.
fn find_gazes(cards: [Postcard], districts: [DistrictNumber]) -> List<Postcard> {
  older = cards.filter(card => card.gaze is none and districts.has(card.shot.district))
  pages = await all_of(Set.of(older.map(card => card.shot.district)).keys(), number => {
    page = older.filter(card => card.shot.district == number)
    await in_worker(() => with_gazes(page, number))
  })

  pages.flat_map(page => page)
}

// Adds a file's postcards, replacing only those of hers that she agrees to, and returns how many
// went in. Other tabs go on saving meanwhile, so it starts over if the album has changed.
fn merge_in(found: [Postcard], take reread: List<Postcard>) -> Size {
  var told = List<Postcard>(), keeps_hers = false
  loop {
    before = await collection.newest()
    arrivals = before.cards.filter(card => card.gaze is none and not is_among(card, reread))
    reread.append(await find_gazes(arrivals, found.map(card => card.shot.district)))
    album = before.with_gazes_as_in(reread)
    losses = if keeps_hers { [] } else { await in_worker(() => losses_to(album, found)) }
    if not losses.all(card => is_among(card, told)) {
      keeps_hers = not await ask_to_replace(losses)
      told = if keeps_hers { [] } else { losses }
      continue
    }

    (after, added) = await in_worker(() => {
      var merged = album
      count = merge(edit merged, found, told)
      (merged, count)
    })

    if after == album or await collection.update(before, after) { return added }
  }
}

var is_asking = false

fn ask_to_replace(losses: [Postcard]) -> Bool {
  them = if losses.size == 1 { "it" } else { "them" }
  named = losses.map(it => "{it.name} ({it.score}), {place_names.district(it.shot.district)}")

  // She may have closed the album and walked on, and a key that's let go in a dialog isn't heard.
  hike.halt()
  @is_asking = true
  agrees = await dialog.confirm(
    "The file beats {losses.size.with_commas()} of your postcards. Replace {them}?",
    detail: named.join("\n"),
    accept: "Replace",
    decline: "Keep mine",
    is_destructive: true,
  )

  @is_asking = false
  agrees
}

task tell_of_work {
  run while add_from.running and not @is_asking

  await notices.show_until_stopped("Working on that file…")
}
