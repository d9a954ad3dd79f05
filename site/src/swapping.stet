// Saving the album as a file, and adding one from another browser or a friend.
import icons { Icon }
import uploads
import worker
import widgets/dialog
import widgets/toasts
import ./collection
import ./hike
import ./land/district { DistrictNumber }
import ./land/place_names
import ./notices
import ./rules/album { Album, is_among }
import ./rules/album_file { Delivery, districts_in, pack, unpack }
import ./rules/gazes { Gazes, find_gazes }
import ./rules/merging { losses_to, merge }
import ./rules/postcard { Postcard, districts_of }

pub view SwapButtons() {
  <footer class="row">
    <button disabled={collection.kept.cards.is_empty()} on.click={await save_album()}>
      <Icon name={icons.download}/>"Save album"
    </button>
    <uploads.FileButton multiple={false} on.files={for file in value { add_from(file) }}>
      <Icon name={icons.upload}/>"Add from file"
    </uploads.FileButton>
  </footer>
}

fn save_album() {
  text = pack(await collection.newest())
  Files.download(Files.from_bytes("Faces in the Cliffs album.txt", "text/plain", text))
}

action add_from(file: File) {
  queue if running

  @gazes = Gazes()
  Delivery { cards, total } =
    await read(file) else return toasts.show("That file can't be read as an album.", kind: :error)
  added = await merge_in(cards)
  rest = if added < total { ", {(total - added).with_commas()} not added" } else { "" }
  toasts.show(
    "{added.with_noun("postcard")} added{rest}",
    kind: if added > 0 { :success } else { :info },
  )
}

// Hundreds of postcards take seconds, so a worker does the job, unless none can be loaded.
fn in_worker<R: Owned + Copy>(job: pure fn() -> R uses nothing) -> R {
  await worker.run(job) else job()
}

// Her older postcards are as slow to read again as the file's, so they get a head start meanwhile.
pub fn read(file: File) -> Delivery? {
  text = try await Files.read_text(file)
  hers = collection.kept
  (delivery, _) = await all(
    () => await in_worker(() => unpack(text)),
    () => await made_comparable(hers, await in_worker(() => districts_in(text))),
  )

  delivery
}

// What has been found of her older postcards, for the file that's at work.
var gazes = Gazes()

// Her album, ready to be compared with postcards of these districts. Each district that has yet to
// be read again is a job of its own, so that they're shared out among the workers.
fn made_comparable(hers: Album, districts: [DistrictNumber]) -> Album {
  older = hers.cards.filter(card => @gazes.lacks(card) and districts.has(card.shot.district))
  finds = await all_of(districts_of(older), number => {
    page = older.filter(card => card.shot.district == number)
    await in_worker(() => find_gazes(page, [number]))
  })

  for found in finds { @gazes.add(found) }
  hers.with_gazes(@gazes)
}

// What she has said about replacing her own postcards.
type Answer = unasked | replace(named: List<Postcard>) | keep_mine

fn Answer.may_go(self) -> List<Postcard> {
  if self is :replace(named) { named } else { [] }
}

// Adds a file's postcards, replacing only those of hers that she agrees to, and returns how many
// went in. Other tabs go on saving meanwhile, so each round starts from the newest album.
fn merge_in(found: [Postcard]) -> Size {
  var answer = Answer.unasked
  loop {
    hers = await collection.newest()
    comparable = await made_comparable(hers, districts_of(found))
    if await losses_to_ask_about(comparable, found, answer) is some(losses) {
      answer = await ask_to_replace(losses)
    } else if await try_to_merge(hers, comparable, found, answer.may_go()) is some(added) {
      return added
    }
  }
}

// All of her postcards that would go, unless her answer already covers each of them.
fn losses_to_ask_about(hers: Album, found: [Postcard], answer: Answer) -> List<Postcard>? {
  if answer == :keep_mine { return none }
  losses = await in_worker(() => losses_to(hers, found))
  agreed = answer.may_go()
  if losses.all(card => is_among(card, agreed)) { none } else { losses }
}

// Returns how many postcards went in, or none if another tab has saved since `hers` was read.
fn try_to_merge(hers: Album, comparable: Album, found: [Postcard], may_go: [Postcard]) -> Size? {
  (merged, added) = await in_worker(() => {
    var album = comparable
    count = merge(edit album, found, may_go)
    (album, count)
  })

  // Gazes alone aren't worth a save, which would end the news of a damaged album.
  if merged == comparable or await collection.update(hers, merged) { added } else { none }
}

var is_asking = false

fn ask_to_replace(losses: [Postcard]) -> Answer {
  them = if losses.size == 1 { "it" } else { "them" }
  named = losses.map(it => "{it.name} ({it.score}), {place_names.district(it.shot.district)}")

  // She may have closed the album and walked on, and a key that's let go in a dialog isn't heard.
  hike.halt()
  @is_asking = true
  agrees = await dialog.confirm(
    "The file beats {losses.size.with_commas()} of your postcards. Replace {them}?",
    detail: named.join("\n"),
    accept: "Replace",
    decline: "Keep mine",
    is_destructive: true,
  )

  @is_asking = false
  if agrees { :replace(losses) } else { :keep_mine }
}

task tell_of_work {
  run while add_from.running and not @is_asking

  await notices.show_until_stopped("Working on that file…")
}
