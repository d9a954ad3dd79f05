// Tabs take turns with the saved album, since the browser has no lock on its storage.
import browser
import page

// The tokens of this tab's unfinished turns, and of the latest to have come.
var unfinished = Set<Text>()
var granted: Text? = none

// Does some work while no other tab has a turn, and once all that they've saved can be seen here.
// The others wait meanwhile, so it should be quick.
pub fn in_turn<R, E>(work: fn() -> R fails E) -> R fails E {
  token = page.uuid()
  @unfinished.add(token)
  on_exit(() => { _ = @unfinished.swap_remove(token) })
  wait_in_line(token)
  await until @granted == token
  work()
}

action wait_in_line(token: Text) {
  queue if running

  _ = await navigator.locks.request("album", _ => await grant(token)) catch _ {
    // There's no lock if storage is blocked, or the site isn't a secure one.
    await grant(token)
  }
}

// Each tab has its own copy of the stored texts, which can lag behind the lock. But texts arrive in
// order, and files never lag. So a turn leaves its token in both, and the next waits for the text.
const last_turn = "last turn"

fn grant(token: Str) {
  await catch_up()
  @granted = token
  await until not @unfinished.has(token)
  if Storage.set(:unsent, last_turn, token) {
    _ = await Storage.set_file(last_turn, Files.from_bytes(last_turn, "text/plain", token))
  }
}

// The wait is limited because the text may have been erased.
fn catch_up() {
  :found(file) = await Storage.get_file(last_turn) else return
  token = await Files.read_text(file) else return
  await race(
    () => {
      while Storage.get(:unsent, last_turn) != token { await Window.wait_for(["storage"]) }
    },
    () => await sleep(2s),
  )
}
