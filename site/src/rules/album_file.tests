import ../land/trail { Pace }
import ./samples { as_older, first_postcard, first_view, photograph, postcard_of }
import ./walk { close_up, trailhead }

const old_man = first_postcard(1)
const whole = pack(Album.best_of([old_man]))

type Region = Int where 1 <= it <= 3
type Rock = Int where 0 <= it < 12
data Stop { district: Region, pace: Pace, crag: Rock, is_later: Bool, is_revisited: Bool }

fn album_from(stops: [Stop]) -> Album {
  Album.best_of(stops.filter_map(stop => {
    district = District(stop.district)
    shot = close_up(district, Framing { ..trailhead(district), pace: stop.pace }, stop.crag)
    card = try photograph(shot.after(if stop.is_later { 10_000 } else { 0 }))?.card
    Postcard { ..card, is_revisited: card.is_revisited or stop.is_revisited }
  }))
}

test "a file gives back every postcard of its album" (stops: [Stop; 8]) {
  set_time_limit(5m)
  album = album_from(stops)
  expect unpack(pack(album))
    == Delivery { cards: album.cards.sorted_by(it => it.shot.district), total: album.cards.size }
}

test "a postcard from an earlier version comes back with the way its face looks" {
  expect unpack(pack(Album.best_of([as_older(old_man)])))?.cards == [old_man]
}

test "a file that's cut short anywhere is refused" {
  expect unpack(whole)?.cards == [old_man]
  for size in 0..whole.size { expect unpack(whole.first_bytes(size)) is none }
}

test "other text is refused" {
  text = each(
    "The Old Man of Beacon Crag, 71",
    "null",
    "[]",
    "\{}",
    "[".repeat(100_000),
    `{"postcards": []}`,
    `{"format": "Faces in the Cliffs album", "postcards": 7}`,
    whole.replace("Cliffs", "Clouds"),
    whole + whole,
  )

  expect unpack(text) is none
}

test "a file that has been through another system's editor can still be read" {
  expect unpack(whole.replace("\n", "\r\n") + "\r\n")?.cards == [old_man]
}

test "a name or a score that has been edited gives way to the camera's" {
  (was, now) = each((": 71", ": 100"), (": 71", ": 3"), ("Old Man", "Emperor"))
  expect whole.contains(was) and unpack(whole.replace(was, now))?.cards == [old_man]
}

test "a postcard of the far future is revisited, whatever the file says" {
  later = postcard_of(first_view(1).after(10_000))
  expect later.is_revisited
  expect unpack(whole.replace(`"years": 0`, `"years": 10000`))?.cards == [later]
}

test "a postcard that the shutter couldn't have taken is counted, and the others are kept" {
  good =
    json.encode(Listing { name: old_man.name, score: 71, shot: old_man.shot, is_revisited: false })
  bad = each(
    "null",
    "\{}",
    good.replace(`"district":1`, `"district":78`),
    good.replace(`"score":71`, `"score":160`),
    good.replace(`"years":0`, `"years":1`),
    good.replace(`"tilt":19000,"field":60000`, `"tilt":55000,"field":4000`),
  )

  expect unpack("\{\"format\":\"{format}\",\"postcards\":[{bad},{good},{bad}]}")
    == Delivery { cards: [old_man], total: 3 }
}

test "any framing at all can be put in a file" (shot: Framing, is_later: Bool) {
  set_time_limit(5m)
  card = Postcard { ..old_man, shot: shot.after(if is_later { 10_000 } else { 0 }) }
  expect unpack(pack(Album.best_of([card])))?.cards.first() == photograph(card.shot)?.card
}
