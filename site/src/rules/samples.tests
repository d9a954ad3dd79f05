// Real views and postcards, for the tests of the rules and of the page.
import ../land/district { District }
import ./camera { Sighting, sight }
import ./framing { Framing }
import ./guidebook { entries_in }
import ./postcard { Postcard }
import ./walk { trailhead }

// What the camera sees in a framing, and the postcard that the shutter makes of that.
pub data Photo { seen: Sighting, card: Postcard }

pub fn photograph(shot: Framing) -> Photo? {
  district = District(shot.district)
  seen = try sight(district, shot)
  Photo { seen, card: Postcard(district, shot, seen) }
}

pub fn face_in(shot: Framing) -> Sighting { photograph(shot)?.seen else panic("no face") }
pub fn postcard_of(shot: Framing) -> Postcard { photograph(shot)?.card else panic("no face") }

pub fn revisited(card: Postcard) -> Postcard { Postcard { ..card, is_revisited: true } }

// As an earlier version saved it.
pub fn as_older(card: Postcard) -> Postcard { Postcard { ..card, gaze: none } }

// The view on arriving in a district. The page opens at district 1's, which is the Old Man's 71.
pub fn first_view(district: Int) -> Framing { trailhead(District(district)) }
pub fn first_postcard(district: Int) -> Postcard { postcard_of(first_view(district)) }

pub fn authors_view(number: Int, crag: Str) -> Framing {
  district = District(number)
  entry = entries_in(number).first_where(it => district.crags[it.crag].name == crag)
  (entry else panic("{crag} is unlisted")).shot(district)
}

pub fn view_at(district: Int, pace: Int, pan: Int, tilt: Int, field: Int) -> Framing {
  Framing { district, years: 0, pace, pan, tilt, field }
}

// These two share a place with his 71.
pub const old_man_86 = view_at(1, 222, 178_731, 18_983, 31_053)
pub const old_man_88 = Framing { ..old_man_86, field: 26_000 }

pub const witch_93 = view_at(1, 960, 76_351, 4071, 16_163)
pub const raven_rigg_83 = view_at(13, 600, 195_382, 2598, 10_298).after(10_000)

// The guidebook doesn't list this crag.
pub const kestrel_pike_59 = view_at(1, 2380, 200_817, 20_861, 30_134)

// This has nothing in common with the page's first view. Its face scores 74 today, and 59 by then.
pub const far_off = view_at(2, 2360, 259_864, 26_520, 35_907).after(10_000)

// Curlew Pike has the Squire on its left edge, and the Viking on its right.
pub fn curlew(pan: Int, field: Int, tilt: Int = 21_000) -> Framing {
  view_at(1, 328, pan, tilt, field)
}

pub const squire_42 = curlew(14_000, 40_000)
pub const squire_53 = curlew(14_000, 18_000, tilt: 14_000)
pub const viking_69 = curlew(38_000, 40_000)
pub const viking_75 = curlew(26_000, 26_000)

pub const old_man = "The Old Man of Beacon Crag"

// A postcard of the first view's crag, from some degrees further round.
pub fn beside(degrees: Int, marks: Int) -> Postcard {
  card = first_postcard(1)
  shot = Framing { ..card.shot, pace: card.shot.pace + degrees }
  Postcard { ..card, shot, side: (card.side + degrees * 1000).floor_mod(360_000), score: marks }
}

pub fn the_three() -> List<Postcard> {
  [postcard_of(witch_93), revisited(postcard_of(old_man_86)), postcard_of(raven_rigg_83)]
}

// Their album's file. It's written out in full, since files that people have saved must go on
// being read.
pub const the_file = """
  \{
    "format": "Faces in the Cliffs album",
    "postcards": [
      \{
        "name": "The Sleeping Witch of Hob Edge",
        "score": 93,
        "shot": \{
          "district": 1,
          "years": 0,
          "pace": 960,
          "pan": 76351,
          "tilt": 4071,
          "field": 16163
        },
        "is_revisited": false
      },
      \{
        "name": "The Old Man of Beacon Crag",
        "score": 86,
        "shot": \{
          "district": 1,
          "years": 0,
          "pace": 222,
          "pan": 178731,
          "tilt": 18983,
          "field": 31053
        },
        "is_revisited": true
      },
      \{
        "name": "The Sleeping Viking of Raven Rigg",
        "score": 83,
        "shot": \{
          "district": 13,
          "years": 10000,
          "pace": 600,
          "pan": 195382,
          "tilt": 2598,
          "field": 10298
        },
        "is_revisited": true
      }
    ]
  }
  """

// The author's view of every entry. Unlike `postcard_of`, this builds each district just once.
pub fn authors_album() -> List<Postcard> {
  var cards = List<Postcard>()
  for number in 1..=77 {
    district = District(number)
    for entry in entries_in(number) {
      shot = entry.shot(district)
      cards.push(Postcard(district, shot, sight(district, shot) else panic("no face")))
    }
  }

  cards
}
