import test_tabs { css }
import ./hiker { come_back, postcard_of, set_out }
import ./rules/framing { Framing }
import ./rules/postcard { Postcard }

with test_tabs

fn framing(district: Int, years: Int, pace: Int, pan: Int, tilt: Int, field: Int) -> Framing {
  Framing { district, years, pace, pan, tilt, field }
}

fn revisited(card: Postcard) -> Postcard { Postcard { ..card, is_revisited: true } }

const witch_93 = postcard_of(framing(1, 0, 960, 76_351, 4071, 16_163))
const old_man_86 = postcard_of(framing(1, 0, 222, 178_731, 18_983, 31_053))
const viking_83 = postcard_of(framing(13, 10_000, 600, 195_382, 2598, 10_298))
const the_three: List<Postcard> = [witch_93, revisited(old_man_86), viking_83]

// Written out in full, since files that people have saved must go on being read.
const the_file = """
  \{
    "format": "Faces in the Cliffs album",
    "postcards": [
      \{
        "name": "The Sleeping Witch of Hob Edge",
        "score": 93,
        "shot": \{
          "district": 1,
          "years": 0,
          "pace": 960,
          "pan": 76351,
          "tilt": 4071,
          "field": 16163
        },
        "is_revisited": false
      },
      \{
        "name": "The Old Man of Beacon Crag",
        "score": 86,
        "shot": \{
          "district": 1,
          "years": 0,
          "pace": 222,
          "pan": 178731,
          "tilt": 18983,
          "field": 31053
        },
        "is_revisited": true
      },
      \{
        "name": "The Sleeping Viking of Raven Rigg",
        "score": 83,
        "shot": \{
          "district": 13,
          "years": 10000,
          "pace": 600,
          "pan": 195382,
          "tilt": 2598,
          "field": 10298
        },
        "is_revisited": true
      }
    ]
  }
  """

test "Save album downloads one text file, with the postcards of every district" {
  set_time_limit(5m)
  tab = come_back(the_three)
  tab.press("b")
  tab.press_in("Save album", "enter")
  expect tab.downloads().map(it => (it.name, it.text()))
    == [("Faces in the Cliffs album.txt", the_file)]
}

test "Save album is disabled just while the album is empty" {
  set_time_limit(5m)
  tab = set_out()
  tab.press("b")
  expect tab.is_disabled("Save album")
  for step in ["Close", "Take postcard", "Album 1"] { tab.click(step) }
  expect tab.is_enabled("Save album")
  for step in [css(".postcard"), "Throw away"] { tab.click(step) }
  expect tab.is_disabled("Save album")
}
