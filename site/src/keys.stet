// The keyboard.
import widgets/shortcuts { Command }
import ./hike { Way }
import ./sheets
import ./shutter
import ./viewfinder

pub type Order =
  | left
  | right
  | up
  | down
  | zoom_in
  | zoom_out
  | pencil
  | shutter
  | album
  | guidebook
  | years
  | help

pub const commands: List<Command<Order>> = [
  Command { id: :left, label: "Look left", keys: "left" },
  Command { id: :right, label: "Look right", keys: "right" },
  Command { id: :up, label: "Look up", keys: "up" },
  Command { id: :down, label: "Look down", keys: "down" },
  Command { id: :zoom_in, label: "Zoom in", keys: "e" },
  Command { id: :zoom_out, label: "Zoom out", keys: "q" },
  Command { id: :pencil, label: "Show or hide the pencil", keys: "o" },
  Command { id: :shutter, label: "Take a postcard", keys: "p" },
  Command { id: :album, label: "Open the album", keys: "b" },
  Command { id: :guidebook, label: "Open the guidebook", keys: "g" },
  Command { id: :years, label: "Go on 10,000 years, or back to today", keys: "t" },
  Command { id: :help, label: "Open this help", keys: "?" },
]

// How much of the frame an arrow key turns by.
const nudge = 0.05

var listener = shortcuts.Listener()

// These are held down, which a shortcut can't be.
table way_for(key: Str) -> Way? {
  "w" or "W" or "d" or "D" => :onward
  "s" or "S" or "a" or "A" => :back
  else                     => none
}

pub fn press(event: KeyEvent) {
  if sheets.open is not none { return }
  if way_for(event.key) is some(way) and not (event.ctrl or event.meta or event.alt) {
    // A key that's held all through a dialog mustn't walk her off the spot that it sent her to.
    if not event.repeat { hike.start_walking(way) }
  } else if @listener.press(event, commands) is some(order) {
    if not (event.repeat and order is :pencil | :shutter | :years) { obey(order) }
  }
}

pub fn release(event: KeyEvent) {
  if way_for(event.key) is some(way) { hike.stop_walking(way) }
}

fn obey(order: Order) {
  match order {
    :left => hike.turn(-nudge, 0.0)
    :right => hike.turn(nudge, 0.0)
    :up => hike.turn(0.0, nudge)
    :down => hike.turn(0.0, -nudge)
    :zoom_in => hike.zoom_in()
    :zoom_out => hike.zoom_out()
    :pencil => viewfinder.toggle_pencil()
    :shutter => shutter.take_postcard()
    :album => sheets.show(:album)
    :guidebook => sheets.show(:guidebook)
    :years => hike.travel_in_time()
    :help => sheets.show(:help)
  }
}
