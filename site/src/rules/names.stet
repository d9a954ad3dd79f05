// What the locals would call a face.
import ../land/district { District }
import ./camera { Sighting }
import ./marks { Feature }

pub table Character | title: Str {
  old_man           | "Old Man"
  judge             | "Judge"
  bishop            | "Bishop"
  king              | "King"
  witch             | "Witch"
  skipper           | "Skipper"
  fool              | "Fool"
  granny            | "Granny"
  duchess           | "Duchess"
  piper             | "Piper"
  shepherd          | "Shepherd"
  squire            | "Squire"
  viking            | "Viking"
}

table known_for(feature: Feature) -> [Character; 3] {
  :brow => [:judge, :bishop, :king]
  :nose => [:skipper, :fool, :witch]
  :lips => [:granny, :piper, :duchess]
  :chin => [:viking, :shepherd, :squire]
}

// Every district has its Old Man, on its first crag. Other faces are named for their boldest
// feature.
pub fn character_of(sighting: Sighting) -> Character {
  if sighting.crag == 0 { return :old_man }
  known_for(sighting.likeness.boldest)[(sighting.crag + Int(sighting.gaze)) % 3]
}

pub fn local_name(district: District, sighting: Sighting) -> Text {
  manner = if sighting.gaze.is_lying_down() { "Sleeping " } else { "" }
  "The {manner}{character_of(sighting).title} of {district.crags[sighting.crag].name}"
}

pub table renown(score: Int) -> Str {
  90..=100 => "Coaches would stop for this."
  75..=89  => "Worth a line in the guidebook."
  60..=74  => "The locals all see it."
  else     => "It helps if you squint."
}
