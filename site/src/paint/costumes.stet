// The pencil's doodles. Each is an SVG path for a face that looks right and is 100 units from brow
// to chin, measured from the landmark that it hangs on.
import ../rules/names { Character }

pub type Anchor = brow | bridge | under_nose | mouth | chin

// A doodle with a `tint` is shaded in with that colored pencil.
pub table Doodle | anchor: Anchor | tint: Str? | path: Str {
  open_eye       | :bridge        | "#ffffff"  | "M-29 6Q-20 -5 -9 1Q-7 6 -10 10Q-19 12 -29 6Z"
  pupil          | :bridge        | "#2b2420"  | "M-13 1a2.6 4.2 0 1 0 .1 0Z"
  shut_eye       | :bridge        | none       | "M-29 4Q-19 13 -9 6M-23 8l-2 5M-17 9v5M-12 8l2 5"
  eyebrow        | :brow          | none       | "M-5 0Q-20 -7 -38 5M-6 -3Q-20 -10 -34 -1M-7 2Q-18 -4 -30 2"
  nostril        | :under_nose    | none       | "M4 -5Q-2 -8 -6 -4Q-14 -7 -8 -16M-15 -8Q-27 2 -28 16"
  smile          | :mouth         | none       | "M0 0Q-11 3 -20 -1M-19 -4q-4 2 -3 7"
  jaw            | :chin          | none       | "M-20 10Q-58 4 -68 -36"
  ear            | :bridge        | none       | "M-62 10C-66 -6 -86 0 -81 16Q-78 30 -67 34q5 0 5 -6M-67 13q-8 -9 -9 1q1 7 7 10"
  wrinkles       | :bridge        | none       | "M-33 5l-8 -2M-33 8l-8 3M-28 14Q-19 19 -11 15M-6 -27q-12 -4 -26 0M-9 -34q-10 -3 -20 0"
  mane           | :brow          | "#f4f1ea"  | "M-12 -33Q-10 -62 -48 -62Q-108 -64 -116 -4Q-118 40 -128 66Q-112 68 -106 56Q-102 70 -88 70Q-90 20 -82 6Q-58 8 -54 -22Q-34 -22 -12 -33ZM-36 -46Q-92 -52 -102 24M-62 -30Q-84 -22 -92 2"
  beard          | :chin          | "#f4f1ea"  | "M-2 -8Q14 22 -2 62Q-12 54 -14 44Q-20 52 -28 50Q-70 22 -62 -50Q-46 -8 -24 -12Q-12 -14 -2 -8ZM-10 2Q-4 20 -8 34M-24 2Q-20 20 -24 36M-42 -4Q-42 12 -36 26"
  wig            | :brow          | "#f4f1ea"  | "M-8 -28Q-14 -66 -60 -62Q-118 -56 -120 6q-12 12 -2 24q-12 12 -1 24q-11 12 0 24q-10 14 4 26H-76q14 -12 4 -26q13 -12 3 -24q13 -12 3 -24q14 -12 6 -26Q-48 -26 -8 -28ZM-116 6H-68M-118 30H-70M-118 54H-73M-118 78H-76M-28 -46Q-80 -50 -100 -14"
  mitre          | :brow          | "#f0d384"  | "M-2 -24Q12 -80 -34 -132Q-48 -112 -54 -94Q-66 -112 -84 -122Q-122 -62 -108 -4ZM0 -38L-110 -18M-30 -96v44M-42 -80l24 -3M-54 -94Q-64 -60 -60 -28"
  crown          | :brow          | "#eebf3f"  | "M-4 -26L8 -78L-20 -52L-30 -86L-50 -50L-72 -80L-80 -42L-112 -62L-104 -10ZM-2 -36L-105 -20"
  pointed_hat    | :brow          | "#51436b"  | "M40 -34Q0 -14 -56 -6Q-110 6 -152 4Q-130 -12 -102 -20Q-92 -66 -90 -106L-128 -112Q-96 -142 -66 -126Q-36 -90 -10 -40ZM-102 -20Q-52 -22 -10 -40M-98 -34Q-54 -36 -18 -53"
  tresses        | :brow          | none       | "M-84 2Q-96 50 -84 104M-94 4Q-108 56 -98 116M-104 6Q-122 52 -112 108M-112 6Q-134 46 -128 92"
  peaked_cap     | :brow          | "#4c6b9a"  | "M30 -14Q12 -12 -8 -20L-106 -4L-110 -24Q-128 -36 -116 -48Q-50 -76 6 -68Q16 -58 -2 -42L-2 -32ZM-2 -42L-110 -24M-16 -58a5 5 0 1 0 .1 0"
  pipe           | :mouth         | "#9a6238"  | "M-6 0Q16 0 30 20L34 4H52Q54 36 36 34Q24 32 18 16Q10 4 -6 2ZM43 -3q-8 -8 0 -15q8 -7 2 -16q6 9 -2 16q-8 7 0 15"
  cockscomb      | :brow          | "#cf5340"  | "M-4 -26Q0 -66 34 -62Q2 -104 -40 -62Q-42 -98 -66 -114Q-80 -84 -76 -54Q-132 -76 -148 -12Q-122 -36 -106 -4ZM-2 -36L-110 -14M39 -66a6 6 0 1 0 .1 0M-68 -126a6 6 0 1 0 .1 0M-149 -12a6 6 0 1 0 .1 0"
  bun            | :brow          | "#d9d6d4"  | "M-8 -26Q-18 -62 -58 -58Q-82 -56 -96 -42C-126 -78 -164 -22 -114 -10Q-116 34 -92 56Q-94 10 -78 6Q-40 0 -8 -26ZM-96 -42Q-110 -28 -114 -10M-28 -34Q-60 -44 -94 -32M-46 -16Q-76 -16 -102 -22"
  eyeglass       | :bridge        | none       | "M-15 -8a12 14 0 1 0 .1 0M-27 3L-66 4"
  tiara          | :brow          | "#eebf3f"  | "M-14 -40L-8 -72L-26 -60L-32 -86L-44 -62L-58 -74L-60 -46Z"
  pearls         | :chin          | "#ffffff"  | "M-32 26a5 5 0 1 0 .1 0m-12 -1a5 5 0 1 0 .1 0m-12 -3a5 5 0 1 0 .1 0m-11 -5a5 5 0 1 0 .1 0m-10 -7a5 5 0 1 0 .1 0m-9 -8a5 5 0 1 0 .1 0"
  bonnet         | :brow          | "#4d8562"  | "M-4 -24L-2 -36Q18 -62 -44 -68Q-132 -62 -132 -26Q-124 -14 -106 -16L-104 -4ZM-2 -36L-106 -16M-66 -66Q-72 -106 -112 -118Q-102 -80 -74 -64"
  flat_cap       | :brow          | "#8d8455"  | "M28 -20Q4 -14 -20 -18Q-70 -8 -110 6Q-124 -56 -62 -60Q-18 -58 14 -32ZM14 -32Q-24 -34 -56 -14"
  top_hat        | :brow          | "#4a4652"  | "M20 -34Q16 -20 -8 -20Q-60 -18 -110 -2Q-128 0 -130 -14L-104 -18Q-106 -66 -122 -106Q-72 -130 -14 -124Q-16 -74 -6 -34ZM-104 -18Q-56 -32 -6 -34M-106 -36Q-58 -50 -9 -51"
  helmet         | :brow          | "#9ba7b3"  | "M0 -16Q-6 -68 -56 -68Q-112 -62 -112 4ZM-2 -28L-111 -8"
  horns          | :brow          | "#f6ecd0"  | "M-8 -42Q34 -56 22 -108Q12 -70 -22 -58ZM-104 -30Q-152 -38 -144 -94Q-132 -56 -94 -48Z"
}

// In the order in which they're drawn, so a hat goes over the hair.
table costume(character: Character) -> List<Doodle> {
  :old_man  => [:wrinkles, :mane, :beard]
  :judge    => [:jaw, :wrinkles, :wig]
  :bishop   => [:jaw, :mitre]
  :king     => [:beard, :tresses, :crown]
  :witch    => [:jaw, :wrinkles, :tresses, :pointed_hat]
  :skipper  => [:beard, :peaked_cap, :pipe]
  :fool     => [:jaw, :cockscomb]
  :granny   => [:jaw, :bun, :eyeglass]
  :duchess  => [:jaw, :bun, :tiara, :pearls]
  :piper    => [:beard, :bonnet]
  :shepherd => [:jaw, :flat_cap, :pipe]
  :squire   => [:jaw, :top_hat, :eyeglass]
  :viking   => [:beard, :tresses, :horns, :helmet]
}

pub fn doodles(character: Character, is_asleep: Bool) -> List<Doodle> {
  eye: List<Doodle> = if is_asleep { [:shut_eye] } else { [:open_eye, :pupil] }
  eye + [:eyebrow, :nostril, :smile, :ear] + costume(character)
}
