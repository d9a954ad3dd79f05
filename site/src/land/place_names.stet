import random { Rng }
import ./solid { Kind }

const valleys = [
  "Harrow", "Winder", "Mickle", "Esk", "Lang", "Borrow", "Swin", "Ender", "Kirk", "Mose", "Grise",
]

const valley_endings = ["dale", " Fells", " Moor", "thwaite", " Heights", " Common", "mere"]

const stems: List<Text> = [
  "Raven", "Kestrel", "Gallows", "Tinker", "Bracken", "Thunder", "Fox", "Hob", "Curlew", "Rowan",
  "Adder", "Beacon", "Wether", "Ling", "Hart", "Jackdaw",
]

pub fn district(number: Size) -> Text {
  "{valleys[number % valleys.size]}{valley_endings[number % valley_endings.size]}"
}

// The first words of the crags' names, no two alike.
pub fn crag_stems(edit rng: Rng) -> List<Text> { rng.sample(stems, stems.size) }

pub fn crag(edit rng: Rng, stem: Str, kind: Kind) -> Text {
  endings = if kind == :ridge { ["Edge", "Rigg", "Scar"] } else { ["Tor", "Crag", "Pike"] }
  "{stem} {endings[rng.below(endings.size)]}"
}
