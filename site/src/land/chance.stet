import random { Rng }

pub fn between(edit rng: Rng, low: F64, high: F64) -> F64 { low + (high - low) * rng.float() }

// Values from -1 to 1 that stay the same for up to `longest` places in a row, as blocks of stone
// do.
pub fn blocks(edit rng: Rng, count: Size, longest: Int) -> List<F64> {
  var values = List<F64>()
  while values.size < count {
    values.grow_by(1 + rng.below(longest), between(edit rng, -1.0, 1.0))
  }

  values.truncate(count)
  values
}

// Values from -1 to 1 that slope from one to another, turning after up to `longest` places.
pub fn slopes(edit rng: Rng, count: Size, longest: Int) -> List<F64> {
  var values: List<F64> = [between(edit rng, -1.0, 1.0)]
  while values.size < count {
    (from, to) = (values[values.size - 1], between(edit rng, -1.0, 1.0))
    length = longest / 4 + 1 + rng.below(longest - longest / 4)
    for i in 1..=length { values.push(from + (to - from) * F64(i) / F64(length)) }
  }

  values.truncate(count)
  values
}
