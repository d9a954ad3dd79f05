// Reads a PNG that the page has saved, so that a test can look at its pixels.
import test_tabs { TestColor }
import cursor/low_bits { Reader }

pub type Bitmap { width: Int, channels: Int, bytes: List<u8> }

pub fn Bitmap.color_at(self, x: Int, y: Int) -> TestColor {
  at = (y * @width + x) * @channels
  TestColor { r: @bytes[at], g: @bytes[at + 1], b: @bytes[at + 2], a: 255 }
}

// The bytes of the rows from `top` up to `end`.
pub fn Bitmap.rows(self, top: Int, end: Int) -> [u8] {
  @bytes[top * @width * @channels..end * @width * @channels]
}

pub fn read_png(file: [u8]) -> Bitmap {
  var packed = List<u8>(), at = 8
  while file.be32(at) is some(size) {
    if file[at + 4..at + 8] == "IDAT" { packed.extend(file[at + 8..at + 8 + Int(size)]) }
    at += Int(size) + 12
  }

  width = Int(file.be32(16) else panic("no header"))
  channels = if file[25] == 6 { 4 } else { 3 }
  Bitmap { width, channels, bytes: unfiltered(inflated(packed[2..]), width * channels, channels) }
}

// Each row begins with the number of its filter, which predicts a byte from its neighbors.
fn unfiltered(rows: [u8], stride: Int, channels: Int) -> List<u8> {
  var bytes = List<u8>()
  for row in rows.chunks(stride + 1) {
    for x in 0..stride {
      at = bytes.size
      left = if x >= channels { Int(bytes[at - channels]) } else { 0 }
      up = if at >= stride { Int(bytes[at - stride]) } else { 0 }
      corner = if x >= channels and at >= stride { Int(bytes[at - stride - channels]) } else { 0 }
      guess = match row[0] {
        0 => 0
        1 => left
        2 => up
        3 => (left + up) / 2
        else => [left, up, corner].min_by(it => (left + up - corner - it).abs()) else 0
      }

      bytes.push(u8.wrap(guess + row[x + 1]))
    }
  }

  bytes
}

const length_order = [16, 17, 18, 0, 8, 7, 9, 6, 10, 5, 11, 4, 12, 3, 13, 2, 14, 1, 15]

fn inflated(packed: [u8]) -> List<u8> {
  var bits = low_bits.reader(packed), out = List<u8>()
  loop {
    is_last = bits.unsigned(1) == 1
    match bits.unsigned(2) {
      0 => {
        _ = bits.align()
        size = bits.unsigned(32) & 0xffff
        for _ in 0..size { out.push(u8(bits.unsigned(8))) }
      }
      1 => unpack(edit bits, edit out, Code(List.filled_by(288, fixed_length)), Code([5; 30]))
      else => {
        (literals, distances) = read_codes(edit bits)
        unpack(edit bits, edit out, literals, distances)
      }
    }

    if is_last { return out }
  }
}

table fixed_length(symbol: Int) -> Int {
  144..=255 => 9
  256..=279 => 7
  else      => 8
}

fn unpack(edit bits: Reader, edit out: List<u8>, literals: Code, distances: Code) {
  loop {
    symbol = literals.read(edit bits)
    if symbol == 256 { return }
    if symbol < 256 {
      out.push(u8(symbol))
      continue
    }

    length = if symbol == 285 { 258 } else { 3 + extended(edit bits, symbol - 257, 4) }
    distance_symbol = distances.read(edit bits)
    back = 1 + extended(edit bits, distance_symbol, 2)
    for _ in 0..length { out.push(out[out.size - back]) }
  }
}

// After the first two groups of symbols, each group takes one more extra bit.
fn extended(edit bits: Reader, symbol: Int, group: Int) -> Int {
  if symbol < 2 * group { return symbol }
  extra = symbol / group - 1
  ((group + symbol % group) << extra) + bits.unsigned(extra)
}

fn read_codes(edit bits: Reader) -> (Code, Code) {
  literal_count = bits.unsigned(5) + 257
  total = literal_count + bits.unsigned(5) + 1
  given = bits.unsigned(4) + 4
  var first_lengths = List.filled(19, 0), lengths = List<Int>()
  for symbol in length_order[..given] { first_lengths[symbol] = bits.unsigned(3) }
  first = Code(first_lengths)
  while lengths.size < total {
    symbol = first.read(edit bits)
    match symbol {
      16 => lengths.grow_by(3 + bits.unsigned(2), lengths[lengths.size - 1])
      17 => lengths.grow_by(3 + bits.unsigned(3), 0)
      18 => lengths.grow_by(11 + bits.unsigned(7), 0)
      else => lengths.push(symbol)
    }
  }

  (Code(lengths[..literal_count]), Code(lengths[literal_count..]))
}

// A Huffman code, as the symbols that have each length.
type Code { symbols: List<List<Int>> }

fn Code.new(lengths: [Int]) -> Code {
  var symbols = List.filled(16, List<Int>())
  for symbol, length in lengths { symbols[length].push(symbol) }
  Code { symbols }
}

fn Code.read(self, edit bits: Reader) -> Int {
  var rank = 0
  for symbols in @symbols[1..] {
    rank = 2 * rank + bits.unsigned(1)
    if rank < symbols.size { return symbols[rank] }
    rank -= symbols.size
  }

  panic("no such code")
}
