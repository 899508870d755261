// Just enough of a PNG reader to look at a poster that Chromium has saved.

pub data Picture { width: Int, height: Int, channels: Int, rows: List<u8> }

// Each row begins with a byte that names its filter.
fn Picture.row_size(self) -> Int { 1 + @width * @channels }

// Its red, green and blue.
pub fn Picture.color_at(self, x: Int, y: Int) -> [u8] {
  require 0 <= x < @width, 0 <= y < @height

  at = y * @row_size() + 1 + x * @channels
  @rows[at..at + 3]
}

pub fn read_png(file: [u8]) -> Picture {
  require file[1..4] == "PNG", file[24] == 8, file[25] is 2 | 6, file[28] == 0

  var packed = List<u8>(), at = 8
  while at < file.size {
    size = number_at(file, at)
    if file[at + 4..at + 8] == "IDAT" { packed.extend(file[at + 8..at + 8 + size]) }
    at += 12 + size
  }

  var picture = Picture {
    width: number_at(file, 16),
    height: number_at(file, 20),
    channels: if file[25] == 6 { 4 } else { 3 },
    rows: inflate(packed[2..]),
  }

  (row_size, channels) = (picture.row_size(), picture.channels)
  for y in 0..picture.height {
    unfilter(edit picture.rows, y * row_size, row_size, channels)
  }

  picture
}

fn number_at(file: [u8], at: Int) -> Int { file.be32(at) else panic("the file is cut short") }

fn unfilter(edit rows: List<u8>, start: Int, row_size: Int, channels: Int) {
  filter = rows[start]
  for at in start + 1..start + row_size {
    has_left = at > start + channels
    left: Int = if has_left { rows[at - channels] } else { 0 }
    up: Int = if start > 0 { rows[at - row_size] } else { 0 }
    guess = match filter {
      0 => 0
      1 => left
      2 => up
      3 => (left + up) / 2
      else => {
        corner: Int = if has_left and start > 0 { rows[at - row_size - channels] } else { 0 }
        [left, up, corner].min_by(near => (left + up - corner - near).abs()) else left
      }
    }

    rows[at] = rows[at] +% u8(guess)
  }
}

// The rest is DEFLATE, from RFC 1951.
type Bits { bytes: [u8], at: Int = 0 }

fn Bits.next(edit self, count: Int) -> Int {
  var value = 0
  for place in 0..count {
    value += Int((@bytes[@at / 8] >> (@at % 8)) & 1) << place
    @at += 1
  }

  value
}

// A Huffman code is kept as the symbols of each length, from 1 bit to 15.
fn code_of(lengths: [Int]) -> List<List<Int>> {
  symbols = List.filled_by(lengths.size, i => i)
  List.filled_by(15, i => symbols.filter(symbol => lengths[symbol] == i + 1))
}

fn Bits.symbol(edit self, code: [List<Int>]) -> Int {
  var rank = 0
  for symbols in code {
    rank = 2 * rank + @next(1)
    if rank < symbols.size { return symbols[rank] }
    rank -= symbols.size
  }

  panic("no symbol has this code")
}

// Lengths and distances come in groups, and each group has one more extra bit than the last.
fn Bits.amount(edit self, symbol: Int, group: Int) -> Int {
  if symbol < 2 * group { return symbol }
  extra = symbol / group - 1
  ((group + symbol % group) << extra) + @next(extra)
}

// The lengths of a block's two codes: for bytes and lengths, and for distances.
fn Bits.code_lengths(edit self, is_fixed: Bool) -> (List<Int>, List<Int>) {
  if is_fixed {
    runs = [(144, 8), (112, 9), (24, 7), (8, 8)]
    return (runs.flat_map(((count, bits)) => List.filled(count, bits)), List.filled(30, 5))
  }

  (literals, distances, listed) = (257 + @next(5), 1 + @next(5), 4 + @next(4))
  order = [16, 17, 18, 0, 8, 7, 9, 6, 10, 5, 11, 4, 12, 3, 13, 2, 14, 1, 15]
  var header = List.filled(19, 0), lengths = List<Int>()
  for symbol in order[..listed] { header[symbol] = @next(3) }
  code = code_of(header)
  while lengths.size < literals + distances {
    match @symbol(code) {
      16 => lengths.append(List.filled(3 + @next(2), lengths[lengths.size - 1]))
      17 => lengths.grow_by(3 + @next(3), 0)
      18 => lengths.grow_by(11 + @next(7), 0)
      length => lengths.push(length)
    }
  }

  (lengths[..literals].list(), lengths[literals..].list())
}

fn Bits.stored_block(edit self) -> List<u8> {
  @at = @at.round_up(8)
  size = @next(16)
  start = @at / 8 + 2
  @at = 8 * (start + size)
  @bytes[start..start + size].list()
}

fn inflate(bytes: [u8]) -> List<u8> {
  var bits = Bits { bytes }, output = List<u8>(), is_last_block = false
  while not is_last_block {
    is_last_block = bits.next(1) == 1
    kind = bits.next(2)
    if kind == 0 {
      output.append(bits.stored_block())
      continue
    }

    lengths = bits.code_lengths(is_fixed: kind == 1)
    (literals, distances) = (code_of(lengths.0), code_of(lengths.1))
    loop {
      symbol = bits.symbol(literals)
      if symbol == 256 { break }
      if symbol < 256 {
        output.push(u8(symbol))
        continue
      }

      length = if symbol == 285 { 258 } else { 3 + bits.amount(symbol - 257, 4) }
      distance_symbol = bits.symbol(distances)
      distance = 1 + bits.amount(distance_symbol, 2)
      for _ in 0..length { output.push(output[output.size - distance]) }
    }
  }

  output
}
