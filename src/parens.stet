// Searches a page's string of balanced parentheses.
//
// Each is one bit, lowest first: 0 opens and 1 closes. So the zeros that a shift, a mask or the
// padding brings into a word only go deeper, and never look like the shallowest point. A position
// lies between two parentheses, and its depth is how many are open there.
//
// A search crosses a byte by a table, and a whole word by the lowest depth in it.

import masks

const max_pairs = 1 << 14
const each_byte: u64 = 0x0101_0101_0101_0101
const top_bits: u64 = 0x80 * each_byte

// The lists for words are read this many at a time, so they're padded by as many.
const lanes = 32

pub type Pairs = Int where 0 <= it <= max_pairs
type Position = Int where 0 <= it <= 2 * max_pairs

// For each byte, its last point and its shallowest one, relative to its start.
const byte_ends: List<i32> = List.filled_by(256, byte => i32(point(8 - 2 * byte.count_ones(), 8)))
const byte_lows: List<i32> = List.filled_by(256, byte => i32(plain_shallowest(byte)))

// At 8 * byte + n, the index of the byte's set bit that has n others below it.
const byte_selects: List<u8> = List.filled_by(8 * 256, entry => plain_select(entry / 8, entry % 8))

pub type Parens {
  bytes: [u8],
  closes: List<i16>,  // How many parentheses close before each word.
  lows: List<i16>,    // The lowest depth in each word.
}

pub fn byte_size(pairs: Size) -> Size { pairs.ceil_div(32) * 8 }

// Turns one parenthesis of a zeroed buffer into a closing one.
pub fn set_close(edit bytes: [u8], index: Size) { bytes[index / 8] |= u8(1) << (index % 8) }

// Returns none unless the bytes hold that many balanced pairs, and then only padding.
pub simd fn Parens.read(bytes: [u8], pairs: Pairs) -> Parens? {
  if bytes.size != byte_size(pairs) { return none }
  word_count = bytes.size / 8
  padded_count = word_count + lanes
  var closes = List.filled(padded_count, i16(0)), lows = List.filled(padded_count, i16(0))
  for first in 0..word_count by lanes {
    measure(
      bytes[8 * first..].first_items(8 * lanes),
      edit closes[first..first + lanes],
      edit lows[first..first + lanes],
    )
  }

  var total = 0
  for edit count in closes[..word_count] {
    // This wraps only if the total is wrong, which is refused below.
    total += replace(edit count, i16.wrap(total))
  }

  if total != pairs { return none }
  closes[word_count..].fill(i16.max_value())

  for index in 0..word_count {
    lows[index] = lows[index] +% (i16.wrap(index) *% 64 -% closes[index] *% 2)
  }

  var lowest = i16(0)
  for low in lows { lowest = min(lowest, low) }

  padding = 64 * word_count - 2 * pairs
  if lowest < 0 { return none }
  if padding > 0 and bytes.load_le64(bytes.size - 8).leading_zeros() < padding { return none }
  Parens { bytes, closes, lows }
}

// Finds how many parentheses close in each word, and its lowest depth relative to its start.
inline fn measure(bytes: [u8], edit closes: [i16], edit lows: [i16]) {
  require bytes.size <= 8 * lanes, closes.size == lanes, lows.size == lanes

  // For each four bits, how many are set, and how far the depth falls below where it began.
  counts: [u8; 16] = [0, 1, 1, 2, 1, 2, 2, 3, 1, 2, 2, 3, 2, 3, 3, 4]
  falls: [u8; 16] = [0, 1, 0, 2, 0, 1, 1, 3, 0, 1, 0, 2, 0, 2, 2, 4]

  var byte_counts = [u8(0); 8 * lanes], byte_falls = [u8(0); 8 * lanes]
  for k, byte in bytes {
    (low, high) = (Int(byte & 15), Int(byte >> 4))
    byte_counts[k] = counts[low] +% counts[high]
    byte_falls[k] = max(falls[low] +% 4, falls[high] +% counts[low] +% counts[low]) -% 4
  }

  for k in 0..lanes {
    var sums = byte_counts.load_le64(8 * k)
    sums = sums +% (sums <<% 8)
    sums = sums +% (sums <<% 16)
    sums = sums +% (sums <<% 32)
    closes[k] = i16(sums >> 56)

    // Each byte becomes 56 more than its fall from the start of the word.
    var deepest = byte_falls.load_le64(8 * k) +% (sums <<% 9) +% 0x0008_1018_2028_3038
    deepest = larger_bytes(deepest, deepest >> 32)
    deepest = larger_bytes(deepest, deepest >> 16)
    deepest = larger_bytes(deepest, deepest >> 8)
    lows[k] = 56 - i16(deepest & 0xff)
  }
}

// Every byte has to be under 128.
inline fn larger_bytes(a: u64, b: u64) -> u64 {
  excess = (a | top_bits) -% b
  is_larger = excess & top_bits
  b +% (excess & (is_larger -% (is_larger >> 7)))
}

// Returns the position just after a closing parenthesis, counting those from 0.
pub inline fn Parens.after_close(self, number: Pairs) -> Position {
  @after_close_in(@word_with_close(number), number)
}

inline fn Parens.after_close_in(self, index: Position, number: Pairs) -> Position {
  64 * index + select_one(@word(index), number - @closes[index]) + 1
}

inline fn Parens.word_with_close(self, number: Pairs) -> Position {
  // It has more opening ones than that before it, and seldom many more.
  var index = number / 32
  loop {
    ahead = @closes[index + 1..index + 1 + lanes]
    passed = masks.bitmask_x32(k => ahead[k] <= i16(number)).count_ones()
    index += passed
    if passed < lanes { return index }
  }
}

// Of the closing parentheses from first to last, returns the earliest that leaves the fewest open.
pub simd fn Parens.shallowest_close(self, first: Pairs, last: Pairs) -> Size {
  require first < last

  head = @word_with_close(first)
  tail = @word_with_close(last)
  var best = Int.max_value()
  if head + 1 < tail {
    index = @first_lowest_word(head + 1, tail)
    best = @word_start(index) + shallowest(@word(index))
  }

  // The words at the ends are only looked into if they might do better.
  var head_bits = @word(head)
  if point(@lows[tail], 64 * tail) < best {
    tail_bits = @word(tail) & (u64.max_value() >> (63 - (@after_close_in(tail, last) + 63) % 64))
    if tail == head {
      head_bits = tail_bits
    } else {
      best = min(best, @word_start(tail) + shallowest(tail_bits))
    }
  }

  if point(@lows[head], 64 * head) < best {
    from = @after_close_in(head, first)
    best = min(
      best,
      point(from - 2 * (first + 1), from) + shallowest(head_bits >> ((from + 63) % 64) >> 1),
    )
  }

  close_before(best)
}

inline fn Parens.first_lowest_word(self, start: Position, end: Position) -> Int {
  var best = i32.max_value()
  for at in start..end by lanes {
    part = @lows[at..at + lanes]
    for k in 0..lanes {
      index = i32(at) + i32(k)
      best =
        min(best, if index < i32(end) { (i32(part[k]) <<% 16) | index } else { i32.max_value() })
    }
  }

  best & 0xffff
}

// A depth and a position in one number, so that the least is the earliest of the shallowest.
inline fn point(depth: Int, position: Int) -> Int { depth * 65_536 + position }

inline fn close_before(point: Int) -> Size { (((point & 0xffff) - (point >> 16)) >> 1) - 1 }

inline fn Parens.word(self, index: Int) -> u64 { @bytes.load_le64(8 * index) }

inline fn Parens.word_start(self, index: Position) -> Int {
  point(64 * index - 2 * Int(@closes[index]), 64 * index)
}

// A word's shallowest point, relative to its start.
inline fn shallowest(word: u64) -> Int {
  var best = 0, start = 0
  for k in 0..8 {
    byte = Int((word >> (8 * k)) & 0xff)
    best = min(best, start + byte_lows[byte])
    start += byte_ends[byte]
  }

  best
}

// The index of the set bit that has `rank` others below it, by Vigna's broadword selection.
inline fn select_one(word: u64, rank: Int) -> Int {
  require 0 <= rank < 64

  twos = word -% ((word >> 1) & (0x55 * each_byte))
  fours = (twos & (0x33 * each_byte)) +% ((twos >> 2) & (0x33 * each_byte))
  sums = ((fours +% (fours >> 4)) & (0x0f * each_byte)) *% each_byte
  skipped = 8 * ((((u64(rank) * each_byte) | top_bits) -% sums) & (top_bits >> 8)).count_ones()
  left = rank - Int(((sums <<% 8) >> skipped) & 0xff)
  skipped + byte_selects[8 * Int((word >> skipped) & 0xff) + left]
}

fn plain_shallowest(byte: Int) -> Int {
  var best = 0, depth = 0
  for bit in 0..8 {
    depth += if (byte >> bit) & 1 == 1 { -1 } else { 1 }
    best = min(best, point(depth, bit + 1))
  }

  best
}

fn plain_select(byte: Int, rank: Int) -> u8 {
  set_bits = List.filled_by(8, bit => u8(bit)).filter(bit => (byte >> Int(bit)) & 1 == 1)
  set_bits.get(rank) else 0
}
