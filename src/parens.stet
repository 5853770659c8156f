// Searches a long string of balanced parentheses.
//
// Each is one bit, lowest first: 0 opens and 1 closes. So the zeros that a shift, a mask or the
// padding brings into a word only go deeper, and never look like a match. A position lies between
// two parentheses, and its depth is how many are open there.
//
// A search crosses a byte by a table, a word by how far the depth falls in it, and any number of
// blocks by a binary tree of their lowest depths (a range min tree).

const block_words = 16
const block_bits = 64 * block_words

// How far the depth falls below where it began, at the lowest point of each byte.
const byte_falls: List<u8> = List.filled_by(256, byte => u8(fall_positions(byte).size))

// At 8 * byte + n - 1, the position in the byte at which the depth has first fallen by n.
const byte_fall_positions: List<u8> =
  List.filled_by(8 * 256, entry => fall_positions(entry / 8).get(entry % 8) else 0)

pub data Point { position: Int, depth: Int }

pub type Parens {
  bytes: [u8],
  word_falls: List<u8>,
  block_depths: List<Int>,  // The depth at the start of each block.
  lows: List<Int>,          // Node n has the children 2n and 2n + 1. The second half is the blocks.
}

pub fn byte_size(pairs: Size) -> Size { pairs.ceil_div(32) * 8 }

// Turns one parenthesis of a zeroed buffer into a closing one.
pub fn set_close(edit bytes: [u8], index: Size) { bytes[index / 8] |= u8(1) << (index % 8) }

// Returns none unless the bytes hold that many balanced pairs, and then only padding.
pub fn Parens.read(bytes: [u8], pairs: Size) -> Parens? {
  if bytes.size != byte_size(pairs) { return none }
  word_count = bytes.size / 8
  block_count = word_count.ceil_div(block_words)
  leaf_count = 1 << max(block_count - 1, 0).bit_width()

  var word_falls = List.filled(word_count, u8(0)), block_depths = List<Int>()
  var lows = List.filled(2 * leaf_count, Int.max_value()), depth = 0
  for block in 0..block_count {
    block_depths.push(depth)
    var low = depth
    for index in block * block_words..min((block + 1) * block_words, word_count) {
      word = bytes.load_le64(8 * index)
      word_falls[index] = u8(fall(word))
      low = min(low, depth - word_falls[index])
      depth += rise(word, 64)
    }

    lows[leaf_count + block] = low
  }

  for node in reverse 1..leaf_count { lows[node] = min(lows[2 * node], lows[2 * node + 1]) }

  padding = 64 * word_count - 2 * pairs
  if lows[1] < 0 or depth != padding { return none }
  if padding > 0 and bytes.load_le64(bytes.size - 8).leading_zeros() < padding { return none }
  Parens { bytes, word_falls, block_depths, lows }
}

// Returns the point just after a closing parenthesis, counting those from 0.
pub fn Parens.after_close(self, number: Size) -> Point {
  // It has at least as many opening ones before it, and seldom many more, so gallop from there.
  var block = 2 * number / block_bits, span = 1
  while block + span < @block_depths.size and @closes_before(block + span) <= number { span *= 2 }
  span = min(span, @block_depths.size - block)
  while span > 1 {
    block += if @closes_before(block + span / 2) <= number { span / 2 } else { 0 }
    span -= span / 2
  }

  var index = block * block_words, left = number - @closes_before(block)
  while @word(index).count_ones() <= left {
    left -= @word(index).count_ones()
    index += 1
  }

  position = 64 * index + select_one(@word(index), left) + 1
  Point { position, depth: position - 2 * (number + 1) }
}

// Returns the first position after a point at which the depth is down to the target.
pub fn Parens.next_at_depth(self, from: Point, target: Int) -> Int {
  require 0 <= target < from.depth

  if @find_in_block(from, target) is some(position) { return position }
  block = @next_block_reaching(from.position / block_bits, target)
  start = Point { position: block * block_bits, depth: @block_depths[block] }
  @find_in_block(start, target) else panic("the block reaches that depth")
}

// Returns the lowest depth from a point to a later position, including both.
pub fn Parens.lowest_depth(self, from: Point, to: Int) -> Int {
  require from.position <= to

  first = from.position / block_bits
  last = (to - 1) / block_bits
  if last <= first { return @scan_lowest(from, to) }

  head = @scan_lowest(from, (first + 1) * block_bits)
  tail = @scan_lowest(Point { position: last * block_bits, depth: @block_depths[last] }, to)
  min(min(head, tail), @lowest_of_blocks(first + 1, last))
}

fn Parens.word(self, index: Int) -> u64 { @bytes.load_le64(8 * index) }

fn Parens.closes_before(self, block: Int) -> Int {
  (block * block_bits - @block_depths[block]) >> 1
}

fn Parens.find_in_block(self, from: Point, target: Int) -> Int? {
  first = from.position / 64
  skipped = from.position % 64
  head = @word(first) >> skipped
  if find_fall(head, from.depth - target) is some(offset) { return from.position + offset }

  var height = from.depth - target + rise(head, 64 - skipped)
  for index in first + 1..min((first + 1).round_up(block_words), @word_falls.size) {
    if @word_falls[index] >= height { return 64 * index + (try find_fall(@word(index), height)) }
    height += rise(@word(index), 64)
  }

  none
}

// Climbs until there's a subtree on the right that goes low enough, and then descends into that.
// There always is one, since the string ends at depth 0.
fn Parens.next_block_reaching(self, block: Int, target: Int) -> Int {
  leaf_count = @lows.size / 2
  var node = leaf_count + block
  while node % 2 == 1 or @lows[node + 1] > target { node /= 2 }
  node += 1
  while node < leaf_count { node = 2 * node + Int(@lows[2 * node] > target) }
  node - leaf_count
}

fn Parens.scan_lowest(self, from: Point, to: Int) -> Int {
  var position = from.position, depth = from.depth, low = from.depth
  while position < to {
    count = min(64 - position % 64, to - position)
    bits = (@word(position / 64) >> (position % 64)) & (u64.max_value() >> (64 - count))
    low = min(low, depth - if count == 64 { Int(@word_falls[position / 64]) } else { fall(bits) })
    depth += rise(bits, count)
    position += count
  }

  low
}

fn Parens.lowest_of_blocks(self, start: Int, end: Int) -> Int {
  var left = @lows.size / 2 + start, right = @lows.size / 2 + end, low = Int.max_value()
  while left < right {
    low = min(low, min(@lows[left], @lows[right - 1]))
    left = (left + 1) / 2
    right /= 2
  }

  low
}

// The change in depth across the lowest `count` bits of a word whose other bits are zero.
fn rise(bits: u64, count: Int) -> Int { count - 2 * bits.count_ones() }

// How far the depth falls below where it began, at the lowest point of a word.
fn fall(word: u64) -> Int {
  var depth = 0, low = 0
  for index in 0..8 {
    byte = (word >> (8 * index)) & 0xff
    low = min(low, depth - byte_falls[Int(byte)])
    depth += rise(byte, 8)
  }

  -low
}

// The position in a word at which the depth has first fallen by that much.
fn find_fall(word: u64, amount: Int) -> Int? {
  var height = amount
  for index in 0..8 {
    byte = (word >> (8 * index)) & 0xff
    if byte_falls[Int(byte)] >= height {
      return 8 * index + byte_fall_positions[8 * Int(byte) + height - 1]
    }

    height += rise(byte, 8)
  }

  none
}

// The index of the set bit that has `rank` others below it.
fn select_one(word: u64, rank: Int) -> Int {
  var index = 0
  for half in [32, 16, 8, 4, 2, 1] {
    below = (word & ((u64(1) << (index + half)) - 1)).count_ones()
    index += half * Int(below <= rank)
  }

  index
}

// The positions in a byte at which the depth reaches a new low.
fn fall_positions(byte: Int) -> List<u8> {
  var positions = List<u8>(), depth = 0
  for bit in 0..8 {
    depth += if (byte >> bit) & 1 == 1 { -1 } else { 1 }
    if -depth > positions.size { positions.push(u8(bit + 1)) }
  }

  positions
}
