// Packs temperatures so that 64 of them are compared with a threshold at once.
//
// They go in blocks of 64, and each is base + unit * (its block's floor + its code). The unit is
// the largest that fits, so a sensor pays only for the resolution that it has. A block's codes are
// cut into planes: 64-bit words that each hold the same bit of every code.
//
//   zigzag varint  base
//   varint         unit
//   4 bytes each   for each block, 256 * its floor + its number of planes
//   8 bytes each   the planes of each block, lowest bit first

import cursor { Cursor }
import leb128
import masks

pub const block_size = 64
const max_width = 24

pub type Value = i32 where -(1 << 23) <= it < 1 << 23
type Unit = Int where 1 <= it < 1 << max_width

// A view of the bytes that `write` made. No value is below `base` or above `ceiling`.
pub type Planes {
  pub readonly size: Size,
  pub readonly base: Value,
  pub readonly ceiling: Int,
  unit: Unit,
  headers: [u8],
  first_planes: List<u32>,
  words: [u8],
}
  claim @size < 1 << 16
  claim @first_planes.size == @size.ceil_div(block_size), @headers.size == 4 * @first_planes.size
  claim every block in 0..@first_planes.size {
    width_in(@headers, block) <= max_width
      and 8 * (@first_planes[block] + width_in(@headers, block)) <= @words.size
      and @base + @unit * (reach_in(@headers, block) - 1) <= @ceiling
  }

// What the format above means. Every way of reading a value is proved to agree with this.
pub spec fn Planes.value(self, index: Int) -> Int {
  require 0 <= index < @size
  claim @base <= result <= @ceiling

  @base + @unit * @steps(index / block_size, index % block_size)
}

spec fn Planes.steps(self, block: Int, lane: Int) -> Int {
  require 0 <= block < @first_planes.size

  first = @first_planes[block]
  words = @words[8 * first..8 * (first + width_in(@headers, block))]
  floor_in(@headers, block) + code_from(words, 0, lane)
}

// The number whose bits are in one lane of the planes, from this one up.
spec fn code_from(words: [u8], plane: Int, lane: Int) -> Int {
  require 0 <= plane <= words.size / 8
  decreases words.size / 8 - plane
  claim 0 <= result < 1 << (words.size / 8 - plane)

  if plane == words.size / 8 { return 0 }
  Int(has_bit(words.load_le64(8 * plane), lane)) + 2 * code_from(words, plane + 1, lane)
}

spec fn floor_in(headers: [u8], block: Int) -> Int {
  require 0 <= block, 4 * block + 4 <= headers.size

  headers.load_le32(4 * block) >> 8
}

spec fn width_in(headers: [u8], block: Int) -> Int {
  require 0 <= block, 4 * block + 4 <= headers.size

  headers.load_le32(4 * block) & 0xff
}

// A block's steps are all below this.
spec fn reach_in(headers: [u8], block: Int) -> Int {
  require 0 <= block, 4 * block + 4 <= headers.size

  floor_in(headers, block) + (1 << width_in(headers, block))
}

pub simd fn write(values: [Value], edit out: List<u8>) {
  require values.size > 0

  var base = values[0]
  for value in values { base = min(base, value) }
  unit = common_unit(values, base)
  leb128.put_zigzag(edit out, base)
  leb128.put(edit out, u64(unit))

  divisor = Divisor.new(unit)
  headers_at = out.size
  block_count = values.size.ceil_div(block_size)
  out.grow_by(4 * block_count, 0)
  for block in 0..block_count {
    given = values.chunk_up_to(block, block_size)
    var steps = [divisor.divide(u32.wrap(given[0] - base)); block_size]
    for i, value in given { steps[i] = divisor.divide(u32.wrap(value - base)) }
    header = write_block(steps, edit out)
    out.store_le32(headers_at + 4 * block, header)
  }
}

// Returns the block's header.
inline fn write_block(steps: [u32; block_size], edit out: List<u8>) -> u32 {
  var floor = u32.max_value(), top = u32(0)
  for k in 0..block_size { floor = min(floor, steps[k]) }
  for k in 0..block_size { top = max(top, steps[k]) }

  width = (top - floor).bit_width()
  for plane in 0..width {
    bit = u32(1) << plane
    out.put_le64(masks.bitmask_x64(k => (steps[k] -% floor) & bit != 0))
  }

  (floor << 8) | u32(width)
}

inline fn common_unit(values: [Value], base: Value) -> Unit {
  var at = values.find_where(value => value != base) else return 1
  var unit = Unit(values[at] - base)
  loop {
    divisor = Divisor.new(unit)
    at += values[at..].find_where(value => not divisor.divides(u32.wrap(value - base)))
      else return unit
    unit = unit.gcd(values[at] - base)
  }
}

// Divides a unit's multiples by multiplying, as in section 10-17 of Hacker's Delight.
type Divisor { inverse: u32, twos: Int where 0 <= it < 32, max_quotient: u32 }

fn Divisor.new(unit: Unit) -> Divisor {
  twos = unit.trailing_zeros()
  odd = u32(unit >> twos)

  // Each of Newton's steps doubles the number of bits that are right.
  var inverse = odd
  for _ in 0..4 { inverse = inverse *% (2 -% odd *% inverse) }
  Divisor { inverse, twos, max_quotient: u32.max_value() / u32(unit) }
}

inline fn Divisor.divide(self, multiple: u32) -> u32 { (multiple *% @inverse).rotate_right(@twos) }

inline fn Divisor.divides(self, number: u32) -> Bool { @divide(number) <= @max_quotient }

// Returns none if the input is cut short, or has a header that `write` couldn't have made.
pub simd fn Planes.read(edit input: Cursor, size: u16) -> Planes? {
  claim never panics
  claim if result is some(planes) { planes.size == size }

  base = try Value.of(input.zigzag_varint() catch _ { return none })
  unit = try Unit.of(input.varint_size() catch _ { return none })
  block_count = Int(size).ceil_div(block_size)
  headers = input.bytes(4 * block_count) catch _ { return none }

  var widest = u32(0), top = u32(0)
  for block in 0..block_count {
    invariant every done in 0..block {
      width_in(headers, done) <= widest and (widest > max_width or reach_in(headers, done) <= top)
    }

    header = headers.load_le32(4 * block)
    widest = max(widest, header & 0xff)
    top = max(top, (header >> 8) + (u32(1) << Int(min(header & 0xff, max_width))))
  }

  if widest > max_width { return none }

  var first_planes = List.filled(block_count, u32(0)), plane_count = 0
  for block in 0..block_count {
    first_planes[block] = u32(plane_count)
    plane_count += headers.load_le32(4 * block) & 0xff
  }

  words = input.bytes(8 * plane_count) catch _ { return none }
  ceiling = base + unit * (Int(top) - 1)
  Planes { size, base, ceiling, unit, headers, first_planes, words }
}

inline fn Planes.steps_at(self, index: Size) -> Int {
  require index < @size

  claim result == @steps(index / block_size, index % block_size)

  block = index / block_size
  words = @block_words(block)
  var code = u32(0)
  for plane in reverse 0..words.size / 8 {
    invariant code == code_from(words, plane, index % block_size)

    code = (code <<% 1) | u32((words.load_le64(8 * plane) >> (index % block_size)) & 1)
  }

  @floor(block) + code
}

// Returns the lowest and highest values from start up to end, if they're at the two indexes.
pub inline fn Planes.bounds(self, start: Size, end: Size, one: Size, other: Size) -> (Int, Int)? {
  require end <= @size, start <= one < end, start <= other < end

  spec lowest = min(@value(one), @value(other))
  spec highest = max(@value(one), @value(other))
  claim result is none or result == (lowest, highest)
  claim (result is not none) == every index in start..end { lowest <= @value(index) <= highest }

  (a, b) = (@steps_at(one), @steps_at(other))
  (low, high) = (min(a, b), max(a, b))
  prove every index in start..end {
    (lowest <= @value(index) <= highest)
      == (low <= @steps(index / block_size, index % block_size) <= high)
  }

  if end - start > 1 and @first_outside(start, end, low, high) < end { return none }
  (@base + @unit * low, @base + @unit * high)
}

// Returns the first index whose steps aren't from low to high, or one that's at least `end`.
inline fn Planes.first_outside(self, start: Size, end: Size, low: Int, high: Int) -> Size {
  proved require start < end <= @size
  claim start <= result
  claim result >= end or not (low <= @steps(result / block_size, result % block_size) <= high)
  claim every index in start..min(result, end) {
    low <= @steps(index / block_size, index % block_size) <= high
  }

  var wanted = lanes_from(start % block_size)
  for block in start / block_size..end.ceil_div(block_size) {
    invariant every lane in 0..block_size {
      has_bit(wanted, lane) == (block_size * block + lane >= start)
    }

    invariant every index in start..min(block_size * block, end) {
      low <= @steps(index / block_size, index % block_size) <= high
    }

    if not (low <= @floor(block) and @reach(block) <= high + 1) {
      outside = wanted & (~@at_least(block, low) | @at_least(block, high + 1))
      prove every lane in 0..block_size {
        has_bit(outside, lane)
          == (has_bit(wanted, lane) and not (low <= @steps(block, lane) <= high))
      }

      if outside != 0 { return block_size * block + masks.first_set_bit(outside) }
    }

    wanted = u64.max_value()
  }

  end
}

inline fn lanes_from(first: masks.Lane64) -> u64 {
  claim every lane in 0..block_size { has_bit(result, lane) == (lane >= first) }

  u64.max_value() <<% first
}

inline fn Planes.at_least(self, block: Size, needed: Int) -> u64 {
  proved require block < @first_planes.size
  claim @marks_at_least(result, block, needed)

  if needed <= @floor(block) { return u64.max_value() }
  if needed >= @reach(block) { 0 } else { @compare_block(block, needed) }
}

pub simd fn Planes.unpack(self) -> List<Int> {
  claim result.size == @size
  claim every index in 0..@size { result[index] == @value(index) }

  var values = List.filled(@first_planes.size * block_size, 0)
  for block in 0..@first_planes.size {
    for half in 0..2 {
      @unpack_half(block, half, edit values.chunk(2 * block + half, 32))
    }
  }

  values.truncate(@size)
  values
}

inline fn Planes.unpack_half(self, block: Size, half: Size, edit part: [Int]) {
  proved require block < @first_planes.size, half < 2, part.size == 32
  claim every k in 0..32 { part[k] == @base + @unit * @steps(block, 32 * half + k) }

  words = @block_words(block)
  var codes = [u32(0); 32]
  for plane in reverse 0..words.size / 8 {
    invariant every k in 0..32 { codes[k] == code_from(words, plane, 32 * half + k) }

    proof half_of_word(words, 8 * plane, half)
    shift_in(words.load_le32(8 * plane + 4 * half), edit codes)
  }

  lowest = @base + @unit * @floor(block)
  for k in 0..32 { part[k] = lowest + @unit * Int(codes[k]) }
}

inline fn shift_in(bits: u32, edit codes: [u32; 32]) {
  proved require every k in 0..32 { codes[k] < 1 << 31 }
  claim every k in 0..32 { codes[k] == 2 * (old codes)[k] + Int(has_bit(bits, k)) }

  for k in 0..32 { codes[k] = (codes[k] <<% 1) | ((bits >> k) & 1) }
}

proof fn half_of_word(words: [u8], at: Int, half: Int) {
  require 0 <= at, at + 8 <= words.size, 0 <= half < 2
  claim every k in 0..32 {
    has_bit(words.load_le32(at + 4 * half), k) == has_bit(words.load_le64(at), 32 * half + k)
  }

  word = words.load_le64(at)
  prove words.load_le32(at + 4 * half) == u32.wrap(word >> (32 * half))
}

// Returns a word for each block, with a bit set for each value that's above the limit.
pub simd fn Planes.above(self, limit: Value) -> List<u64> {
  claim result.size == @size.ceil_div(block_size)
  claim every index in 0..@size {
    has_bit(result[index / block_size], index % block_size) == (@value(index) > limit)
  }

  needed = i32((Int(limit) - @base).floor_div(@unit) + 1)
  block_count = @first_planes.size

  var found = List.filled(block_count, u64(0)), first: Size = 0
  while first < block_count {
    invariant every block in 0..first { @marks_at_least(found[block], block, needed) }

    end = min(first + 64, block_count)
    @mark_blocks(first, needed, edit found[first..end])
    first = end
  }

  found
}

spec fn Planes.marks_at_least(self, word: u64, block: Int, needed: Int) -> Bool {
  require 0 <= block < @first_planes.size

  every lane in 0..block_size { has_bit(word, lane) == (@steps(block, lane) >= needed) }
}

// Fills in the words of up to 64 blocks. Most are settled by their headers.
inline fn Planes.mark_blocks(self, first: Size, needed: i32, edit words: [u64]) {
  proved require 1 <= words.size <= 64, first + words.size <= @first_planes.size
  proved require -(1 << 24) <= needed <= 1 << 24
  claim every k in 0..words.size { @marks_at_least(words[k], first + k, needed) }

  var is_unsettled = [false; 64]
  headers = @headers[4 * first..4 * (first + words.size)]
  for k in 0..words.size {
    invariant every j in 0..k {
      if is_unsettled[j] {
        floor_in(@headers, first + j) < needed < reach_in(@headers, first + j)
      } else {
        @marks_at_least(words[j], first + j, needed)
      }
    }

    header = headers.load_le32(4 * k)
    code = needed -% i32(header >> 8)
    words[k] = if code <= 0 { u64.max_value() } else { 0 }
    is_unsettled[k] = (code > 0) & (code >> Int(header & 31) == 0)
  }

  var unsettled = masks.bitmask_x64(k => is_unsettled[k])
  while unsettled != 0 {
    invariant every j in 0..64 { not has_bit(unsettled, j) or is_unsettled[j] }
    invariant every j in 0..words.size {
      has_bit(unsettled, j) or @marks_at_least(words[j], first + j, needed)
    }

    k = masks.first_set_bit(unsettled)
    words[k] = @compare_block(first + k, needed)
    unsettled = masks.clear_first_set_bit(unsettled)
  }
}

// The carries out of adding each code to the negative of the least that's needed.
inline fn Planes.compare_block(self, block: Size, needed: Int) -> u64 {
  proved require block < @first_planes.size
  proved require floor_in(@headers, block) < needed < reach_in(@headers, block)
  claim @marks_at_least(result, block, needed)

  words = @block_words(block)
  least = needed - @floor(block)
  var carries = u64(0), addend = -least
  for plane in 0..words.size / 8 {
    invariant -(1 << (words.size / 8 - plane)) <= addend < 0
    invariant every lane in 0..block_size {
      (code_from(words, 0, lane) >= least)
        == (code_from(words, plane, lane) + addend + Int(has_bit(carries, lane)) >= 0)
    }

    carries = carry(carries, words.load_le64(8 * plane), addend)
    addend >>= 1
  }

  carries
}

inline fn carry(carries: u64, word: u64, addend: Int) -> u64 {
  claim every lane in 0..block_size {
    has_bit(result, lane)
      == (Int(has_bit(carries, lane)) + Int(has_bit(word, lane)) + (addend & 1) >= 2)
  }

  (carries & word) | ((carries | word) & u64.wrap(-(addend & 1)))
}

inline fn Planes.floor(self, block: Size) -> Int { @headers.load_le32(4 * block) >> 8 }

inline fn Planes.width(self, block: Size) -> Int { @headers.load_le32(4 * block) & 0xff }

inline fn Planes.reach(self, block: Size) -> Int { @floor(block) + (1 << @width(block)) }

inline fn Planes.block_words(self, block: Size) -> [u8] {
  first = Int(@first_planes[block])
  @words[8 * first..8 * (first + @width(block))]
}
