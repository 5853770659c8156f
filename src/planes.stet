// Packs temperatures so that 64 of them are compared with a threshold at once.
//
// They go in blocks of 64, and each is base + unit * (its block's floor + its code). The unit is
// the largest that fits, so a sensor pays only for the resolution that it has. A block's codes are
// cut into planes: 64-bit words that each hold the same bit of every code.
//
//   zigzag varint  base
//   varint         unit
//   4 bytes each   for each block, 256 * its floor + its number of planes
//   8 bytes each   the planes of each block, lowest bit first

import cursor { Cursor }
import leb128
import masks

pub const block_size = 64
const max_width = 24

pub type Value = i32 where -(1 << 23) <= it < 1 << 23
type Unit = Int where 1 <= it < 1 << max_width

// A view of the bytes that `write` made. No value is below `base` or above `ceiling`.
pub type Planes {
  pub readonly size: Size,
  pub readonly base: Value,
  pub readonly ceiling: Int,
  unit: Unit,
  headers: [u8],
  first_planes: List<u32>,
  words: [u8],
}

pub simd fn write(values: [Value], edit out: List<u8>) {
  require values.size > 0

  var base = values[0]
  for value in values { base = min(base, value) }
  unit = common_unit(values, base)
  leb128.put_zigzag(edit out, base)
  leb128.put(edit out, u64(unit))

  divisor = Divisor.new(unit)
  headers_at = out.size
  block_count = values.size.ceil_div(block_size)
  out.grow_by(4 * block_count, 0)
  for block in 0..block_count {
    given = values.chunk_up_to(block, block_size)
    var steps = [divisor.divide(u32.wrap(given[0] - base)); block_size]
    for i, value in given { steps[i] = divisor.divide(u32.wrap(value - base)) }
    header = write_block(steps, edit out)
    out.store_le32(headers_at + 4 * block, header)
  }
}

// Returns the block's header.
inline fn write_block(steps: [u32; block_size], edit out: List<u8>) -> u32 {
  var floor = u32.max_value(), top = u32(0)
  for k in 0..block_size { floor = min(floor, steps[k]) }
  for k in 0..block_size { top = max(top, steps[k]) }

  width = (top - floor).bit_width()
  for plane in 0..width {
    bit = u32(1) << plane
    out.put_le64(masks.bitmask_x64(k => (steps[k] -% floor) & bit != 0))
  }

  (floor << 8) | u32(width)
}

inline fn common_unit(values: [Value], base: Value) -> Unit {
  var at = values.find_where(value => value != base) else return 1
  var unit = Unit(values[at] - base)
  loop {
    divisor = Divisor.new(unit)
    at += values[at..].find_where(value => not divisor.divides(u32.wrap(value - base)))
      else return unit
    unit = unit.gcd(values[at] - base)
  }
}

// Divides a unit's multiples by multiplying, as in section 10-17 of Hacker's Delight.
type Divisor { inverse: u32, twos: Int where 0 <= it < 32, max_quotient: u32 }

fn Divisor.new(unit: Unit) -> Divisor {
  twos = unit.trailing_zeros()
  odd = u32(unit >> twos)

  // Each of Newton's steps doubles the number of bits that are right.
  var inverse = odd
  for _ in 0..4 { inverse = inverse *% (2 -% odd *% inverse) }
  Divisor { inverse, twos, max_quotient: u32.max_value() / u32(unit) }
}

inline fn Divisor.divide(self, multiple: u32) -> u32 { (multiple *% @inverse).rotate_right(@twos) }

inline fn Divisor.divides(self, number: u32) -> Bool { @divide(number) <= @max_quotient }

// Returns none if the input is cut short, or has a header that `write` couldn't have made.
pub simd fn Planes.read(edit input: Cursor, size: u16) -> Planes? {
  claim never panics
  claim if result is some(planes) { planes.size == size }

  base = try Value.of(input.zigzag_varint() catch _ { return none })
  unit = try Unit.of(input.varint_size() catch _ { return none })
  block_count = Int(size).ceil_div(block_size)
  headers = input.bytes(4 * block_count) catch _ { return none }

  var widest = u32(0), top = u32(0)
  for block in 0..block_count {
    header = headers.load_le32(4 * block)
    widest = max(widest, header & 0xff)
    top = max(top, (header >> 8) + (u32(1) << Int(min(header & 0xff, max_width))))
  }

  if widest > max_width { return none }

  var first_planes = List.filled(block_count, u32(0)), plane_count = 0
  for block in 0..block_count {
    first_planes[block] = u32(plane_count)
    plane_count += headers[4 * block]
  }

  words = input.bytes(8 * plane_count) catch _ { return none }
  ceiling = base + unit * (Int(top) - 1)
  Planes { size, base, ceiling, unit, headers, first_planes, words }
}

pub inline fn Planes.get(self, index: Size) -> Int {
  require index < @size

  block = index / block_size
  words = @block_words(block)
  var code = u32(0)
  for plane in reverse 0..words.size / 8 {
    code = (code <<% 1) | u32((words.load_le64(8 * plane) >> (index % block_size)) & 1)
  }

  @base + @unit * (@floor(block) + code)
}

pub simd fn Planes.unpack(self) -> List<Int> {
  var values = List.filled(@first_planes.size * block_size, 0)
  for block in 0..@first_planes.size {
    words = @block_words(block)
    for half in 0..2 {
      var codes = [u32(0); 32]
      for plane in reverse 0..words.size / 8 {
        bits = words.load_le32(8 * plane + 4 * half)
        for k in 0..32 { codes[k] = (codes[k] <<% 1) | ((bits >> k) & 1) }
      }

      lowest = @base + @unit * @floor(block)
      edit part = values.chunk(2 * block + half, 32)
      for k in 0..32 { part[k] = lowest + @unit * Int(codes[k]) }
    }
  }

  values.truncate(@size)
  values
}

// Returns a word for each block, with a bit set for each value that's above the limit.
pub simd fn Planes.above(self, limit: Value) -> List<u64> {
  needed = i32((Int(limit) - @base).floor_div(@unit) + 1)
  block_count = @first_planes.size

  // Most blocks are settled by their headers.
  var found = List.filled(block_count, u64(0)), is_unsettled = [false; 64]
  for first in 0..block_count by 64 {
    edit words = found[first..].first_items(64)
    headers = @headers[4 * first..4 * (first + words.size)]
    for k in 0..words.size {
      header = headers.load_le32(4 * k)
      code = needed -% i32(header >> 8)
      words[k] = if code <= 0 { u64.max_value() } else { 0 }
      is_unsettled[k] = (code > 0) & (code >> Int(header & 31) == 0)
    }

    var unsettled = masks.bitmask_x64(k => is_unsettled[k]) & (u64.max_value() >> (64 - words.size))
    while unsettled != 0 {
      k = masks.first_set_bit(unsettled)
      words[k] = at_least(@block_words(first + k), needed - @floor(first + k))
      unsettled = masks.clear_first_set_bit(unsettled)
    }
  }

  found
}

// The carries out of adding each code to the negative of `least`.
inline fn at_least(words: [u8], least: Int) -> u64 {
  var carries = u64(0), addend = -least
  for plane in 0..words.size / 8 {
    word = words.load_le64(8 * plane)
    carries = (carries & word) | ((carries | word) & u64.wrap(-(addend & 1)))
    addend >>= 1
  }

  carries
}

inline fn Planes.floor(self, block: Size) -> Int { @headers.load_le32(4 * block) >> 8 }

inline fn Planes.block_words(self, block: Size) -> [u8] {
  first = Int(@first_planes[block])
  @words[8 * first..8 * (first + @headers[4 * block])]
}
