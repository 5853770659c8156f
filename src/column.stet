// A packed column of numbers, any of which can be read without unpacking the others.
//
// The numbers go in blocks of 128, and number i of a block is base + step * i + unit * code[i].
// The caller gives the step, so a steady clock takes no bits. The unit is the largest that fits
// the block, so a sensor pays only for the resolution that it has. Each block is written as:
//
//   zigzag varint  base
//   varint         unit
//   1 byte         the width of a code in bits
//   the rest       the codes, lowest bit first, padded with zeros to a whole byte

part proofs/column

must only panic explicitly

import cursor { Cursor }
import leb128
import cursor/low_bits

const block_size = 128

// Taking up to 127 steps from a Value leaves less than 2^41 either side of zero.
const max_width = 42

// One load holds a code for each lane, and one more.
const lanes = 4
const max_lane_width = 11

pub type Value = Int where -(1 << 40) < it < 1 << 40
pub type Step = Int where 0 <= it < 1 << 32
type Base = Int where -(1 << 41) < it < 1 << 41
type Unit = Int where 1 <= it < 1 << max_width
type Width = Int where 0 <= it <= max_width
type Place = Int where 0 <= it < block_size

// `codes` runs on past the block, so that even its last code takes a single 64-bit load.
type Block { base: Base, unit: Unit, width: Width, codes: [u8] }

// A view of the bytes that `write` made.
pub type Column { pub readonly size: Size, step: Step, blocks: List<Block> }
  where size <= blocks.size * block_size

pub fn write(values: [Value], step: Step, edit out: List<u8>) {
  for start in 0..values.size by block_size {
    write_block(values[start..min(start + block_size, values.size)], step, edit out)
  }
}

fn write_block(values: [Value], step: Step, edit out: List<u8>) {
  require 1 <= values.size <= block_size

  var base: Base = values[0], top: Base = values[0]
  for i, value in values {
    base = min(base, value - step * i)
    top = max(top, value - step * i)
  }

  var unit: Unit = max(top - base, 1)
  for i, value in values {
    if unit == 1 { break }
    rest = (value - step * i - base) % unit
    if rest != 0 { unit = unit.gcd(rest) }
  }

  width = Width.of(((top - base) / unit).bit_width()) else panic("two bases differ by under 2^42")
  leb128.put_zigzag(edit out, base)
  leb128.put(edit out, u64(unit))
  out.push(u8(width))
  if width == 0 { return }

  var pending = u64(0), pending_bits = 0
  for i, value in values {
    code = u64.of((value - step * i - base) / unit) else panic("nothing is below the base")
    pending |= code <<% pending_bits
    pending_bits += width
    while pending_bits >= 8 {
      out.push(u8.wrap(pending))
      pending >>= 8
      pending_bits -= 8
    }
  }

  if pending_bits > 0 { out.push(u8.wrap(pending)) }
}

// Returns none if the input is cut short, or has a block that `write` couldn't have made.
pub fn Column.read(edit input: Cursor, size: Size, step: Step) -> Column? {
  claim never panics
  claim if result is some(column) { column.size == size }

  var blocks = List<Block>()
  while blocks.size * block_size < size {
    count = min(size - blocks.size * block_size, block_size)
    blocks.push(try (read_block(edit input, count) catch _ { none }))
  }

  Column { size, step, blocks }
}

fn read_block(edit input: Cursor, count: Int) -> Block? {
  require 0 <= count <= block_size

  base = try Base.of(input.zigzag_varint())
  unit = try Unit.of(input.varint_size())
  width = try Width.of(input.u8())
  if unit.bit_width() + width > max_width + 1 { return none }
  codes = input.rest
  _ = input.bytes((count * width).ceil_div(8))
  Block { base, unit, width, codes }
}

pub spec fn Column.value(self, index: Int) -> Int {
  require 0 <= index < @size

  block = @blocks[index / block_size]
  block.base + @step * (index % block_size) + block.unit * block.code(index % block_size)
}

pub inline fn Column.get(self, index: Size) -> Int {
  require index < @size

  claim result == @value(index)

  block = @blocks[index / block_size]
  i = index % block_size
  scaled =
    Size.of(i128(block.unit) * i128(block.code(i))) else panic("read_block limits the product")
  block.base + @step * i + scaled
}

inline fn Block.code(self, i: Place) -> Int {
  claim 0 <= result < 1 << @width

  Int(low_bits.peek_at(@codes, i * @width) & ((u64(1) << @width) - 1))
}

// Whether each number from start up to end is above the one before, by no more than the limit.
pub fn Column.rises(self, start: Size, end: Size, limit: Size) -> Bool {
  require end <= @size

  claim result == every i in start + 1..end { 1 <= @value(i) - @value(i - 1) <= limit }

  var at = start
  while at < end {
    if at > start and not (1 <= i128(@get(at)) - @get(at - 1) <= limit) { return false }
    number = at / block_size
    next = min(block_size * (number + 1), end)
    (from, to) = (at % block_size, next - block_size * number)
    prove every i in at + 1..next {
      @value(i) - @value(i - 1) == @blocks[number].rise(@step, i - block_size * number)
    }

    if not @blocks[number].rises(@step, from, to, limit) { return false }
    at = next
  }

  true
}

spec fn Block.rise(self, step: Int, i: Int) -> Int {
  require 1 <= i < block_size

  step + @unit * @change(i)
}

spec fn Block.change(self, i: Int) -> Int {
  require 1 <= i < block_size

  @code(i) - @code(i - 1)
}

simd fn Block.rises(self, step: Step, from: Place, to: Size, limit: Size) -> Bool {
  require from < to <= block_size

  claim result == every i in from + 1..to { 1 <= @rise(step, i) <= limit }

  // A clock that keeps close to its step has codes too small to matter.
  spread = i128(@unit) * ((1 << @width) - 1)
  if step - spread >= 1 and step + spread <= limit { return true }

  (least, most) = changes_allowed(@unit, step, limit)
  prove every i in from + 1..to {
    (1 <= @rise(step, i) <= limit) == (least <= @change(i) <= most)
  } by {
    same_limits(@change(i), @unit, step, limit)
  }

  if @width <= max_lane_width and to - from > lanes {
    return @changes_by_lanes(from, to, least, most)
  }

  for i in from + 1..to {
    if not (least <= @code(i) - @code(i - 1) <= most) { return false }
  }

  true
}

inline fn changes_allowed(unit: Unit, step: Step, limit: Size) -> (Int, Int) {
  claim result == (-(step - 1).floor_div(unit), (limit - step).floor_div(unit))

  if unit == 1 { return (1 - step, limit - step) }
  (-(step - 1).floor_div(unit), (limit - step).floor_div(unit))
}

// The last group overlaps the one before. A change that's out of range makes its lane negative.
inline fn Block.changes_by_lanes(self, from: Place, to: Size, least: Int, most: Int) -> Bool {
  require @width <= max_lane_width, from + lanes < to <= block_size

  claim result == every i in from + 1..to { least <= @change(i) <= most }

  mask = (u64(1) << @width) - 1
  var at = from, slips = [0; lanes]
  loop {
    invariant from <= at < to - lanes
    invariant if is_clear(slips) {
      every i in from + 1..at + 1 { least <= @change(i) <= most }
    }

    invariant if every i in from + 1..to { least <= @change(i) <= most } { is_clear(slips) }

    changes = @changes_after(at, mask)
    note_slips(changes, least, most, edit slips)
    if at + lanes + 1 == to { return (slips[0] | slips[1] | slips[2] | slips[3]) >= 0 }
    at = min(at + lanes, to - lanes - 1)
  }
}

spec fn is_clear(slips: [Int; lanes]) -> Bool {
  every k in 0..lanes { slips[k] >= 0 }
}

inline fn note_slips(changes: [Int; lanes], least: Int, most: Int, edit slips: [Int; lanes]) {
  claim every k in 0..lanes {
    (slips[k] >= 0) == ((old slips)[k] >= 0 and least <= changes[k] <= most)
  }

  for k in 0..lanes { slips[k] |= (changes[k] - least) | (most - changes[k]) }
}

inline fn Block.changes_after(self, at: Place, mask: u64) -> [Int; lanes] {
  proved require @width <= max_lane_width, at + lanes < block_size, mask == (1 << @width) - 1
  claim every k in 0..lanes { result[k] == @change(at + k + 1) }

  word = low_bits.peek_at(@codes, at * @width)
  prove every k in 0..lanes + 1 { (word >> (k * @width)) & mask == @code(at + k) } by {
    later_code(@codes, at * @width, k * @width, @width)
    later_code(@codes, (at + k) * @width, 0, @width)
  }

  var changes = [0; lanes]
  for k in 0..lanes {
    lane = word >> ((k * @width) & 63)
    changes[k] = Int((word >> (((k + 1) * @width) & 63)) & mask) - Int(lane & mask)
  }

  changes
}
