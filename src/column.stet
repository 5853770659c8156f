// A packed column of numbers, any of which can be read without unpacking the others.
//
// The numbers go in blocks of 128, and number i of a block is base + step * i + unit * code[i].
// The caller gives the step, so a steady clock takes no bits. The unit is the largest that fits
// the block, so a sensor pays only for the resolution that it has. Each block is written as:
//
//   zigzag varint  base
//   varint         unit
//   1 byte         the width of a code in bits
//   the rest       the codes, lowest bit first, padded with zeros to a whole byte

must only panic explicitly

import cursor { Cursor }
import leb128
import cursor/low_bits

const block_size = 128

// Taking up to 127 steps from a Value leaves less than 2^41 either side of zero.
const max_width = 42

pub type Value = Int where -(1 << 40) < it < 1 << 40
pub type Step = Int where 0 <= it < 1 << 32
type Base = Int where -(1 << 41) < it < 1 << 41
type Unit = Int where 1 <= it < 1 << max_width
type Width = Int where 0 <= it <= max_width

// `codes` runs on past the block, so that even its last code takes a single 64-bit load.
type Block { base: Base, unit: Unit, width: Width, codes: [u8] }

// A view of the bytes that `write` made.
pub type Column { pub readonly size: Size, step: Step, blocks: List<Block> }
  where size <= blocks.size * block_size

pub fn write(values: [Value], step: Step, edit out: List<u8>) {
  for start in 0..values.size by block_size {
    write_block(values[start..min(start + block_size, values.size)], step, edit out)
  }
}

fn write_block(values: [Value], step: Step, edit out: List<u8>) {
  require 1 <= values.size <= block_size

  var base: Base = values[0], top: Base = values[0]
  for i, value in values {
    base = min(base, value - step * i)
    top = max(top, value - step * i)
  }

  var unit: Unit = max(top - base, 1)
  for i, value in values {
    if unit == 1 { break }
    rest = (value - step * i - base) % unit
    if rest != 0 { unit = unit.gcd(rest) }
  }

  width = Width.of(((top - base) / unit).bit_width()) else panic("two bases differ by under 2^42")
  leb128.put_zigzag(edit out, base)
  leb128.put(edit out, u64(unit))
  out.push(u8(width))
  if width == 0 { return }

  var pending = u64(0), pending_bits = 0
  for i, value in values {
    code = u64.of((value - step * i - base) / unit) else panic("nothing is below the base")
    pending |= code <<% pending_bits
    pending_bits += width
    while pending_bits >= 8 {
      out.push(u8.wrap(pending))
      pending >>= 8
      pending_bits -= 8
    }
  }

  if pending_bits > 0 { out.push(u8.wrap(pending)) }
}

// Returns none if the input is cut short, or has a block that `write` couldn't have made.
pub fn Column.read(edit input: Cursor, size: Size, step: Step) -> Column? {
  claim never panics
  claim if result is some(column) { column.size == size }

  var blocks = List<Block>()
  while blocks.size * block_size < size {
    count = min(size - blocks.size * block_size, block_size)
    blocks.push(try (read_block(edit input, count) catch _ { none }))
  }

  Column { size, step, blocks }
}

fn read_block(edit input: Cursor, count: Int) -> Block? {
  require 0 <= count <= block_size

  base = try Base.of(input.zigzag_varint())
  unit = try Unit.of(input.varint_size())
  width = try Width.of(input.u8())
  if unit.bit_width() + width > max_width + 1 { return none }
  codes = input.rest
  _ = input.bytes((count * width).ceil_div(8))
  Block { base, unit, width, codes }
}

pub fn Column.get(self, index: Size) -> Int {
  require index < @size

  block = @blocks[index / block_size]
  i = index % block_size
  code = low_bits.peek_at(block.codes, i * block.width) & ((u64(1) << block.width) - 1)
  scaled = Size.of(i128(block.unit) * i128(code)) else panic("read_block limits the product")
  block.base + @step * i + scaled
}
