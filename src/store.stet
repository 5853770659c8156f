// The file that holds a history:
//
//   7 bytes    "SPELLS", and then the format's version
//   varint     the interval in seconds
//   varint     the number of stretches
//   varints    for each stretch, twice its number of rows, plus 1 if they're blank
//   a column   each row's time, with the interval as its step (column.stet)
//   a column   each row's temperature in ten-thousandths. A blank row repeats the one before
//   a forest   the trees with the lowest temperature at the root (cartesian.stet)
//   a forest   the trees with the highest
//   4 bytes    the CRC-32 of all the above, lowest byte first

import crc
import cursor { Cursor }
import leb128
import ./cartesian { Extreme, Forest }
import ./column { Column, Value }
import ./page { Unreadable, read_stretches }
import ./parens
import ./planes
import ./record { Degrees, Interval, Row, Stretch, Temperature, Time }

const magic = "SPELLS"
const version = 1
const checksum_size = 4

// A view of the bytes that `encode` made. Rows stay packed until they're asked for.
pub type Store {
  pub readonly interval: Interval,
  pub readonly stretches: List<Stretch>,
  pub readonly times: Column,
  pub readonly temperatures: Column,
  lowest: Forest,
  highest: Forest,
} where times.size == temperatures.size

pub fn encode(rows: [Row], interval: Interval) -> List<u8> {
  require record.is_in_order(rows)

  stretches = record.stretches(rows, interval)
  var out = copy magic.bytes
  out.push(version)
  leb128.put(edit out, u64(interval))
  leb128.put(edit out, u64(stretches.size))
  for stretch in stretches {
    leb128.put(edit out, u64(2 * (stretch.end - stretch.start) + Int(stretch.is_blank)))
  }

  column.write(rows.map(row => Value(row.time)), interval, edit out)
  temperatures = filled_temperatures(rows)
  column.write(temperatures, 0, edit out)
  values = temperatures.map(units => planes.Value(units))
  cartesian.write(values, stretches, :lowest, edit out)
  cartesian.write(values, stretches, :highest, edit out)
  out.put_le32(crc.crc32(0, out))
  out
}

// A blank row repeats the temperature before it, so that it doesn't widen its block.
fn filled_temperatures(rows: [Row]) -> List<Value> {
  var latest: Value = 0
  rows.map(row => {
    if row.temperature is some(temperature) { latest = temperature.units }
    latest
  })
}

pub fn Store.open(file: [u8]) -> Store fails Unreadable {
  claim if succeeds { has_right_checksum(file) }

  if not file.starts_with(magic) { fail :not_a_store }
  if not has_right_checksum(file) { fail :damaged }
  read_body(file[..file.size - checksum_size]) catch cursor.Error(_) { fail Unreadable.damaged }
}

fn has_right_checksum(file: [u8]) -> Bool {
  end = file.size - checksum_size
  end >= 0 and file.load_le32(end) == crc.crc32(0, file[..end])
}

fn read_body(body: [u8]) -> Store {
  var input = cursor.new(body)
  _ = input.bytes(magic.size)
  if input.u8() != version { fail Unreadable.unknown_version }
  interval = Interval.of(input.varint_size()) else fail Unreadable.damaged
  stretches = read_stretches(edit input)
  size = stretches.last()?.end else 0
  times = Column.read(edit input, size, interval) else fail Unreadable.damaged
  temperatures = Column.read(edit input, size, 0) else fail Unreadable.damaged
  lowest = Forest.read(input.bytes(parens.byte_size(size)), stretches) else fail Unreadable.damaged
  highest = Forest.read(input.bytes(parens.byte_size(size)), stretches) else fail Unreadable.damaged
  if not input.is_at_end() { fail Unreadable.damaged }
  Store { interval, stretches, times, temperatures, lowest, highest }
}

pub fn Store.forest(self, root: Extreme) -> read Forest {
  match root {
    :lowest => @lowest
    :highest => @highest
  }
}

pub fn Store.time(self, index: Size) -> Time {
  Time.of(@times.get(index)) else fail Unreadable.damaged
}

pub fn Store.temperature(self, index: Size) -> Temperature {
  Temperature.of(Degrees.units(@temperatures.get(index))) else fail Unreadable.damaged
}

pub fn Store.rows(self) -> List<Row> {
  var rows = List<Row>()
  for stretch in @stretches {
    for index in stretch.start..stretch.end {
      temperature = if stretch.is_blank { none } else { some(@temperature(index)) }
      rows.push(Row { time: @time(index), temperature })
    }
  }

  if not record.is_in_order(rows) { fail Unreadable.damaged }
  rows
}
