// A page is up to 16,384 rows with their trees, and can be read without the rest of the store:
//
//   varint     the number of stretches
//   varints    for each stretch, twice its number of rows, plus 1 if they're blank
//   1 byte     1 if the rows of each stretch are exactly an interval apart, and otherwise 0
//   the times  if so, a zigzag varint for each stretch, from the start of the one before to its
//              own. If not, a column of times, with the interval as its step (column.stet)
//   planes     each row's temperature in ten-thousandths (planes.stet)
//   a forest   the trees with the lowest temperature at the root (cartesian.stet)
//   varints    how far into each stretch that root is
//   the same   for the highest temperature

import crc
import cursor { Cursor }
import leb128
import parallel
import ./cartesian { Extreme, Forest }
import ./column { Column }
import ./parens
import ./planes { Planes }
import ./record { Degrees, Interval, Row, Stretch, Temperature, Time }

pub const max_rows = 16_384

pub type RowCount = Int where 1 <= it <= max_rows

pub table Unreadable | message: Str {
  not_a_store        | "it isn't a store of temperatures"
  unknown_version    | "it's from another version of this program"
  damaged            | "it's damaged"
}

// What a store's directory says about a page.
pub data Label { first: Time, last: Time, rows: RowCount, readings: u16, size: u32, checksum: u32 }

pub data Packed { label: Label, bytes: List<u8> }

// Steady times are kept as the time that row 0 would have in each stretch.
type Times = steady(origins: List<Int>) | uneven(Column)

type Trees { parens: [u8], roots: List<Size> }

// A view of the bytes that `pack` made. Rows stay packed until they're asked for.
pub type Page {
  pub readonly label: Label,
  pub readonly stretches: List<Stretch>,
  pub readonly temperatures: Planes,
  interval: Interval,
  times: Times,
  lowest: Trees,
  highest: Trees,
} where every stretch in stretches { stretch.end <= temperatures.size }

pub fn pack_all(rows: [Row], interval: Interval, page_rows: RowCount = max_rows) -> List<Packed> {
  parallel.map(rows.chunks(page_rows).list(), chunk => pack(chunk, interval))
}

pub simd fn pack(rows: [Row], interval: Interval) -> Packed {
  require 1 <= rows.size <= max_rows, record.is_in_order(rows)

  stretches = record.stretches(rows, interval)
  var bytes = List<u8>()
  bytes.reserve(2 * rows.size)
  leb128.put(edit bytes, u64(stretches.size))
  for stretch in stretches {
    leb128.put(edit bytes, u64(2 * (stretch.end - stretch.start) + Int(stretch.is_blank)))
  }

  write_times(rows, stretches, interval, edit bytes)
  temperatures = filled_temperatures(rows)
  planes.write(temperatures, edit bytes)
  for root in Extreme.all {
    for number, index in cartesian.write(temperatures, stretches, root, edit bytes) {
      leb128.put(edit bytes, u64(index - stretches[number].start))
    }
  }

  label = Label {
    first: rows[0].time,
    last: rows[rows.size - 1].time,
    rows: rows.size,
    readings: u16(reading_count(stretches)),
    size: u32(bytes.size),
    checksum: crc.crc32(0, bytes),
  }

  Packed { label, bytes }
}

fn write_times(rows: [Row], stretches: [Stretch], interval: Interval, edit out: List<u8>) {
  is_steady = stretches.all(stretch => record.is_steady(rows[stretch.start..stretch.end], interval))
  out.push(u8(Int(is_steady)))
  if not is_steady {
    return column.write(rows.map(row => column.Value(row.time)), interval, edit out)
  }

  var previous = 0
  for stretch in stretches {
    leb128.put_zigzag(edit out, rows[stretch.start].time - previous)
    previous = rows[stretch.start].time
  }
}

// A blank row repeats a temperature beside it, so that it doesn't widen its block.
fn filled_temperatures(rows: [Row]) -> List<planes.Value> {
  var latest = rows.first_where(row => row.temperature is not none)?.temperature else 0
  rows.map(row => {
    if row.temperature is some(temperature) { latest = temperature }
    planes.Value(latest.units)
  })
}

fn reading_count(stretches: [Stretch]) -> Int {
  stretches.sum(stretch => if stretch.is_blank { 0 } else { stretch.end - stretch.start })
}

pub fn Page.open(bytes: [u8], label: Label, interval: Interval) -> Page fails Unreadable {
  claim if succeeds { crc.crc32(0, bytes) == label.checksum }

  if crc.crc32(0, bytes) != label.checksum { fail :damaged }
  page = read_page(bytes, label, interval) catch cursor.Error(_) { fail Unreadable.damaged }
  last = page.time(page.stretches.size - 1, label.rows - 1)
  if page.time(0, 0) != label.first or last != label.last { fail :damaged }
  page
}

fn read_page(bytes: [u8], label: Label, interval: Interval) -> Page {
  var input = cursor.new(bytes)
  stretches = read_stretches(edit input)
  if stretches.last()?.end != label.rows or reading_count(stretches) != label.readings {
    fail Unreadable.damaged
  }

  times: Times = match input.u8() {
    0 => :uneven(Column.read(edit input, label.rows, interval) else fail Unreadable.damaged)
    1 => :steady(read_origins(edit input, stretches, interval))
    else => fail Unreadable.damaged
  }

  temperatures = Planes.read(edit input, u16(label.rows)) else fail Unreadable.damaged
  lowest = read_trees(edit input, stretches, label.rows)
  highest = read_trees(edit input, stretches, label.rows)
  if not input.is_at_end() { fail Unreadable.damaged }
  Page { label, stretches, temperatures, interval, times, lowest, highest }
}

pub fn read_stretches(edit input: Cursor) -> List<Stretch> {
  var stretches = List<Stretch>(), start: Size = 0
  for _ in 0..input.varint_size() {
    code = input.varint_size()
    end = Size.of(start + code / 2) else fail Unreadable.damaged
    if end == start { fail Unreadable.damaged }
    stretches.push(Stretch { start, end, is_blank: code % 2 == 1 })
    start = end
  }

  stretches
}

fn read_origins(edit input: Cursor, stretches: [Stretch], interval: Interval) -> List<Int> {
  var first: Time = 0, latest = Int.min_value()
  stretches.map(stretch => {
    sum = first.checked_add(input.zigzag_varint()) else fail Unreadable.damaged
    first = Time.of(sum) else fail Unreadable.damaged
    if first <= latest { fail Unreadable.damaged }
    latest = first + interval * (stretch.end - stretch.start - 1)
    first - interval * stretch.start
  })
}

fn read_trees(edit input: Cursor, stretches: [Stretch], rows: RowCount) -> Trees {
  Trees {
    parens: input.bytes(parens.byte_size(rows)),
    roots: stretches.map(stretch => {
      index = stretch.start + input.varint_size()
      if index < stretch.end { Size(index) } else { fail Unreadable.damaged }
    }),
  }
}

fn Page.trees(self, root: Extreme) -> read Trees {
  if root is :lowest { @lowest } else { @highest }
}

pub fn Page.root(self, root: Extreme, stretch: Size) -> Size { @trees(root).roots[stretch] }

pub fn Page.forest(self, root: Extreme) -> Forest fails Unreadable {
  Forest.read(@trees(root).parens, @stretches) else fail :damaged
}

// It takes at least this many readings of one stretch to last that long.
pub fn Page.fewest_rows_for(self, seconds: Size) -> Size {
  longest_step = if @times is :steady(_) { @interval } else { @interval + @interval / 2 }
  min(seconds.ceil_div(longest_step), max_rows) + 1
}

// The time of a row that's in the stretch with this number.
pub inline fn Page.time(self, stretch: Size, index: Size) -> Int {
  match @times {
    :steady(origins) => origins[stretch] + @interval * index
    :uneven(times) => times.get(index)
  }
}

pub inline fn checked_time(seconds: Int) -> Time fails Unreadable {
  Time.of(seconds) else fail :damaged
}

pub inline fn checked_temperature(units: Int) -> Temperature fails Unreadable {
  Temperature.of(Degrees.units(units)) else fail :damaged
}

pub inline fn Page.each_row(self, visit: fn(Row)) fails Unreadable {
  units = @temperatures.unpack()
  var latest = Int.min_value()
  for number, stretch in @stretches {
    for index in stretch.start..stretch.end {
      time = checked_time(@time(number, index))
      if time <= latest { fail :damaged }
      latest = time
      temperature = if stretch.is_blank { none } else { some(checked_temperature(units[index])) }
      visit(Row { time, temperature })
    }
  }
}

pub fn Page.add_rows_to(self, edit rows: List<Row>) fails Unreadable {
  rows.reserve(@label.rows)
  @each_row(row => rows.push(row))
}

pub fn Packed.add_rows_to(self, edit rows: List<Row>, interval: Interval) fails Unreadable {
  Page.open(@bytes, @label, interval).add_rows_to(edit rows)
}

// Fails if `each_row` would. The headers are usually enough to show that it wouldn't.
pub fn Page.check_rows(self) fails Unreadable {
  bounds = [Int(@temperatures.base), @temperatures.ceiling]
  is_in_range = bounds.all(units => Temperature.of(Degrees.units(units)) is not none)
  if not is_in_range or @times is :uneven(_) {
    @each_row(_ => {})
  }
}
