// A page is up to 16,384 rows with their trees, and can be read without the rest of the store:
//
//   varint     the number of stretches
//   varints    for each stretch, twice its number of rows, plus 1 if they're blank
//   1 byte     1 if the rows of each stretch are exactly an interval apart, and otherwise 0
//   the times  if so, a zigzag varint for each stretch, from the start of the one before to its
//              own. If not, a column of times, with the interval as its step (column.stet)
//   planes     each row's temperature in ten-thousandths (planes.stet)
//   a forest   the trees with the lowest temperature at the root (cartesian.stet)
//   varints    how far into each stretch that root is
//   the same   for the highest temperature

part proofs/page

import crc
import cursor { Cursor }
import leb128
import parallel
import ./cartesian { Extreme, Forest }
import ./marks { Marks }
import ./parens
import ./planes { Planes }
import ./ranges { Range }
import ./record { Degrees, Interval, Row, Stretch, Temperature, Time }
import ./timing { Times }

pub const max_rows = 16_384

// The highest Temperature, in ten-thousandths.
const max_units = 4_999_999

pub type RowCount = Int where 1 <= it <= max_rows

pub table Unreadable | message: Str {
  not_a_store        | "it isn't a store of temperatures"
  unknown_version    | "it's from another version of this program"
  damaged            | "it's damaged"
}

// What a store's directory says about a page.
pub data Label { first: Time, last: Time, rows: RowCount, readings: u16, size: u32, checksum: u32 }
  where first <= last

pub data Packed { label: Label, bytes: List<u8> }

type Trees { parens: [u8], roots: List<Size> }

// A view of the bytes that `pack` made. Rows stay packed until they're asked for.
pub type Page {
  pub readonly label: Label,
  pub readonly stretches: List<Stretch>,
  pub readonly temperatures: Planes,
  pub readonly times: Times,
  pub readonly rows: ProofOnly<List<Row>>,
  lowest: Trees,
  highest: Trees,
} where every stretch in stretches { stretch.end <= temperatures.size }
  // Whatever its bytes were, a page that opens has rows that are in order and agree with its label,
  claim @rows.size == @label.rows, @temperatures.size == @label.rows, record.is_rising(@rows)
  claim @rows[0].time == @label.first, @rows[@rows.size - 1].time == @label.last
  // and its stretches end at every break in those rows, and nowhere else.
  claim record.covers(@stretches, @rows.size)
  claim every stretch in @stretches { record.is_whole(stretch, @rows, @times.interval) }
  claim every number, stretch in @stretches {
    is_stretch_of(@rows, number, stretch, @times, @temperatures)
  }

  claim are_inside(@lowest.roots, @stretches), are_inside(@highest.roots, @stretches)

spec fn are_inside(roots: [Size], stretches: [Stretch]) -> Bool {
  roots.size == stretches.size
    and every number, stretch in stretches { stretch.start <= roots[number] < stretch.end }
}

// Whether the stretch's rows are what the packed times and temperatures say.
spec fn is_stretch_of(
  rows: [Row],
  number: Int,
  stretch: Stretch,
  times: Times,
  temperatures: Planes,
) -> Bool {
  stretch.end <= rows.size
    and stretch.end <= temperatures.size
    and (every index in stretch.start..stretch.end {
      rows[index].time == times.seconds(number, index)
        and (stretch.is_blank or rows[index].temperature?.units == temperatures.value(index))
    })
    and (stretch.is_blank or every index in stretch.start + 1..stretch.end {
      rows[index].time - rows[index - 1].time <= times.longest_step()
    })
}

pub fn pack_all(rows: [Row], interval: Interval, page_rows: RowCount = max_rows) -> List<Packed> {
  claim rows_of(result, interval) == rows

  chunks = rows.chunks(page_rows).list()
  pages = parallel.map(chunks, chunk => pack(chunk, interval))

  proof pages_have_chunks(pages, chunks, interval)
  pages
}

pub simd fn pack(rows: [Row], interval: Interval) -> Packed {
  require 1 <= rows.size <= max_rows, record.is_in_order(rows)

  // This holds because the page is read back. Nothing is proved about the code that writes it.
  claim result.is_intact() and rows_in(result.bytes, result.label, interval) == rows

  stretches = record.stretches(rows, interval)
  var bytes = List<u8>()
  bytes.reserve(2 * rows.size)
  write_parts(rows, stretches, interval, edit bytes)

  label = Label {
    first: rows[0].time,
    last: rows[rows.size - 1].time,
    rows: rows.size,
    readings: u16(reading_count(stretches)),
    size: u32(bytes.size),
    checksum: crc.crc32(0, bytes),
  }

  if not reads_back(bytes, label, interval, rows) { panic("a page has the rows that went into it") }
  Packed { label, bytes }
}

simd fn reads_back(bytes: [u8], label: Label, interval: Interval, rows: [Row]) -> Bool {
  claim if result { rows_in(bytes, label, interval) == rows }

  parse(bytes, label, interval) is some(page) and page.has_rows(rows)
}

inline fn Page.has_rows(self, rows: [Row]) -> Bool {
  claim if result { @rows == rows }

  if rows.size != @label.rows { return false }
  units = @temperatures.unpack()
  for number in 0..@stretches.size {
    invariant every index in 0..if number == 0 { 0 } else { @stretches[number - 1].end } {
      @rows[index] == rows[index]
    }

    if not @has_stretch(number, rows, units) { return false }
  }

  true
}

// This compares the numbers as they are, which is quicker than making rows of them.
inline fn Page.has_stretch(self, number: Size, rows: [Row], units: [Int]) -> Bool {
  proved require number < @stretches.size, rows.size == @rows.size, units.size == @rows.size
  proved require every index in 0..units.size { units[index] == @temperatures.value(index) }
  claim if result {
    every index in @stretches[number].start..@stretches[number].end { @rows[index] == rows[index] }
  }

  Stretch { start, end, is_blank } = @stretches[number]
  if not @times.are_of(rows, number, start, end) { return false }
  if is_blank { return rows[start..end].all(row => row.temperature is none) }
  every index in start..end { rows[index].temperature?.units == units[index] }
}

inline fn write_parts(rows: [Row], stretches: [Stretch], interval: Interval, edit out: List<u8>) {
  leb128.put(edit out, u64(stretches.size))
  for stretch in stretches {
    leb128.put(edit out, u64(2 * (stretch.end - stretch.start) + Int(stretch.is_blank)))
  }

  timing.write(rows, stretches, interval, edit out)
  temperatures = filled_temperatures(rows)
  planes.write(temperatures, edit out)
  for root in Extreme.all {
    for number, index in cartesian.write(temperatures, stretches, root, edit out) {
      leb128.put(edit out, u64(index - stretches[number].start))
    }
  }
}

// A blank row repeats a temperature beside it, so that it doesn't widen its block.
fn filled_temperatures(rows: [Row]) -> List<planes.Value> {
  var latest = rows.first_where(row => row.temperature is not none)?.temperature else 0
  rows.map(row => {
    if row.temperature is some(temperature) { latest = temperature }
    planes.Value(latest.units)
  })
}

fn reading_count(stretches: [Stretch]) -> Int {
  stretches.sum(stretch => if stretch.is_blank { 0 } else { stretch.end - stretch.start })
}

pub fn Page.open(bytes: [u8], label: Label, interval: Interval) -> Page fails Unreadable {
  claim if succeeds { crc.crc32(0, bytes) == label.checksum }
  claim if succeeds { result.label == label and result.times.interval == interval }
  claim if succeeds { result.rows == rows_in(bytes, label, interval) }

  if crc.crc32(0, bytes) != label.checksum { fail :damaged }
  parse(bytes, label, interval) else fail :damaged
}

fn parse(bytes: [u8], label: Label, interval: Interval) -> Page? {
  claim if result is some(page) { page.label == label and page.times.interval == interval }

  read_page(bytes, label, interval) catch _ { none }
}

// The rows of the page that has these bytes, or none if it's refused.
pub spec fn rows_in(bytes: [u8], label: Label, interval: Interval) -> [Row] {
  opaque

  claim record.is_rising(result)
  claim result.size == 0
    or (result[0].time == label.first and result[result.size - 1].time == label.last)

  if bytes.size <= 1 << 48 and parse(bytes, label, interval) is some(page) { page.rows } else { [] }
}

pub spec fn rows_of(pages: [Packed], interval: Interval) -> [Row] {
  pages.flat_map(packed => rows_in(packed.bytes, packed.label, interval))
}

pub spec fn are_in_order(pages: [Packed]) -> Bool {
  every i in 1..pages.size { pages[i - 1].label.last < pages[i].label.first }
}

pub spec fn Packed.is_intact(self) -> Bool { crc.crc32_of(0, @bytes) == @label.checksum }

fn read_page(bytes: [u8], label: Label, interval: Interval) -> Page {
  claim if succeeds { result.label == label and result.times.interval == interval }

  var input = cursor.new(bytes)
  stretches = read_stretches(edit input)
  if stretches.last()?.end != label.rows or reading_count(stretches) != label.readings {
    fail Unreadable.damaged
  }

  times = Times.read(edit input, stretches, u16(label.rows), interval) else fail Unreadable.damaged
  temperatures = Planes.read(edit input, u16(label.rows)) else fail Unreadable.damaged
  lowest = read_trees(edit input, stretches, label.rows)
  highest = read_trees(edit input, stretches, label.rows)
  if not input.is_at_end() { fail Unreadable.damaged }

  // A checksum can't show that the parts agree with each other, so this is checked.
  if not times.suit(stretches) or not is_in_range(temperatures) { fail Unreadable.damaged }
  last = times.get(stretches.size - 1, label.rows - 1)
  if times.get(0, 0) != label.first or last != label.last { fail Unreadable.damaged }

  proof rows_are_sound(label, stretches, times, temperatures)
  spec rows = unpacked_rows(stretches, times, temperatures)
  Page { label, stretches, temperatures, times, rows: proof_only(rows), lowest, highest }
}

fn is_in_range(temperatures: Planes) -> Bool {
  claim if result { are_temperatures(temperatures) }

  if temperatures.base < -max_units { return false }
  if temperatures.ceiling <= max_units { return true }
  too_high = Marks { words: temperatures.above(max_units) }

  too_high.first(true, 0, temperatures.size) == temperatures.size
}

pub fn read_stretches(edit input: Cursor) -> List<Stretch> {
  claim if succeeds { record.covers(result, result.last()?.end else 0) }

  var stretches = List<Stretch>(), start: Size = 0
  for _ in 0..input.varint_size() {
    invariant record.covers(stretches, start)

    code = input.varint_size()
    end = Size.of(start + code / 2) else fail Unreadable.damaged
    if end == start { fail Unreadable.damaged }
    stretches.push(Stretch { start, end, is_blank: code % 2 == 1 })
    start = end
  }

  stretches
}

fn read_trees(edit input: Cursor, stretches: [Stretch], rows: RowCount) -> Trees {
  claim if succeeds { are_inside(result.roots, stretches) }

  Trees {
    parens: input.bytes(parens.byte_size(rows)),
    roots: stretches.map(stretch => {
      index = stretch.start + input.varint_size()
      if index < stretch.end { Size(index) } else { fail Unreadable.damaged }
    }),
  }
}

fn Page.trees(self, root: Extreme) -> read Trees {
  if root is :lowest { @lowest } else { @highest }
}

pub fn Page.root(self, root: Extreme, stretch: Size) -> Size { @trees(root).roots[stretch] }

pub fn Page.forest(self, root: Extreme) -> Forest fails Unreadable {
  Forest.read(@trees(root).parens, @stretches) else fail :damaged
}

// It takes at least this many readings of one stretch to last that long.
pub fn Page.fewest_rows_for(self, seconds: Size) -> Size {
  min(seconds.ceil_div(@times.longest_step()), max_rows) + 1
}

// The time of a row that's in the stretch with this number.
pub inline fn Page.time(self, stretch: Size, index: Size) -> Int { @times.get(stretch, index) }

// The first of a stretch's rows from start up to end that isn't earlier than this, or else end.
pub inline fn Page.first_row_from(
  self,
  stretch: Size,
  start: Size,
  end: Size,
  seconds: Int,
) -> Size {
  require start < end

  claim start <= result <= end
  claim result == start or @times.seconds(stretch, result - 1) < seconds
  claim result == end or @times.seconds(stretch, result) >= seconds

  // The rows are usually all on one side.
  if @time(stretch, start) >= seconds { return start }
  if @time(stretch, end - 1) < seconds { return end }

  var earlier = start, later = end - 1
  while later - earlier > 1 {
    middle = (earlier + later) / 2
    if @time(stretch, middle) < seconds { earlier = middle } else { later = middle }
  }

  later
}

pub fn Page.has_row_in(self, range: Range) -> Bool {
  claim result == any row in @rows { range.since <= row.time < range.until }

  if not range.overlaps(@label.first, @label.last) { return false }
  for number, stretch in @stretches {
    invariant every i in 0..if number == 0 { 0 } else { @stretches[number - 1].end } {
      @rows[i].time < range.since
    }

    index = @first_row_from(number, stretch.start, stretch.end, range.since)
    if index < stretch.end { return range.has(@time(number, index)) }
  }

  false
}

pub inline fn checked_time(seconds: Int) -> Time fails Unreadable {
  Time.of(seconds) else fail :damaged
}

pub inline fn checked_temperature(units: Int) -> Temperature fails Unreadable {
  Temperature.of(Degrees.units(units)) else fail :damaged
}

// `units` is the unpacked temperatures.
inline fn Page.row(self, stretch: Size, index: Size, units: [Int]) -> Row {
  proved require stretch < @stretches.size
  proved require @stretches[stretch].start <= index < @stretches[stretch].end
  proved require index < units.size and units[index] == @temperatures.value(index)
  claim result == @rows[index]

  is_blank = @stretches[stretch].is_blank
  temperature = if is_blank { none } else { Temperature(Degrees.units(units[index])) }
  Row { time: Time(@time(stretch, index)), temperature }
}

pub inline fn Page.each_row(self, visit: fn(Row)) {
  units = @temperatures.unpack()
  for number, stretch in @stretches {
    for index in stretch.start..stretch.end { visit(@row(number, index, units)) }
  }
}

pub fn Page.add_rows_to(self, edit rows: List<Row>) {
  claim rows == old rows + @rows

  rows.reserve(@label.rows)
  units = @temperatures.unpack()
  for number, stretch in @stretches {
    invariant rows == old rows + @rows[..if number == 0 { 0 } else { @stretches[number - 1].end }]

    for index in stretch.start..stretch.end {
      invariant rows == old rows + @rows[..index]

      rows.push(@row(number, index, units))
    }
  }
}

pub fn Packed.add_rows_to(self, edit rows: List<Row>, interval: Interval) fails Unreadable {
  claim if succeeds { rows == old rows + rows_in(@bytes, @label, interval) }

  Page.open(@bytes, @label, interval).add_rows_to(edit rows)
}
