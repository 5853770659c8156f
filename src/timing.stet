// The times of a page's rows, as page.stet lays them out.

import cursor { Cursor }
import leb128
import ./column { Column }
import ./record { Interval, Row, Stretch, Time }

// Steady times are kept as the time that row 0 would have in each stretch.
type Source = steady(origins: List<Int>) | uneven(Column)

pub type Times { pub readonly interval: Interval, source: Source }

pub fn write(rows: [Row], stretches: [Stretch], interval: Interval, edit out: List<u8>) {
  is_steady = stretches.all(stretch => record.is_steady(rows[stretch.start..stretch.end], interval))
  out.push(u8(Int(is_steady)))
  if not is_steady {
    return column.write(rows.map(row => column.Value(row.time)), interval, edit out)
  }

  var previous = 0
  for stretch in stretches {
    leb128.put_zigzag(edit out, rows[stretch.start].time - previous)
    previous = rows[stretch.start].time
  }
}

pub fn Times.read(
  edit input: Cursor,
  stretches: [Stretch],
  rows: u16,
  interval: Interval,
) -> Times? {
  claim if succeeds and result is some(times) { times.interval == interval }

  source: Source = match input.u8() {
    0 => :uneven(try Column.read(edit input, rows, interval))
    1 => :steady(try read_origins(edit input, stretches, interval))
    else => return none
  }

  Times { interval, source }
}

fn read_origins(edit input: Cursor, stretches: [Stretch], interval: Interval) -> List<Int>? {
  var origins = List<Int>(), first: Time = 0
  origins.reserve(stretches.size)
  for stretch in stretches {
    first = try Time.of(try first.checked_add(input.zigzag_varint()))
    origins.push(first - interval * stretch.start)
  }

  origins
}

pub spec fn Times.seconds(self, stretch: Int, index: Int) -> Int {
  match @source {
    :steady(origins) => (origins.get(stretch) else 0) + @interval * index
    :uneven(times) => if 0 <= index < times.size { times.value(index) } else { 0 }
  }
}

// The time of a row that's in the stretch with this number.
pub inline fn Times.get(self, stretch: Size, index: Size) -> Int {
  claim result == @seconds(stretch, index)

  match @source {
    :steady(origins) => origins[stretch] + @interval * index
    :uneven(times) => times.get(index)
  }
}

// Whether the rows from start up to end have the times of the stretch with this number.
pub inline fn Times.are_of(self, rows: [Row], stretch: Size, start: Size, end: Size) -> Bool {
  require end <= rows.size <= 1 << 16

  claim result == every index in start..end { rows[index].time == @seconds(stretch, index) }

  match @source {
    :steady(origins) => {
      origin = origins[stretch]
      every index in start..end { rows[index].time - @interval * index == origin }
    }
    :uneven(times) => every index in start..end { rows[index].time == times.get(index) }
  }
}

// No two neighbors in a stretch of readings are further apart, if the times suit the stretches.
pub fn Times.longest_step(self) -> Size {
  claim 1 <= result, 2 * result < 3 * @interval

  if @source is :steady(_) { @interval } else { record.longest_step(@interval) }
}

// Whether the times rise, and the stretches end at the record's breaks and nowhere else.
pub fn Times.suit(self, stretches: [Stretch]) -> Bool {
  claim if result {
    every number in 0..stretches.size { @suit_stretch(stretches, number) }
  }

  for number, stretch in stretches {
    limit: Size = if stretch.is_blank {
      record.last_time - record.first_time
    } else {
      @longest_step()
    }

    if @source is :uneven(times) and not times.rises(stretch.start, stretch.end, limit) {
      return false
    }

    if number > 0 {
      step = @get(number, stretch.start) - @get(number - 1, stretch.start - 1)
      is_break = stretch.is_blank != stretches[number - 1].is_blank
        or (not stretch.is_blank and record.is_gap(step, @interval))
      if step < 1 or not is_break { return false }
    }
  }

  true
}

pub spec fn Times.suit_stretch(self, stretches: [Stretch], number: Int) -> Bool {
  require 0 <= number < stretches.size

  stretch = stretches[number]
  opening = @seconds(number, stretch.start) - @seconds(number - 1, stretch.start - 1)
  (every index in stretch.start + 1..stretch.end {
    step = @seconds(number, index) - @seconds(number, index - 1)
    step >= 1 and (stretch.is_blank or step <= @longest_step())
  })
    and (number == 0 or opening >= 1)
    and (number == 0
      or stretch.is_blank != stretches[number - 1].is_blank
      or (not stretch.is_blank and 2 * opening >= 3 * @interval))
}
