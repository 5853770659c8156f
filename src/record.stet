// The sensor's record as plain rows, and the rule for where it has gaps.

import zone { Zone }

pub const first_time = -62_167_219_200
pub const last_time = 253_402_300_799

// Seconds since 1970, in the years 0 to 9999.
pub type Time = Int where first_time <= it <= last_time

// The seconds that the logger is set to leave between readings.
pub type Interval = Int where 1 <= it < 1 << 32

// Four places hold the sixteenths of a degree that common sensors give, so nothing is rounded.
pub type Degrees = Decimal(4)

// This suits Celsius, Fahrenheit and kelvins, and keeps out a logger's error codes such as -999.
pub type Temperature = Degrees where -500 < it < 500

// A row with a temperature is a reading. One without is blank: the sensor gave no answer.
pub data Row { time: Time, temperature: Temperature? }

// The rows from start up to end: either readings with no gap among them, or all blank.
pub data Stretch { start: Size, end: Size, is_blank: Bool } where start < end

pub fn whole_seconds(moment: Moment) -> Int { moment.micros().floor_div(1_000_000) }

// The last second before the zone's clocks next change.
pub fn offset_end(seconds: Time, local: Zone) -> Time {
  change = local.next_change(Moment.from_seconds(seconds)) else return last_time
  change.seconds() - 1
}

pub fn is_in_order(rows: [Row]) -> Bool {
  every i in 1..rows.size { rows[i - 1].time < rows[i].time }
}

pub fn is_steady(rows: [Row], interval: Interval) -> Bool {
  every i in 1..rows.size { rows[i].time - rows[i - 1].time == interval }
}

// Splits the rows wherever the record is broken, and nowhere else.
pub fn stretches(rows: [Row], interval: Interval) -> List<Stretch> {
  claim covers(result, rows.size)
  claim every stretch in result { is_whole(stretch, rows, interval) }

  var found = List<Stretch>(), start: Size = 0
  for at, row in rows {
    invariant covers(found, start), start <= at, if at == rows.size { start == at }

    if at + 1 == rows.size or is_break(row, rows[at + 1], interval) {
      found.push(Stretch { start, end: at + 1, is_blank: row.temperature is none })
      start = at + 1
    }
  }

  found
}

fn is_break(before: Row, after: Row, interval: Interval) -> Bool {
  match (before.temperature, after.temperature) {
    (some(_), some(_)) => is_gap(after.time - before.time, interval)
    (none, none) => false
    else => true
  }
}

// Whether a reading was lost between two that are this many seconds apart.
pub fn is_gap(seconds: Int, interval: Interval) -> Bool {
  claim result == (2 * seconds >= 3 * interval)

  // Even one lost reading is noticed, and a logger that keeps time has no gaps.
  claim if seconds >= 2 * interval { result }
  claim if seconds <= interval { not result }

  seconds >= interval + interval.ceil_div(2)
}

// The most seconds between two readings that isn't a gap.
pub fn longest_step(interval: Interval) -> Size {
  claim 2 * result < 3 * interval <= 2 * (result + 1)

  interval + interval.ceil_div(2) - 1
}

// Whether each row is later than all those before it.
pub spec fn is_rising(rows: [Row]) -> Bool {
  every j in 0..rows.size {
    every i in 0..j { rows[i].time < rows[j].time }
  }
}

pub proof fn rises_throughout(rows: [Row]) {
  require every i in 1..rows.size { rows[i - 1].time < rows[i].time }
  claim is_rising(rows)
}

// Whether the stretches follow one another from the first row to the last.
pub spec fn covers(parts: [Stretch], row_count: Int) -> Bool {
  if parts.size == 0 { return row_count == 0 }
  parts[0].start == 0
    and parts[parts.size - 1].end == row_count
    and every i in 1..parts.size { parts[i].start == parts[i - 1].end }
}

pub proof fn stretches_are_apart(parts: [Stretch], row_count: Int) {
  require covers(parts, row_count)
  claim every j in 0..parts.size {
    every i in 0..j { parts[i].end <= parts[j].start }
  }

  claim every part in parts { part.end <= row_count }
}

// The number of the stretch that has the row.
pub spec fn stretch_at(parts: [Stretch], index: Int) -> Int {
  claim if parts.size > 0
      and covers(parts, parts[parts.size - 1].end)
      and 0 <= index < parts[parts.size - 1].end {
    0 <= result < parts.size and parts[result].start <= index < parts[result].end
  }

  parts.find_where(part => index < part.end) else 0
}

// Whether the stretch has no break inside it, and ends at one or at the last row.
pub spec fn is_whole(stretch: Stretch, rows: [Row], interval: Interval) -> Bool {
  stretch.end <= rows.size
    and (every i in stretch.start..stretch.end {
      (rows[i].temperature is none) == stretch.is_blank
    })
    and (stretch.is_blank or has_no_gap(rows, stretch.start, stretch.end, interval))
    and (stretch.end == rows.size or not could_go_on(stretch, rows, interval))
}

spec fn could_go_on(stretch: Stretch, rows: [Row], interval: Interval) -> Bool {
  require stretch.end < rows.size

  (rows[stretch.end].temperature is none) == stretch.is_blank
    and (stretch.is_blank or has_no_gap(rows, stretch.end - 1, stretch.end + 1, interval))
}

spec fn has_no_gap(rows: [Row], start: Int, end: Int, interval: Int) -> Bool {
  require 0 <= start, end <= rows.size

  every i in start + 1..end { 2 * (rows[i].time - rows[i - 1].time) < 3 * interval }
}
