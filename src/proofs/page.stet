// Why a page that passes the checks in `read_page` has the rows that its type claims,
// and what follows for a run of pages.

part of page

spec fn are_temperatures(temperatures: Planes) -> Bool {
  every index in 0..temperatures.size { -max_units <= temperatures.value(index) <= max_units }
}

spec fn seconds_at(stretches: [Stretch], times: Times, index: Int) -> Int {
  opaque

  times.seconds(record.stretch_at(stretches, index), index)
}

// The fallbacks are for parts that haven't been checked.
spec fn row_at(stretches: [Stretch], times: Times, temperatures: Planes, index: Int) -> Row {
  opaque

  seconds = seconds_at(stretches, times, index)
  units = if 0 <= index < temperatures.size { temperatures.value(index) } else { 0 }
  is_blank = stretches.get(record.stretch_at(stretches, index))?.is_blank else true
  Row {
    time: if record.first_time <= seconds <= record.last_time { seconds } else { 0 },
    temperature: if is_blank or not (-max_units <= units <= max_units) {
      none
    } else {
      Temperature(Degrees.units(units))
    },
  }
}

spec fn unpacked_rows(stretches: [Stretch], times: Times, temperatures: Planes) -> [Row] {
  opaque

  claim result.size == temperatures.size
  claim every index in 0..temperatures.size {
    result[index] == row_at(stretches, times, temperatures, index)
  }

  range_list(0, temperatures.size).map(index => row_at(stretches, times, temperatures, index))
}

spec fn all_suit(stretches: [Stretch], times: Times) -> Bool {
  every number in 0..stretches.size { times.suit_stretch(stretches, number) }
}

proof fn row_is_in(stretches: [Stretch], size: Int, number: Int, index: Int) {
  require record.covers(stretches, size), 0 <= number < stretches.size
  require stretches[number].start <= index < stretches[number].end
  claim record.stretch_at(stretches, index) == number, index < size

  record.stretches_are_apart(stretches, size)
}

proof fn next_is_later(stretches: [Stretch], times: Times, size: Int, index: Int) {
  require record.covers(stretches, size), all_suit(stretches, times), 1 <= index < size
  claim seconds_at(stretches, times, index - 1) < seconds_at(stretches, times, index)
}

proof fn is_no_earlier(stretches: [Stretch], times: Times, size: Int, from: Int, to: Int) {
  require record.covers(stretches, size), all_suit(stretches, times), 0 <= from <= to < size
  decreases to
  claim seconds_at(stretches, times, from) <= seconds_at(stretches, times, to)

  if from < to {
    is_no_earlier(stretches, times, size, from, to - 1)
    next_is_later(stretches, times, size, to)
  }
}

spec fn is_checked(label: Label, stretches: [Stretch], times: Times, temperatures: Planes) -> Bool {
  record.covers(stretches, label.rows)
    and temperatures.size == label.rows
    and all_suit(stretches, times)
    and are_temperatures(temperatures)
    and times.seconds(0, 0) == label.first
    and times.seconds(stretches.size - 1, label.rows - 1) == label.last
}

proof fn row_is_exact(
  label: Label,
  stretches: [Stretch],
  times: Times,
  temperatures: Planes,
  number: Int,
  index: Int,
) {
  require is_checked(label, stretches, times, temperatures), 0 <= number < stretches.size
  require stretches[number].start <= index < stretches[number].end

  spec row = row_at(stretches, times, temperatures, index)
  claim index < label.rows
  claim row.time == times.seconds(number, index), row.time == seconds_at(stretches, times, index)
  claim (row.temperature is none) == stretches[number].is_blank
  claim row.temperature is none or row.temperature?.units == temperatures.value(index)

  row_is_in(stretches, label.rows, number, index)
  row_is_in(stretches, label.rows, stretches.size - 1, label.rows - 1)
  is_no_earlier(stretches, times, label.rows, 0, index)
  is_no_earlier(stretches, times, label.rows, index, label.rows - 1)
}

proof fn stretch_is_sound(
  label: Label,
  stretches: [Stretch],
  times: Times,
  temperatures: Planes,
  number: Int,
) {
  require is_checked(label, stretches, times, temperatures), 0 <= number < stretches.size

  spec rows = unpacked_rows(stretches, times, temperatures)
  claim record.is_whole(stretches[number], rows, times.interval)
  claim is_stretch_of(rows, number, stretches[number], times, temperatures)

  stretch = stretches[number]
  row_is_in(stretches, label.rows, number, stretch.end - 1)
  prove every index in stretch.start..stretch.end {
    rows[index].time == times.seconds(number, index)
      and (rows[index].temperature is none) == stretch.is_blank
      and (stretch.is_blank or rows[index].temperature?.units == temperatures.value(index))
  } by {
    row_is_exact(label, stretches, times, temperatures, number, index)
  }

  prove times.suit_stretch(stretches, number)
  if number + 1 < stretches.size {
    row_is_exact(label, stretches, times, temperatures, number + 1, stretch.end)
  }
}

proof fn rows_are_sound(label: Label, stretches: [Stretch], times: Times, temperatures: Planes) {
  require is_checked(label, stretches, times, temperatures)

  spec rows = unpacked_rows(stretches, times, temperatures)
  claim record.is_rising(rows)
  claim rows[0].time == label.first, rows[rows.size - 1].time == label.last
  claim every number, stretch in stretches {
    record.is_whole(stretch, rows, times.interval)
      and is_stretch_of(rows, number, stretch, times, temperatures)
  } by {
    stretch_is_sound(label, stretches, times, temperatures, number)
  }

  prove every index in 0..rows.size { rows[index].time == seconds_at(stretches, times, index) } by {
    row_is_exact(label, stretches, times, temperatures, record.stretch_at(stretches, index), index)
  }

  prove every index in 1..rows.size { rows[index - 1].time < rows[index].time } by {
    next_is_later(stretches, times, label.rows, index)
  }

  row_is_exact(label, stretches, times, temperatures, stretches.size - 1, label.rows - 1)
}

proof fn pages_have_chunks(pages: [Packed], chunks: [[Row]], interval: Interval) {
  require pages.size == chunks.size
  require every i in 0..chunks.size {
    rows_in(pages[i].bytes, pages[i].label, interval) == chunks[i]
  }

  decreases pages.size
  claim rows_of(pages, interval) == chunks.flat_map(chunk => chunk)

  if pages.size > 0 {
    pages_have_chunks(pages[..pages.size - 1], chunks[..pages.size - 1], interval)
  }
}

pub proof fn rows_rise(pages: [Packed], interval: Interval) {
  spec rows = rows_of(pages, interval)

  require are_in_order(pages)
  decreases pages.size

  claim record.is_rising(rows)
  claim every row in rows {
    pages.size > 0 and pages[0].label.first <= row.time <= pages[pages.size - 1].label.last
  }

  claim pages.size == 0 or pages[0].label.first <= pages[pages.size - 1].label.last

  if pages.size > 0 { rows_rise(pages[..pages.size - 1], interval) }
}
