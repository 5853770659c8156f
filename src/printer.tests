import ./calendars { berlin, utc, zone_of }

fn plain_time_text(seconds: Time, local: Zone) -> Text {
  moment = Moment.from_seconds(seconds)
  minutes = time.Offset.of(local.offset_at(moment).seconds / 60) else 0
  time.Timestamp.of(moment).format_with_offset(minutes)
}

fn plain_length_text(seconds: Size) -> Text {
  if seconds == 0 { return "0s" }

  var text = "", left = seconds
  for (unit, letter) in [(86_400, "d"), (3600, "h"), (60, "m"), (1, "s")] {
    if left >= unit { text.add("{left / unit}{letter}") }
    left %= unit
  }

  text
}

const zones = [utc, berlin, "GMT0BST,M3.5.0/1,M10.5.0", "LMT3:30:52", "FAR-24"]

fn check_times(times: [Time]) {
  for rule in zones {
    local = zone_of(rule)
    var calendar = Calendar.new(local), out = [u8(0); time_width]
    for seconds in times {
      expected = plain_time_text(seconds, local)
      expect calendar.put(seconds, edit out, 0) == expected.size
      expect out.utf8_lossy() == expected.pad_end(time_width)
    }
  }
}

test "any times are written as the library would" (times: List<Time>) { check_times(times) }

test "times either side of each half hour, as the clocks change and at the ends of the calendar" {
  start =
    each(record.first_time, record.last_time + 1 - 2 * day, -day, 1_774_656_000, 1_792_800_000)
  check_times(List.filled_by(4 * 48, i => Time(start + 1800 * (i / 2) + 1799 * (i % 2))))
}

fn check_temperature(degrees: Temperature) {
  expected = degrees.text().without_trailing_zeros()
  expect temperature_text(degrees) == expected
  expect text_of((edit out) => put_temperature(degrees, 8, edit out, 0)) == expected.pad_start(8)
}

test "any temperature is written as the library would" (degrees: Temperature) {
  check_temperature(degrees)
}

test "every fraction and every whole number of degrees" {
  sign = each(1, -1)
  for fraction in 0..10_000 { check_temperature(record.Degrees.units(sign * fraction)) }
  for whole in 0..500 { check_temperature(record.Degrees(sign * whole)) }
}

test length_text {
  0       => "0s"
  600     => "10m"
  3601    => "1h1s"
  184_500 => "2d3h15m"
}

test "any length is written as a plain loop would" (from: Time, to: Time, short: u16) {
  for seconds in [
    (to - from).abs(),
    Int(short),
    150 * Int(short),
    record.last_time - record.first_time,
  ] {
    expect text_of((edit out) => put_length(seconds, 10, edit out, 0))
      == plain_length_text(seconds).pad_start(10)
  }
}

fn hours_text(seconds: Size) -> Text { text_of((edit out) => put_hours(seconds, 0, edit out, 0)) }

test hours_text {
  0          => "0s"
  86_400     => "24h"
  86_401     => "24h1s"
  4_500_600  => "1250h10m"
  31_622_399 => "8783h59m59s"
}

test "any count is written as the library would" (count: Size, width: WordSize) {
  expect text_of((edit out) => put_count(count, width, edit out, 0)) == "{count}".pad_start(width)
}
