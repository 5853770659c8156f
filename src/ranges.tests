import ./calendars { at, berlin, havana, samoa, st_johns, utc, zone_of }
import ./logs
import ./periods

fn bound(text: Str) -> Bound { Bound.read(text) else panic("that's a bound") }

test "a bound is read as a log's time is" {
  local = zone_of(each(utc, berlin))
  for text in [
    "2026-01-31",
    "20260131",
    "2026-W05-6",
    "2026-031",
    " 2026-01-31 ",
    "2026-01-31 06",
    "2026-01-31 06:30",
    "2026-01-31t06:30:15z",
    "20260131T063015",
    "2026-01-31T06:30:15.999",
    "1969-12-31T23:59:59.9999Z",
    "2026-01-31 24:00",
    "2026-01-31T23:59:60",
    "2026-01-31 06:30 +0545",
    "2026-01-31T06:30-11",
    "2026-03-29T02:30+01:00[Europe/Berlin]",
    "2026-10-25 02:30",
  ] {
    var reader = logs.Reader.new([], local)
    reader.add_line("{text},1")
    expect bound(text).seconds(local) == reader.rows[0].time
  }
}

test "a time that's badly formed or doesn't exist isn't a bound" {
  for text in [
    "", " ", "today", "2026", "2026-01", "2026-1-31", "31/01/2026", "2026-02-29", "2026-13-01",
    "2026-01-31T", "2026-01-31 25:00", "2026-01-31 06:60", "2026-01-31+01:00", "06:30",
  ] {
    expect Bound.read(text) is none
  }
}

test "a time that comes twice is the first, and one that's skipped is refused" {
  local = zone_of(berlin)
  expect bound("2026-10-25 02:30").seconds(local) == at("2026-10-25T00:30:00Z")
  expect bound("2026-10-25 02:30+01:00").seconds(local) == at("2026-10-25T01:30:00Z")
  expect bound("2026-03-29 03:00").seconds(local) == at("2026-03-29T01:00:00Z")
  expect between(bound("2026-03-29 02:00"), none, local) fails :skipped_since
  expect between(none, bound("2026-03-29 02:59:59"), local) fails :skipped_until
}

test "a date alone is allowed when its midnight is skipped, but 00:00 isn't" {
  local = zone_of(havana)
  for date in ["2026-03-08", "20260308", "2026-W10-7", "2026-067", " 2026-03-08 "] {
    expect bound(date).seconds(local) == at("2026-03-08T05:00:00Z")
  }

  for midnight in ["2026-03-08 00:00", "2026-03-08T00", "20260308t0000", "2026-03-07 24:00"] {
    expect bound(midnight).seconds(local) is none
  }
}

test "a date and the next are the ends of that day in totals" {
  local = zone_of(each(utc, berlin, havana, st_johns))
  (first, last) = (at("2026-01-01T12:00:00Z"), at("2026-12-31T12:00:00Z"))
  names = periods.Scheme.by(:day)
  days = periods.between(first, last, names, local)
  for i in 1..days.size {
    expect between(bound(names.name_of(days[i - 1])), bound(names.name_of(days[i])), local)
      == Range { since: days[i - 1].start, until: days[i - 1].end }
  }
}

test "a date that the clocks skip starts when the next one does" {
  jump = at("2011-12-30T10:00:00Z")
  expect between(bound("2011-12-29"), bound("2011-12-30"), samoa())
    == Range { since: jump - 86_400, until: jump }
  expect bound("2011-12-30 12:00").seconds(samoa()) is none
}

test "the ends have to be in order once they're placed" {
  local = zone_of(berlin)
  for (since, until) in [
    ("2026-02-01", "2026-01-31"),
    ("2026-01-31", "2026-01-30T23:00Z"),
    ("2026-10-25 02:15+01:00", "2026-10-25 02:45"),
    ("2026-01-31 06:00:00.2", "2026-01-31 06:00:00.7"),
  ] {
    expect between(bound(since), bound(until), local) fails :out_of_order
  }

  expect between(bound("2026-10-25 02:45"), bound("2026-10-25 02:15+01:00"), local)
    == Range { since: at("2026-10-25T00:45:00Z"), until: at("2026-10-25T01:15:00Z") }
}

test "one end alone may be at or beyond an end of the calendar" {
  local = zone_of(berlin)
  expect between(none, bound("0000-01-01T00:00Z"), local).until == record.first_time
  expect between(none, bound(each("0000-01-01", "0000-01-01T00:00+01:00")), local).until
    == record.first_time - 3600
  expect between(bound("9999-12-31T23:59:59-01:00"), none, local).since == record.last_time + 3600
}
