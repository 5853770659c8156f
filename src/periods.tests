import ./calendars { at, berlin, havana, samoa, season, st_johns, utc, zone_of }

const zones = [utc, berlin, havana, st_johns, "LMT3:30:52", "FAR-24", "FAR24"]

// Each period's name and its hours.
fn listed(first: Str, last: Str, scheme: Scheme, local: Zone = Zone.new_utc()) -> List<Text> {
  between(at(first), at(last), scheme, local)
    .map(period => "{scheme.name_of(period)} {F64(period.end - period.start) / 3600.0}h")
}

test "a period includes its start, and not its end" {
  expect listed("2026-01-31T00:00:00Z", "2026-01-31T23:59:59Z", :by(:day)) == ["2026-01-31 24h"]
  expect listed("2024-01-31T23:59:59Z", "2024-03-01T00:00:00Z", :by(:month))
    == ["2024-01 744h", "2024-02 696h", "2024-03 744h"]
  expect listed("2023-12-31T23:59:59Z", "2024-01-01T00:00:00Z", :by(:year))
    == ["2023 8760h", "2024 8784h"]
}

test "a local day has 23 or 25 hours when the clocks change" {
  expect listed("2026-03-28T22:59:59Z", "2026-03-29T22:00:00Z", :by(:day), zone_of(berlin))
    == ["2026-03-28 24h", "2026-03-29 23h", "2026-03-30 24h"]
  expect listed("2026-10-24T22:00:00Z", "2026-10-25T22:59:59Z", :by(:day), zone_of(berlin))
    == ["2026-10-25 25h"]
}

test "a day starts when the clocks first show its date, even if midnight is skipped or repeated" {
  expect listed("2026-03-08T04:59:59Z", "2026-03-08T05:00:00Z", :by(:day), zone_of(havana))
    == ["2026-03-07 24h", "2026-03-08 23h"]
  expect listed("2026-11-01T03:59:59Z", "2026-11-01T04:00:00Z", :by(:day), zone_of(havana))
    == ["2026-10-31 24h", "2026-11-01 25h"]

  // The clocks show 23:30 on 10-31 for the second time.
  expect listed("2026-11-01T03:00:00Z", "2026-11-01T03:00:00Z", :by(:day), zone_of(st_johns))
    == ["2026-11-01 25h"]
}

test "a date that the clocks skip isn't a period" {
  expect listed("2011-12-30T09:59:59Z", "2011-12-30T10:00:00Z", :by(:day), samoa())
    == ["2011-12-29 24h", "2011-12-31 24h"]
}

test "a local period can be outside the years 0 to 9999" {
  expect listed("0000-01-01T00:00:00Z", "0000-01-01T05:00:00Z", :by(:day), zone_of(havana))
    == ["-0001-12-31 24h", "0000-01-01 24h"]
  expect listed("9999-12-31T22:59:59Z", "9999-12-31T23:00:00Z", :by(:month), zone_of(berlin))
    == ["9999-12 744h", "10000-01 744h"]
}

test "days, months and years follow on from the first moment to the last" (
  first: Time,
  minutes: u16,
  unit: Unit,
) {
  last = min(first + 600 * Int(minutes), record.last_time)
  for rule in zones {
    found = between(first, last, :by(unit), zone_of(rule))
    expect found[0].start <= first < found[0].end
    expect found[found.size - 1].start <= last < found[found.size - 1].end
    for i in 1..found.size { expect found[i].start == found[i - 1].end }
  }
}

test "a period starts as the clocks turn to its name" (seconds: i32, unit: Unit) {
  pattern = match unit {
    :day => "%F"
    :month => "%Y-%m"
    :year => "%Y"
  }

  for rule in zones {
    local = zone_of(rule)
    for period in between(seconds, Int(seconds) + 400 * day_seconds, :by(unit), local) {
      name = Scheme.by(unit).name_of(period)
      expect local.format(pattern, Moment.from_seconds(period.start)) == name
      expect local.format(pattern, Moment.from_seconds(period.start - 1)) < name
      expect local.format(pattern, Moment.from_seconds(period.end - 1)) == name
    }
  }
}

test "the days at the ends of the calendar have 24 hours in any zone" {
  first = each(record.first_time, record.last_time - 3 * day_seconds)
  for rule in zones {
    for period in between(first, first + 3 * day_seconds, :by(:day), zone_of(rule)) {
      expect period.end - period.start == day_seconds
    }
  }
}

test "a season runs from the start of its first date to the end of its second" {
  (first, last) = ("2023-01-01T00:00:00Z", "2024-12-31T23:59:59Z")
  expect listed(first, last, season("03-01..03-01")) == ["2023-03-01 24h", "2024-03-01 24h"]
  expect listed(first, last, season("01-01..12-31")) == ["2023-01-01 8760h", "2024-01-01 8784h"]
  expect listed(first, last, season("12-31..01-01"))
    == ["2022-12-31 48h", "2023-12-31 48h", "2024-12-31 48h"]
  expect listed(first, last, season("06-02..06-01"))
    == ["2022-06-02 8760h", "2023-06-02 8784h", "2024-06-02 8760h"]
}

test "02-29 is the end of February in every year, and 02-28 isn't" {
  (first, last) = ("2023-02-01T00:00:00Z", "2024-02-28T00:00:00Z")
  expect listed(first, last, season("02-28..02-29")) == ["2023-02-28 24h", "2024-02-28 48h"]
  expect listed(first, last, season("02-28..02-28")) == ["2023-02-28 24h", "2024-02-28 24h"]
  expect listed(first, last, season("03-01..02-29")) == ["2022-03-01 8760h", "2023-03-01 8784h"]
}

test "a season is only listed if it includes a moment from the first to the last" {
  winter = season("11-01..02-29")
  expect listed("2026-03-01T00:00:00Z", "2026-10-31T23:59:59Z", winter) == []
  expect listed("2026-02-28T23:59:59Z", "2026-11-01T00:00:00Z", winter)
    == ["2025-11-01 2880h", "2026-11-01 2880h"]
}

test "a season follows the local clocks" {
  (first, last) = ("2011-10-01T00:00:00Z", "2011-12-31T00:00:00Z")
  expect listed(first, last, season("10-30..10-31"), zone_of(berlin)) == ["2011-10-30 49h"]
  expect listed(first, last, season("12-30..12-31"), samoa()) == ["2011-12-30 24h"]
  expect listed(first, last, season("12-30..12-30"), samoa()) == []
}

test "a season can start before the year 0, or end after 9999" {
  winter = season("11-01..02-29")
  expect listed("0000-01-01T00:00:00Z", "0000-01-01T00:00:00Z", winter) == ["-0001-11-01 2904h"]
  expect listed("9999-12-31T23:59:59Z", "9999-12-31T23:59:59Z", winter) == ["9999-11-01 2904h"]
}

test "a season is two dates that exist, written in full" {
  expect "{Season.read("11-01..02-29") else panic("that's a season")}" == "11-01..02-29"
  for text in [
    "", "11-01", "11-01..", "..02-29", "02-29..03-01", "11-31..02-29", "11-01..02-30",
    "13-01..02-29", "00-01..02-29", "11-00..02-29", "11-1..02-29", "11-01..2-29", "+1-01..02-29",
    "11-01...02-29", "11-01..02-29..03-01", " 11-01..02-29", "11-01..02-29 ", "11/01..02/29",
    "2025-11-01..2026-02-28",
  ] {
    expect Season.read(text) is none
  }
}
