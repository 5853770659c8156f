// Cuts time into the days, months, years or seasons of a time zone.

import time
import zone { Zone }
import ./record { Time }

const day_seconds = 86_400

// The calendar repeats every 400 years.
const cycle_days = 146_097

// The last is for the year 10000.
const two_digits: List<Text> = List.filled_by(101, n => n.zero_pad(2))

pub type Scheme = by(Unit) | season(Season)
pub type Unit = day | month | year

// The same dates each year, both included.
pub type Season { first: MonthDay, last: MonthDay }

data MonthDay { month: time.Month, day: time.Day }

// Unlike a time.Date, this can be outside the years 0 to 9999, as the period around a Time can.
pub data Date { year: Int, month: time.Month, day: time.Day }

// The seconds from start up to end.
pub data Period { first_day: Date, start: Int, end: Int } where start < end

pub Season is Shown {
  fn text(self) -> Text { "{@first.text()}..{@last.text()}" }
}

pub Season is FromText {
  misfit = "must be two dates, such as 11-01..02-29, of which the first isn't 02-29"

  fn read(text: Str) -> Season? {
    (first, last) = text.cut_text("..")

    // Only the second of these is a leap year.
    Season { first: try MonthDay.read(first, 2001), last: try MonthDay.read(try last, 2004) }
  }
}

fn MonthDay.read(text: Str, year: time.Year) -> MonthDay? {
  date = try time.Date.parse("{year}-{text}")
  MonthDay { month: date.month, day: date.day }
}

fn MonthDay.text(self) -> Text { "{@month.zero_pad(2)}-{@day.zero_pad(2)}" }

// The periods that include any moment from `first` to `last`, oldest first.
pub fn between(first: Time, last: Time, scheme: Scheme, local: Zone) -> List<Period> {
  // No zone is eight days from UTC.
  var day = scheme.first_day_before(date_of(first.floor_div(day_seconds) - 8))
  var found = List<Period>()
  loop {
    start = start_of(day, local)
    if start > last { return found }

    // A date that the clocks skip ends as it starts.
    end = start_of(scheme.day_after(day), local)
    if max(start, first) < end { found.push(Period { first_day: day, start, end }) }
    day = if scheme is :by(unit) { unit.next(day) } else { Date { ..day, year: day.year + 1 } }
  }
}

// The first day of a period that doesn't start after this date.
fn Scheme.first_day_before(self, date: Date) -> Date {
  match self {
    :by(:day) => date
    :by(:month) => Date { ..date, day: 1 }
    :by(:year) => Date { ..date, month: 1, day: 1 }
    :season(Season { first, .. }) => Date {
      year: date.year - 1,
      month: first.month,
      day: first.day,
    }
  }
}

// The day that follows the period that has this first day.
fn Scheme.day_after(self, first_day: Date) -> Date {
  match self {
    :by(unit) => unit.next(first_day)
    :season(Season { first, last }) => {
      year = first_day.year + Int((last.month, last.day) < (first.month, first.day))
      Unit.day.next(Date { year, month: last.month, day: last.day })
    }
  }
}

// The first day of the next day, month or year. 03-01 follows 02-29 in any year.
fn Unit.next(self, date: Date) -> Date {
  if self is :day and date.day < time.days_in_month(date.year, date.month) {
    Date { ..date, day: date.day + 1 }
  } else if self is not :year and date.month < 12 {
    Date { ..date, month: date.month + 1, day: 1 }
  } else {
    Date { year: date.year + 1, month: 1, day: 1 }
  }
}

// Ten years have thousands of days, so this makes no text but the name.
pub fn Scheme.name_of(self, period: Period) -> Text {
  Date { year, month, day } = period.first_day
  var name = ""
  name.reserve(11)
  if year < 0 { name.push('-') }
  name.add(two_digits[year.abs() / 100])
  name.add(two_digits[year.abs() % 100])
  parts = match self {
    :by(:year) => 0
    :by(:month) => 1
    :by(:day) | :season(_) => 2
  }

  for number in [Int(month), Int(day)][..parts] {
    name.push('-')
    name.add(two_digits[number])
  }

  name
}

// When the clocks first show this date, or a later one.
fn start_of(date: Date, local: Zone) -> Int {
  if time.Date.of(date.year, date.month, date.day) is some(known) {
    return local.start_of_day(known).seconds()
  }

  midnight = day_seconds * date.day_number()
  midnight - local.offset_at(Moment.from_seconds(midnight)).seconds
}

fn Date.day_number(self) -> Int {
  in_cycle = time.Date { year: @year.floor_mod(400), month: @month, day: @day }
  in_cycle.day_number() + cycle_days * @year.floor_div(400)
}

fn date_of(day_number: Int) -> Date {
  time.Date { year, month, day } = time.Date.from_day_number(day_number.floor_mod(cycle_days))
  Date { year: year + 400 * day_number.floor_div(cycle_days), month, day }
}
