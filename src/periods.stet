// Cuts time into the days, months or years of a time zone.

import time
import zone { Zone }
import ./record { Time }

const day_seconds = 86_400

// The calendar repeats every 400 years.
const cycle_days = 146_097

pub type Unit = day | month | year

// Unlike a time.Date, this can be outside the years 0 to 9999, as the period around a Time can.
pub data Date { year: Int, month: time.Month, day: time.Day }

// The seconds from start up to end.
pub data Period { first_day: Date, start: Int, end: Int } where start < end

// The periods that include any moment from `first` to `last`, oldest first.
pub fn between(first: Time, last: Time, unit: Unit, local: Zone) -> List<Period> {
  // No zone is this far from UTC.
  var found = List<Period>(), day = unit.first_day_of(date_of(first.floor_div(day_seconds) - 8))
  var start = start_of(day, local)
  while start <= last {
    next = unit.after(day)
    end = start_of(next, local)

    // A date that the clocks skip ends as it starts.
    if max(start, first) < end { found.push(Period { first_day: day, start, end }) }
    (day, start) = (next, end)
  }

  found
}

fn Unit.first_day_of(self, date: Date) -> Date {
  match self {
    :day => date
    :month => Date { ..date, day: 1 }
    :year => Date { ..date, month: 1, day: 1 }
  }
}

// The first day of the next period.
fn Unit.after(self, date: Date) -> Date {
  if self is :day and date.day < time.days_in_month(date.year, date.month) {
    Date { ..date, day: date.day + 1 }
  } else if self is not :year and date.month < 12 {
    Date { ..date, month: date.month + 1, day: 1 }
  } else {
    Date { year: date.year + 1, month: 1, day: 1 }
  }
}

pub fn Unit.name_of(self, period: Period) -> Text {
  Date { year, month, day } = period.first_day
  var name = if year < 0 { "-{(-year).zero_pad(4)}" } else { year.zero_pad(4) }
  if self is not :year { name.add("-{month.zero_pad(2)}") }
  if self is :day { name.add("-{day.zero_pad(2)}") }
  name
}

// When the clocks first show this date, or a later one.
fn start_of(date: Date, local: Zone) -> Int {
  if time.Date.of(date.year, date.month, date.day) is some(known) {
    return local.start_of_day(known).seconds()
  }

  midnight = day_seconds * date.day_number()
  midnight - local.offset_at(Moment.from_seconds(midnight)).seconds
}

fn Date.day_number(self) -> Int {
  in_cycle = time.Date { year: @year.floor_mod(400), month: @month, day: @day }
  in_cycle.day_number() + cycle_days * @year.floor_div(400)
}

fn date_of(day_number: Int) -> Date {
  time.Date { year, month, day } = time.Date.from_day_number(day_number.floor_mod(cycle_days))
  Date { year: year + 400 * day_number.floor_div(cycle_days), month, day }
}
