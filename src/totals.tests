import random
import ./calendars { berlin, season, st_johns, utc, zone_of }
import ./periods { Unit }
import ./record { Degrees, Row }
import ./search { Kind }
import ./spells { Spell }

const hour = 3600
const interval = 6 * hour

fn store_of(rows: [Row], page_rows: page.RowCount) -> Store {
  Store.of_bytes(store.encode(page.pack_all(rows, interval, page_rows), interval))
}

fn is_unbroken(before: Row, after: Row) -> Bool {
  before.temperature is not none
    and after.temperature is not none
    and after.time - before.time < 9 * hour
}

// A period's columns as README.md describes them, for the spells that `find` lists.
fn plain_total(rows: [Row], listed: [Spell], period: Period) -> Total {
  within = rows.filter(row => period.start <= row.time < period.end)
  counted = within.filter(row => listed.any(spell => spell.from <= row.time <= spell.to))
  var recorded = 0
  for i in 1..rows.size {
    if is_unbroken(rows[i - 1], rows[i]) {
      recorded += seconds_in(period, rows[i - 1].time, rows[i].time)
    }
  }

  Total {
    period,
    spells: listed.count(spell => spell.from < period.end and spell.to >= period.start),
    readings: Readings {
      count: counted.size,
      first: counted.first()?.time,
      last: counted.last()?.time,
    },
    time: listed.sum(spell => seconds_in(period, spell.from, spell.to)),
    recorded,
  }
}

fn seconds_in(period: Period, from: Int, to: Int) -> Int {
  to.clamp(period.start, period.end) - from.clamp(period.start, period.end)
}

fn check(rows: [Row], history: Store, query: Query, scheme: Scheme, local: Zone) {
  totals = of_store(history, query, scheme, local)
  listed = spells.find(history, query).lists.flatten()
  among = match (rows.first(), rows.last()) {
    (some(first), some(last)) => periods.between(first.time, last.time, scheme, local)
    else => []
  }

  expect totals == among.map(period => plain_total(rows, listed, period))

  // Rule 10.
  if scheme is :by(_) {
    expect totals.sum(total => total.time) == listed.sum(spell => spell.to - spell.from)
    expect totals.sum(total => total.readings.count)
      == rows.count(row => listed.any(spell => spell.from <= row.time <= spell.to))
  }
}

test "every record of six times around midnight agrees with a plain count" {
  set_time_limit(120s)
  page_rows: page.RowCount = each(1, 2, 6)

  // A blank row at 02:00 makes a gap between two readings that are close enough.
  hours = [-12, -6, 0, 2, 6, 14]
  for digits in 0..4.pow(6) {
    // Each time is cold, warm, blank or lost.
    var rows = List<Row>()
    for i, at in hours {
      digit = digits / 4.pow(i) % 4
      if digit < 3 {
        rows.push(Row {
          time: hour * at,
          temperature: if digit < 2 { Degrees(digit) } else { none },
        })
      }
    }

    history = store_of(rows, page_rows)
    for min_seconds in [0, 12 * hour] {
      query = Query { kind: :cold, threshold: 1, min_seconds }
      check(rows, history, query, :by(:day), Zone.new_utc())
    }
  }
}

// Some are blank, and some are early, late, or follow a gap of hours or weeks.
fn drawn_rows(seed: Int, start: Time, is_steady: Bool) -> List<Row> {
  var rng = random.new(seed), rows = List<Row>(), seconds: Int = start, degrees = 0
  while rows.size < 200 and Time.of(seconds) is some(time) {
    degrees = (degrees + rng.below(3) - 1).clamp(-4, 4)
    rows.push(Row { time, temperature: if rng.below(25) == 0 { none } else { Degrees(degrees) } })
    seconds += match rng.below(40) {
      0 => interval * (2 + rng.below(200))
      1 => 9 * hour
      else => if is_steady { interval } else { 1 + rng.below(9 * hour) }
    }
  }

  rows
}

type Few = Int where 0 <= it < 40

test "long records agree with a plain count, in any zone and by any period" (
  seed: u32,
  is_steady: Bool,
  page_rows: Few,
  min_hours: Few,
  kind: Kind,
) {
  // The third is 2026-10-20.
  starts = [record.first_time, -40 * interval, 1_792_454_400, record.last_time - 40 * interval]
  rows = drawn_rows(seed, Time(starts[seed % 4]), is_steady)
  history = store_of(rows, 1 + page_rows * page_rows)
  query = Query { kind, threshold: 0, min_seconds: hour * min_hours }
  for rule in [utc, berlin, st_johns] {
    local = zone_of(rule)
    for unit in Unit.all { check(rows, history, query, :by(unit), local) }
    for dates in ["11-01..02-29", "12-30..01-03", "10-25..10-25", "01-05..01-04"] {
      check(rows, history, query, season(dates), local)
    }
  }
}

test "a spell counts in a day that lies between two of its readings" {
  rows = [Row { time: 12 * hour, temperature: 1 }, Row { time: 60 * hour, temperature: 2 }]
  history = Store.of_bytes(store.encode(page.pack_all(rows, 48 * hour), 48 * hour))
  query = Query { kind: :cold, threshold: 5, min_seconds: 48 * hour }
  totals = of_store(history, query, :by(:day), Zone.new_utc())
  expect totals.map(total => (total.spells, total.readings.count, total.time / hour))
    == [(1, 1, 12), (1, 0, 24), (1, 1, 12)]
}
