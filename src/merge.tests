// With so few times and temperatures, generated rows often repeat or disagree.
type Second = Int where 0 <= it < 6
type Sample = Int where 0 <= it < 2

test "merging agrees with a look at each time in turn" (given: List<(Second, Sample?)>) {
  rows = given.map(((time, sample)) => Row { time, temperature: sample.map(n => Temperature(n)) })

  var expected = List<Row>()
  for time in 0..6 {
    here = rows.filter(row => row.time == time)
    readings = here.filter_map(row => row.temperature)
    if readings.first_where(reading => reading != readings[0]) is some(second) {
      expect conflict_in(rows) == Conflict { time, first: readings[0], second }
      return
    }

    if not here.is_empty() { expected.push(Row { time, temperature: readings.first() }) }
  }

  expect merged(rows) == expected
}

fn conflict_in(rows: [Row]) -> Conflict? {
  _ = merged(rows) catch conflict { return conflict }
  none
}
