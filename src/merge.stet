// Adds rows to a history. Loggers' files often overlap, and needn't come in order.

import ./record { Row, Temperature, Time }

// Two readings that disagree about one time.
pub data Conflict { time: Time, first: Temperature, second: Temperature }

// Returns one row for each time, in order. A reading takes the place of a blank row.
pub fn merged(take rows: List<Row>) -> List<Row> fails Conflict {
  claim if succeeds { record.is_in_order(result) and keeps_all(old rows, result) }

  claim if succeeds {
    every row in result { (old rows).has(row) }
  }

  if record.is_in_order(rows) { return rows }
  rows.sort_by_int(row => row.time)
  without_repeats(rows)
}

fn without_repeats(sorted: [Row]) -> List<Row> fails Conflict {
  proved require every i in 1..sorted.size { sorted[i - 1].time <= sorted[i].time }

  claim if succeeds { record.is_in_order(result) and keeps_all(sorted, result) }

  claim if succeeds {
    every row in result { sorted.has(row) }
  }

  var kept = List<Row>()
  for row in sorted {
    if kept.is_empty() or kept[kept.size - 1].time < row.time {
      kept.push(row)
    } else if kept[kept.size - 1].temperature is some(first) {
      if row.temperature is some(second) and second != first {
        fail Conflict { time: row.time, first, second }
      }
    } else {
      kept[kept.size - 1] = row
    }
  }

  kept
}

// Whether each reading is kept as it was, and each blank row is kept or filled in.
spec fn keeps_all(given: [Row], kept: [Row]) -> Bool {
  every row in given {
    any other in kept {
      other.time == row.time and (row.temperature is none or other == row)
    }
  }
}
