// Adds rows to a history. Loggers' files often overlap, and needn't come in order.

import ./record { Row, Temperature, Time }

// Two readings that disagree about one time.
pub data Conflict { time: Time, first: Temperature, second: Temperature }

// Returns one row for each time, in order. A reading takes the place of a blank row.
pub fn merged(take rows: List<Row>) -> List<Row> fails Conflict {
  claim if succeeds { is_merge_of(result, old rows) }
  claim if fails conflict { is_real(conflict, old rows) }

  if not record.is_in_order(rows) {
    rows.sort_by_int(row => row.time)
    rows = without_repeats(rows)
  }

  proof record.rises_throughout(rows)
  rows
}

fn without_repeats(sorted: [Row]) -> List<Row> fails Conflict {
  proved require every i in 1..sorted.size { sorted[i - 1].time <= sorted[i].time }

  claim if succeeds { record.is_in_order(result) and keeps_all(sorted, result) }

  claim if succeeds {
    every row in result { sorted.has(row) }
  }

  claim if fails conflict { is_real(conflict, sorted) }

  var kept = List<Row>()
  for row in sorted {
    if kept.is_empty() or kept[kept.size - 1].time < row.time {
      kept.push(row)
    } else if kept[kept.size - 1].temperature is some(first) {
      if row.temperature is some(second) and second != first {
        fail Conflict { time: row.time, first, second }
      }
    } else {
      kept[kept.size - 1] = row
    }
  }

  kept
}

// Whether the rows are in order, none is lost or changed, and none is made up.
pub spec fn is_merge_of(kept: [Row], given: [Row]) -> Bool {
  record.is_rising(kept) and keeps_all(given, kept) and every row in kept { given.has(row) }
}

spec fn is_real(conflict: Conflict, given: [Row]) -> Bool {
  conflict.first != conflict.second
    and given.has(Row { time: conflict.time, temperature: conflict.first })
    and given.has(Row { time: conflict.time, temperature: conflict.second })
}

// Whether each reading is kept as it was, and each blank row is kept or filled in.
pub spec fn keeps_all(given: [Row], kept: [Row]) -> Bool {
  every row in given {
    any other in kept {
      other.time == row.time and (row.temperature is none or other == row)
    }
  }
}
