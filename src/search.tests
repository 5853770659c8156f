import crc
import ./record { Degrees, Row, Time }
import ./samples { forged, wandering_rows }
import ./store { encode }

data Found { from: Time, to: Time, lowest: Temperature, highest: Temperature }

// The spec's words as a plain scan, of rows that should be a minute apart.
fn scanned(rows: [Row], query: Query) -> List<Found> {
  var found = List<Found>(), is_in_spell = false
  for row in rows {
    some(degrees) = row.temperature else {
      is_in_spell = false
      continue
    }

    meets = if query.kind is :warm { degrees > query.threshold } else { degrees < query.threshold }
    if meets and is_in_spell and row.time - found[found.size - 1].to < 90 {
      edit spell = found[found.size - 1]
      spell.to = row.time
      spell.lowest = min(spell.lowest, degrees)
      spell.highest = max(spell.highest, degrees)
    } else if meets {
      found.push(Found { from: row.time, to: row.time, lowest: degrees, highest: degrees })
    }

    is_in_spell = meets
  }

  found.filter(spell => spell.to - spell.from >= query.min_seconds)
}

fn searched(store: Store, query: Query) -> List<Found> {
  find_spells(store, query).map(spell => Found {
    from: store.time(spell.start),
    to: store.time(spell.end - 1),
    lowest: store.temperature(if query.kind is :warm { spell.mildest } else { spell.peak }),
    highest: store.temperature(if query.kind is :warm { spell.peak } else { spell.mildest }),
  })
}

test "every record of six minutes agrees with a plain scan" {
  set_time_limit(120s)
  kind = each(Kind.all)
  for digits in 0..5.pow(6) {
    // Each minute has 0, 1 or 2 degrees, or is blank, or is lost.
    var rows = List<Row>()
    for minute in 0..6 {
      digit = digits / 5.pow(minute) % 5
      if digit < 3 {
        rows.push(Row { time: 60 * minute, temperature: Degrees(digit) })
      }

      if digit == 3 { rows.push(Row { time: 60 * minute, temperature: none }) }
    }

    file = encode(rows, 60)
    store = Store.open(file)
    for threshold in 0..3 {
      for min_seconds in [0, 60, 61] {
        query = Query { kind, threshold: Degrees(threshold), min_seconds }
        expect searched(store, query) == scanned(rows, query)
      }
    }
  }
}

test "long records agree with a plain scan" (seed: u32, has_many_gaps: Bool, min_seconds: u16) {
  rows = wandering_rows(seed, 3000, if has_many_gaps { 30 } else { 5000 })
  file = encode(rows, 60)
  store = Store.open(file)
  for kind in Kind.all {
    for threshold in [-100, -10, -3, 0, 1, 8, 100] {
      query = Query { kind, threshold: Degrees(threshold), min_seconds }
      expect searched(store, query) == scanned(rows, query)
    }
  }
}

test "a forged store is refused or searched, and never crashes the search" {
  set_time_limit(120s)
  file = encode(wandering_rows(2, 150, 40), 60)
  for bit in 0..8 * (file.size - 4) {
    bytes = forged(file, bit)
    store = Store.open(bytes) catch _ { continue }
    for kind in Kind.all {
      spells = find_spells(store, Query { kind, threshold: 0, min_seconds: 0 }) catch :damaged {
        continue
      }

      expect spells.all(spell => spell.start <= spell.peak < spell.end <= store.times.size)
    }
  }
}

test "trees that were built from other readings are refused" {
  // A store this small ends with 8 bytes for each forest and 4 for the checksum.
  dip = encode([reading(0, 9), reading(1, 1), reading(2, 8)], 60)
  slope = encode([reading(0, 9), reading(1, 8), reading(2, 7)], 60)
  var file = dip[..dip.size - 20] + slope[slope.size - 20..slope.size - 4]
  file.put_le32(crc.crc32(0, file))

  store = Store.open(file)
  expect find_spells(store, Query { kind: :warm, threshold: 5, min_seconds: 0 }) fails :damaged
}

fn reading(minute: u8, temperature: Temperature) -> Row { Row { time: 60 * minute, temperature } }
