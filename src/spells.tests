import crc
import ./page { Label, Packed, RowCount }
import ./record { Degrees, Row }
import ./samples { forged, wandering_rows }
import ./search { Kind }

// The spec's words as a plain scan, of rows that should be a minute apart.
fn scanned(rows: [Row], query: Query) -> List<Spell> {
  var found = List<Spell>(), is_in_spell = false
  for row in rows {
    some(degrees) = row.temperature else {
      is_in_spell = false
      continue
    }

    meets = if query.kind is :warm { degrees > query.threshold } else { degrees < query.threshold }
    if meets and is_in_spell and row.time - found[found.size - 1].to < 90 {
      edit spell = found[found.size - 1]
      spell.to = row.time
      spell.lowest = min(spell.lowest, degrees)
      spell.highest = max(spell.highest, degrees)
    } else if meets {
      found.push(Spell { from: row.time, to: row.time, lowest: degrees, highest: degrees })
    }

    is_in_spell = meets
  }

  found.filter(spell => spell.to - spell.from >= query.min_seconds)
}

fn store_of(pages: [Packed]) -> Store { Store.of_bytes(store.encode(pages, 60)) }

test "every record of six minutes agrees with a plain scan" {
  set_time_limit(120s)
  kind = each(Kind.all)
  page_rows: RowCount = each(2, 6)
  for digits in 0..5.pow(6) {
    // Each minute has 0, 1 or 2 degrees, or is blank, or is lost.
    var rows = List<Row>()
    for minute in 0..6 {
      digit = digits / 5.pow(minute) % 5
      if digit < 3 {
        rows.push(Row { time: 60 * minute, temperature: Degrees(digit) })
      }

      if digit == 3 { rows.push(Row { time: 60 * minute, temperature: none }) }
    }

    history = store_of(page.pack_all(rows, 60, page_rows))
    for threshold in 0..3 {
      for min_seconds in [0, 60, 61] {
        query = Query { kind, threshold: Degrees(threshold), min_seconds }
        expect find(history, query).flatten() == scanned(rows, query)
      }
    }
  }
}

test "long records agree with a plain scan" (
  seed: u32,
  has_many_gaps: Bool,
  is_steady: Bool,
  min_seconds: u16,
  page_rows: RowCount,
) {
  rows =
    wandering_rows(seed, 3000, if has_many_gaps { 30 } else { 5000 }, if is_steady { 0 } else { 4 })
  history = store_of(page.pack_all(rows, 60, page_rows))
  for kind in Kind.all {
    for threshold in [-100, -10, -3, 0, 1, 8, 100] {
      query = Query { kind, threshold: Degrees(threshold), min_seconds }
      expect find(history, query).flatten() == scanned(rows, query)
    }
  }
}

test "a forged store is refused or searched, and never crashes the search" {
  set_time_limit(120s)
  packed = page.pack(wandering_rows(2, 150, 40, each(0, 4)), 60)
  for bit in 0..8 * packed.bytes.size {
    changed = forged(packed, bit)
    opened = Page.open(changed.bytes, changed.label, 60) catch _ { continue }
    for kind in Kind.all {
      query = Query { kind, threshold: 0, min_seconds: 0 }
      _ = search_page(opened, query) catch :damaged { continue }
      for piece in search.find_pieces(opened, query) {
        expect piece.branch.start <= piece.peak < piece.branch.end <= packed.label.rows
      }
    }
  }
}

test "trees that were built from other readings are refused" {
  // A page this small ends with 9 bytes for each forest and its root.
  dip = page.pack([reading(0, 9), reading(1, 1), reading(2, 8)], 60)
  slope = page.pack([reading(0, 9), reading(1, 8), reading(2, 7)], 60)
  bytes = dip.bytes[..dip.bytes.size - 18] + slope.bytes.last_items(18)

  history =
    store_of([Packed { label: Label { ..dip.label, checksum: crc.crc32(0, bytes) }, bytes }])
  expect find(history, Query { kind: :warm, threshold: 5, min_seconds: 0 }) fails Unreadable(
    :damaged
  )
}

fn reading(minute: u8, temperature: Temperature) -> Row { Row { time: 60 * minute, temperature } }
