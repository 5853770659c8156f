import crc
import ./page { Label, Packed, RowCount }
import ./ranges { Range }
import ./record { Degrees, Row }
import ./samples { forged, wandering_rows }
import ./search { Kind }

// The spec's words as a plain scan, of rows that should be a minute apart.
fn scanned(rows: [Row], query: Query) -> List<Spell> {
  var found = List<Spell>(), is_in_spell = false
  for row in rows {
    some(degrees) = row.temperature else {
      is_in_spell = false
      continue
    }

    meets = if query.kind is :warm { degrees > query.threshold } else { degrees < query.threshold }
    if meets and is_in_spell and row.time - found[found.size - 1].to < 90 {
      edit spell = found[found.size - 1]
      spell.to = row.time
      spell.lowest = min(spell.lowest, degrees)
      spell.highest = max(spell.highest, degrees)
    } else if meets {
      found.push(Spell { from: row.time, to: row.time, lowest: degrees, highest: degrees })
    }

    is_in_spell = meets
  }

  searched = rows.filter(row => query.range.since <= row.time < query.range.until)
  found.filter(spell => {
    spell.to - spell.from >= query.min_seconds
      and searched.any(row => spell.from <= row.time <= spell.to)
  })
}

fn store_of(pages: [Packed]) -> Store { Store.of_bytes(store.encode(pages, 60)) }

test "every record of six minutes agrees with a plain scan" {
  set_time_limit(120s)
  kind = each(Kind.all)
  page_rows: RowCount = each(2, 6)
  for digits in 0..5.pow(6) {
    // Each minute has 0, 1 or 2 degrees, or is blank, or is lost.
    var rows = List<Row>()
    for minute in 0..6 {
      digit = digits / 5.pow(minute) % 5
      if digit < 3 {
        rows.push(Row { time: 60 * minute, temperature: Degrees(digit) })
      }

      if digit == 3 { rows.push(Row { time: 60 * minute, temperature: none }) }
    }

    history = store_of(page.pack_all(rows, 60, page_rows))
    for threshold in 0..3 {
      for min_seconds in [0, 60, 61] {
        query = Query { kind, threshold: Degrees(threshold), min_seconds }
        expect find(history, query).lists.flatten() == scanned(rows, query)
      }
    }
  }
}

test "long records agree with a plain scan" (
  seed: u32,
  has_many_gaps: Bool,
  is_steady: Bool,
  min_seconds: u16,
  page_rows: RowCount,
) {
  rows =
    wandering_rows(seed, 3000, if has_many_gaps { 30 } else { 5000 }, if is_steady { 0 } else { 4 })
  history = store_of(page.pack_all(rows, 60, page_rows))
  for kind in Kind.all {
    for threshold in [-100, -10, -3, 0, 1, 8, 100] {
      query = Query { kind, threshold: Degrees(threshold), min_seconds }
      expect find(history, query).lists.flatten() == scanned(rows, query)
    }
  }
}

// Searches as `find` would a store large enough to be shared among cores.
fn found_in_shares(history: Store, share_pages: Size, query: Query) -> List<Spell> {
  shares = history.layout.entries.chunks(share_pages)
    .map(share => search_share(history, share, query, (_, _) => NoNote {}).found)
  gather(shares, 60, query).flatten()
}

test "a spell that runs through several cores' shares is listed once" (
  seed: u32,
  page_rows: Level,
  share_pages: Level,
  min_minutes: Level,
  kind: Kind,
) {
  rows = wandering_rows(seed, 60, 20)
  history = store_of(page.pack_all(rows, 60, page_rows + 1))
  query = Query { kind, threshold: 0, min_seconds: 120 * min_minutes }
  expect found_in_shares(history, share_pages + 1, query) == scanned(rows, query)
}

test "every range of a short record agrees with a plain scan" (
  seed: u32,
  page_rows: Level,
  min_minutes: Level,
  kind: Kind,
) {
  rows = wandering_rows(seed, 8, 6, 0)
  history = store_of(page.pack_all(rows, 60, page_rows + 1))

  // Each end is at a row, or a second to either side of one.
  ends = rows.flat_map(row => [row.time - 1, row.time, row.time + 1])
  for at, since in ends {
    for until in ends[at + 1..] {
      range = Range { since, until }
      query = Query { kind, threshold: 0, min_seconds: 60 * min_minutes, range }
      expect find(history, query).lists.flatten() == scanned(rows, query)
    }
  }
}

test "a spell is listed whole, however few of its shares are in the range" (
  seed: u32,
  share_pages: Level,
  start: u16,
  seconds: u8,
  kind: Kind,
) {
  rows = wandering_rows(seed, 60, 20)
  history = store_of(page.pack_all(rows, 60, 3))
  since = Int(start) % 4000
  range = Range { since, until: since + 1 + seconds }
  query = Query { kind, threshold: 0, min_seconds: 120, range }
  expect found_in_shares(history, share_pages + 1, query) == scanned(rows, query)
}

test "with no range, even the first and last seconds of the calendar are searched" {
  time: Time = each(record.first_time, record.last_time)
  history = store_of([page.pack([Row { time, temperature: 1 }], 60)])
  expect find(history, Query { kind: :cold, threshold: 5, min_seconds: 0 }).lists.flatten()
    == [Spell { from: time, to: time, lowest: 1, highest: 1 }]
}

test "each page is noted in order, with its pieces" {
  history = store_of(page.pack_all(readings([1, 9, 1, 1, 1, 9, 9]), 60, 3))
  query = Query { kind: :cold, threshold: 5, min_seconds: 0 }
  Noted { found, notes } =
    find_noting(history, query, (opened, pieces) => (opened.label.first, pieces.size))
  expect found.lists.flatten().size == 2
  expect notes == [(0, 2), (180, 1), (360, 0)]
}

test "a forged store is refused or searched, and never crashes the search" {
  set_time_limit(120s)
  packed = page.pack(wandering_rows(2, 150, 40, each(0, 4)), 60)
  for bit in 0..8 * packed.bytes.size {
    changed = forged(packed, bit)
    opened = Page.open(changed.bytes, changed.label, 60) catch _ { continue }
    for kind in Kind.all {
      query = Query { kind, threshold: 0, min_seconds: 0 }
      _ = search_page(opened, query) catch :damaged { continue }
      for piece in search.find_pieces(opened, query) {
        expect piece.branch.start <= piece.peak < piece.branch.end <= packed.label.rows
      }
    }
  }
}

test "trees that were built from other readings are refused" {
  history = store_of([with_trees_of([9, 1, 8], [9, 8, 7])])
  expect find(history, Query { kind: :warm, threshold: 5, min_seconds: 0 }) fails Unreadable(
    :damaged
  )
}

// A page of these readings, with the trees of the others and the right checksum.
fn with_trees_of(degrees: [Int], others: [Int]) -> Packed {
  (own, other) = (page.pack(readings(degrees), 60), page.pack(readings(others), 60))

  // A page this small ends with 9 bytes for each forest and its root.
  bytes = own.bytes[..own.bytes.size - 18] + other.bytes.last_items(18)
  Packed { label: Label { ..own.label, checksum: crc.crc32(0, bytes) }, bytes }
}

fn readings(degrees: [Int]) -> List<Row> {
  List.filled_by(degrees.size, minute => reading(u8(minute), Degrees(degrees[minute])))
}

test "trees that would give a wrong lowest or highest are refused" {
  (degrees, others) = each(
    ([9, 1, 3, 2, 4, 9, 9, 2, 9][..], [9, 4, 1, 3, 2, 9, 9, 2, 9][..]),
    ([9, 1, 3, 2, 9][..], [9, 2, 3, 1, 9][..]),
    ([9, 1, 3, 2, 9][..], [9, 1, 2, 3, 9][..]),
    ([1, 3, 2][..], [1, 2, 3][..]),  // Only the roots are read.
  )

  history = store_of([with_trees_of(degrees, others)])
  expect find(history, Query { kind: :cold, threshold: 5, min_seconds: 0 }) fails Unreadable(
    :damaged
  )
}

test "whatever readings the trees were built from, a search is right or refused" (
  pairs: [(Level, Level); 7],
  threshold: Level,
  kind: Kind,
) {
  degrees = pairs.map(pair => Int(pair.0))
  history = store_of([with_trees_of(degrees, pairs.map(pair => Int(pair.1)))])
  query = Query { kind, threshold: Degrees(threshold), min_seconds: 0 }
  found = find(history, query) catch Unreadable(:damaged) { return }
  expect found.lists.flatten() == scanned(readings(degrees), query)
}

type Level = Int where 0 <= it < 5

fn reading(minute: u8, temperature: Temperature) -> Row { Row { time: 60 * minute, temperature } }
