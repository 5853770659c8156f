import system { FakeDisk }
import ./merge { Conflict }
import ./record { Temperature }
import ./samples { csv_of, settings_with }

with Fs, Disk, FileInfo, FileControl = FakeDisk.new()

type Minute = Int where 0 <= it < 24
type PageRows = Int where 1 <= it <= 8
type Cell = usual | blank | disagreeing

fn rows_of(given: [(Minute, Cell)], may_disagree: Bool) -> List<Row> {
  given.map(((minute, cell)) => {
    degrees = Temperature(minute + Int(may_disagree and cell is :disagreeing))
    Row { time: 60 * minute, temperature: if cell is :blank { none } else { degrees } }
  })
}

fn spliced(history: Store, added: [Row]) -> List<Row> {
  splice = splice_for(history, overlap_with(history, added), added)
  var rows = history.rows(history.layout.entries[..splice.start])
  for packed in splice.pages { packed.add_rows_to(edit rows, 60) }
  rows + history.rows(history.layout.entries[splice.end..])
}

test "a splice agrees with merging all the rows" (
  before: List<(Minute, Cell)>,
  after: List<(Minute, Cell)>,
  may_disagree: Bool,
  page_rows: PageRows,
) {
  stored = merge.merged(rows_of(before, false))
  added = rows_of(after, may_disagree)
  history = Store.of_bytes(store.encode(page.pack_all(stored, 60, page_rows), 60))
  expected = merge.merged(stored + added) catch conflict {
    _ = spliced(history, added) catch Conflict(found) {
      expect found == conflict
      return
    }

    panic("the conflict was missed")
  }

  expect spliced(history, added) == expected
}

// A logger's file of some minutes in a row. A flaw changes one of them.
data Visit { from: Minute, count: Minute, flaw: Flaw, place: Minute }

type Flaw = sound | blank | disagreeing | repeated | backward
type Visits = List<Visit> where it.size <= 5
type ShareSize = Int where 1 <= it <= 400

fn Visit.rows(self) -> List<Row> {
  var rows = List.filled_by(@count, i => Row {
    time: 60 * (2 * @from + i),
    temperature: Temperature(2 * @from + i),
  })

  if rows.is_empty() { return rows }
  at = @place % rows.size
  match @flaw {
    :sound => {}
    :blank => rows[at].temperature = none
    :disagreeing => rows[at].temperature = -1
    :repeated => rows.insert(at, rows[at])
    :backward => rows.reverse()
  }

  rows
}

// Takes a row at a time, and returns none if two readings disagree.
fn plainly_added(stored: [Row], added: [Row]) -> List<Row>? {
  var rows = copy stored
  for row in added {
    at = rows.count(other => other.time < row.time)
    if rows.get(at)?.time != row.time {
      rows.insert(at, row)
    } else if rows[at].temperature is none {
      rows[at] = row
    } else if row.temperature is not none and row != rows[at] {
      return none
    }
  }

  rows
}

test "logs that are cut into any shares and pages leave the store as a plain list would be" (
  visits: Visits,
  share_size: ShareSize,
  page_rows: PageRows,
) {
  settings = settings_with(share_size, page_rows)

  var expected = List<Row>()
  for visit in visits {
    Fs.files["log"] = csv_of(visit.rows())
    total = add("store", "log", settings, 60).total catch Conflict(_) { none }

    after = plainly_added(expected, visit.rows())
    expect total == after.map(rows => rows.count(row => row.temperature is not none))
    expected = after else expected
    history = Store.open("store")
    expect history.rows(history.layout.entries) == expected
  }
}

// Some rows that are each this many half minutes after the last. Only 2 suits the interval of 60.
data Run { half_minutes: HalfMinutes, count: Minute, is_stored: Bool }

type HalfMinutes = Int where 1 <= it <= 4
type Runs = List<Run> where it.size <= 4

// None of these changes which rows are new, or their steps.
type Twist = plain | blank_in_store | blank_in_log | pasted_twice | newest_first

// The shortest step that at least half of them are no longer than.
fn middle_of(steps: [Int]) -> Int? {
  steps.filter(step => 2 * steps.count(other => other <= step) >= steps.size).min()
}

test "the spacing that's warned of is that of the new rows, however the log overlaps the store" (
  runs: Runs,
  steady: [Minute; 2],
  twist: Twist,
  share_size: ShareSize,
  page_rows: PageRows,
) {
  // With steady rows at its ends, a log may be packed though its new rows don't suit.
  first = Run { half_minutes: 2, count: steady[0], is_stored: true }
  last = Run { half_minutes: 2, count: steady[1], is_stored: false }
  var rows = List<Row>(), stored = List<Row>(), steps = List<Int>(), time: Time = 0
  for run in [first] + runs + each([], [last]) {
    for _ in 0..run.count {
      time += 30 * run.half_minutes
      if run.is_stored {
        stored.push(Row { time, temperature: if twist is :blank_in_store { none } else { 1 } })
      } else if not rows.is_empty() {
        steps.push(30 * run.half_minutes)
      }

      rows.push(Row { time, temperature: if twist is :blank_in_log { none } else { 1 } })
    }
  }

  if twist is :pasted_twice { rows = rows + rows }
  if twist is :newest_first { rows.reverse() }
  Fs.files["store"] = store.encode(page.pack_all(stored, 60, page_rows), 60)
  Fs.files["log"] = csv_of(rows)
  settings = settings_with(share_size, page_rows)

  outcome = add("store", "log", settings, none)
  usual = middle_of(steps)
  expect outcome.mismatch?.usual_step == if usual == 60 { none } else { usual }
}
