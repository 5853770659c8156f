import system { FakeDisk }
import zone { Zone }
import ./creating
import ./merge { Conflict }
import ./record { Temperature }
import ./samples { csv_of }

with Fs, Disk, FileInfo, FileControl = FakeDisk.new()

type Minute = Int where 0 <= it < 24
type PageRows = Int where 1 <= it <= 8
type Cell = usual | blank | odd

fn rows_of(given: [(Minute, Cell)], may_disagree: Bool) -> List<Row> {
  given.map(((minute, cell)) => {
    degrees = Temperature(minute + Int(may_disagree and cell is :odd))
    Row { time: 60 * minute, temperature: if cell is :blank { none } else { degrees } }
  })
}

fn spliced(history: Store, added: [Row]) -> List<Row> {
  splice = splice_for(history, added)
  var rows = history.rows(history.layout.entries[..splice.start])
  for packed in splice.pages { packed.add_rows_to(edit rows, 60) }
  rows + history.rows(history.layout.entries[splice.end..])
}

test "a splice agrees with merging all the rows" (
  before: List<(Minute, Cell)>,
  after: List<(Minute, Cell)>,
  may_disagree: Bool,
  page_rows: PageRows,
) {
  stored = merge.merged(rows_of(before, false))
  added = rows_of(after, may_disagree)
  history = Store.of_bytes(store.encode(page.pack_all(stored, 60, page_rows), 60))
  expected = merge.merged(stored + added) catch conflict {
    _ = spliced(history, added) catch Conflict(found) {
      expect found == conflict
      return
    }

    panic("the conflict was missed")
  }

  expect spliced(history, added) == expected
}

// A logger's file of some minutes in a row. A flaw changes one of them.
data Visit { from: Minute, count: Minute, flaw: Flaw, place: Minute }

type Flaw = sound | blank | odd | repeated | backward
type Visits = List<Visit> where it.size <= 5
type ShareSize = Int where 1 <= it <= 400

fn Visit.rows(self) -> List<Row> {
  var rows = List.filled_by(@count, i => Row {
    time: 60 * (2 * @from + i),
    temperature: Temperature(2 * @from + i),
  })

  if rows.is_empty() { return rows }
  at = @place % rows.size
  match @flaw {
    :sound => {}
    :blank => rows[at].temperature = none
    :odd => rows[at].temperature = -1
    :repeated => rows.insert(at, rows[at])
    :backward => rows.reverse()
  }

  rows
}

// Takes a row at a time, and returns none if two readings disagree.
fn plainly_added(stored: [Row], added: [Row]) -> List<Row>? {
  var rows = copy stored
  for row in added {
    at = rows.count(other => other.time < row.time)
    if rows.get(at)?.time != row.time {
      rows.insert(at, row)
    } else if rows[at].temperature is none {
      rows[at] = row
    } else if row.temperature is not none and row != rows[at] {
      return none
    }
  }

  rows
}

test "logs that are cut into any shares and pages leave the store as a plain list would be" (
  visits: Visits,
  share_size: ShareSize,
  page_rows: PageRows,
) {
  settings = intake.Settings {
    missing_marks: [],
    local: Zone.new_utc(),
    interval: 60,
    share_size,
    page_rows,
  }

  var expected = List<Row>()
  for visit in visits {
    Fs.files["log"] = csv_of(visit.rows())
    total = creating.create("store", "log", settings, 60)?.readings
      else (add("store", intake.read("log", settings).0, 60).total catch Conflict(_) { none })

    after = plainly_added(expected, visit.rows())
    expect total == after.map(rows => rows.count(row => row.temperature is not none))
    expected = after else expected
    history = Store.open("store")
    expect history.rows(history.layout.entries) == expected
  }
}
