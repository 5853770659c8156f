import ./merge { Conflict }
import ./record { Temperature }

type Minute = Int where 0 <= it < 24
type PageRows = Int where 1 <= it <= 8
type Cell = usual | blank | odd

fn rows_of(given: [(Minute, Cell)], may_disagree: Bool) -> List<Row> {
  given.map(((minute, cell)) => {
    degrees = Temperature(minute + Int(may_disagree and cell is :odd))
    Row { time: 60 * minute, temperature: if cell is :blank { none } else { degrees } }
  })
}

fn spliced(history: Store, added: [Row]) -> List<Row> {
  splice = splice_for(history, added)
  var rows = history.rows(history.layout.entries[..splice.start])
  for packed in splice.pages { packed.add_rows_to(edit rows, 60) }
  rows + history.rows(history.layout.entries[splice.end..])
}

test "a splice agrees with merging all the rows" (
  before: List<(Minute, Cell)>,
  after: List<(Minute, Cell)>,
  may_disagree: Bool,
  page_rows: PageRows,
) {
  stored = merge.merged(rows_of(before, false))
  added = rows_of(after, may_disagree)
  history = Store.of_bytes(store.encode(page.pack_all(stored, 60, page_rows), 60))
  expected = merge.merged(stored + added) catch conflict {
    _ = spliced(history, added) catch Conflict(found) {
      expect found == conflict
      return
    }

    panic("the conflict was missed")
  }

  expect spliced(history, added) == expected
}
