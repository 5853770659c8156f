import ./samples { wandering_rows }

type PageRows = Int where 1 <= it <= 8

test "the stretches are those of the rows, however they're cut into pages" (
  seed: u32,
  page_rows: PageRows,
) {
  rows = wandering_rows(seed, each(0, 60), 5)
  expected = record.stretches(rows, 60)
    .filter(stretch => not stretch.is_blank)
    .map(stretch => Run { from: rows[stretch.start].time, to: rows[stretch.end - 1].time })

  history = Store.of_bytes(store.encode(page.pack_all(rows, 60, page_rows), 60))
  var outlines = List<Outline<List<Run>>>()
  history.each_page(history.layout.entries, opened => outlines.push(runs_in(opened)))
  expect joined(outlines, 60) == expected
  expect count(history) == expected.size
}
