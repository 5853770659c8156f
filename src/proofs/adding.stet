// Why merging only the rows that a log overlaps is as good as merging them all.

part of adding

proof fn repeats_change_nothing(stored: [Row], added: [Row], repeated: Int, merged: [Row]) {
  require 0 <= repeated <= min(stored.size, added.size)
  require every i in 0..repeated { stored[i] == added[i] }
  require merge.is_merge_of(merged, stored + added[repeated..])
  claim merge.is_merge_of(merged, stored + added)
}

spec fn is_between(head: [Row], time: Int, tail: [Row]) -> Bool {
  (head.size == 0 or head[head.size - 1].time < time) and (tail.size == 0 or time < tail[0].time)
}

// Rows that are before or after all the added ones can be left out of the merge.
proof fn merge_extends(head: [Row], middle: [Row], tail: [Row], added: [Row], merged: [Row]) {
  spec stored = head + middle + tail
  spec kept = head + merged + tail

  require record.is_rising(stored), every row in added { is_between(head, row.time, tail) }
  require merge.is_merge_of(merged, middle + added)

  claim merge.is_merge_of(kept, stored + added)
}

proof fn splice_is_merge(
  history: Store,
  contents: [u8],
  added: [Row],
  overlap: Overlap,
  fresh: Fresh,
  splice: Splice,
) {
  spec entries = history.layout.entries
  spec interval = history.layout.header.interval
  spec start = overlap.start
  spec end = overlap.end
  spec stored = overlap.rows
  spec merged = if fresh.is_appended { stored + fresh.rows } else { fresh.rows }

  require overlap.is_for(entries, added), overlap.has_rows_of(history, contents)
  require if record.is_rising(stored) { merge.is_merge_of(merged, stored + added) }
  require page.rows_of(splice.pages, interval) == fresh.rows
  require if fresh.is_appended {
    splice.start == entries.size
      and splice.end == entries.size
      and (end == entries.size or fresh.rows.is_empty())
  } else {
    splice.start == start and splice.end == end
  }

  claim merge.is_merge_of(
    splice.rows(history, contents),
    history.rows_in(contents, entries) + added,
  )

  head = history.rows_in(contents, entries[..start])
  tail = history.rows_in(contents, entries[end..])
  prove history.rows_in(contents, entries) == head + stored + tail
  store.rows_are_within(history, contents, entries)
  store.rows_are_within(history, contents, entries[..start])
  store.rows_are_within(history, contents, entries[end..])
  merge_extends(head, stored, tail, added, merged)
  prove splice.rows(history, contents) == head + merged + tail
}

// The prover can do without this, but it's why a log's later pages may be saved as they are.
proof fn later_rows_need_no_merge(stored: [Row], early: [Row], merged: [Row], later: [Row]) {
  require merge.is_merge_of(merged, stored + early)
  require later.size == 0
    or (record.is_rising(early + later) and every row in stored { row.time < later[0].time })
  claim merge.is_merge_of(merged + later, stored + (early + later))
}
