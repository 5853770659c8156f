// Adds a log to a store, unpacking only the pages that it overlaps.

import ./intake { Log }
import ./merge
import ./page { Packed }
import ./record { Interval, Row }
import ./saving { Splice }
import ./store { Store }

// A store's interval never changes, since a longer one would close gaps in its older rows.
pub type WrongInterval = needed | differs(stored: Interval)

// The store's readings before and after.
pub data Outcome { had: Size, total: Size, interval: Interval }

pub fn add(path: Path, log: Log, asked: Interval?) -> Outcome {
  loop {
    if saving.open_in_turn(path) is some(file) {
      return add_to(path, Store.of_file(file), log, asked)
    }

    interval = asked else fail WrongInterval.needed

    // With no stored time to split at, the log comes as all rows or all pages.
    (rows, later) = log.split_after(none, interval)
    merged = page.pack_all(merge.merged(rows), interval)
    pages = if later.is_empty() { merged[..] } else { later }
    if saving.create(path, pages, interval) {
      return Outcome { had: 0, total: reading_count(pages), interval }
    }
  }
}

fn add_to(path: Path, history: Store, log: Log, asked: Interval?) -> Outcome {
  history.check_pages()
  interval = history.interval()
  if asked is not none and asked != interval { fail WrongInterval.differs(interval) }

  entries = history.layout.entries
  (rows, later) = log.split_after(entries.last()?.label.last, interval)
  splice = splice_for(history, rows)
  had = history.reading_count()
  replaced = entries[splice.start..splice.end].sum(entry => Int(entry.label.readings))
  total = had - replaced + reading_count(splice.pages) + reading_count(later)
  saving.apply(path, history, splice, later)
  Outcome { had, total, interval }
}

fn reading_count(pages: [Packed]) -> Size { pages.sum(packed => Int(packed.label.readings)) }

fn splice_for(history: Store, added: [Row]) -> Splice {
  entries = history.layout.entries
  earliest = added.min_by(row => row.time)?.time else record.last_time
  latest = added.max_by(row => row.time)?.time else record.last_time
  start = entries.partition_point(entry => entry.label.last < earliest)
  end = entries.partition_point(entry => entry.label.first <= latest)

  stored = history.rows(entries[start..end])
  untouched = stored.partition_point(row => row.time < earliest)
  overlap = stored[untouched..]

  // Without the rows that only repeat stored ones, there's usually nothing to sort.
  merged = merge.merged(overlap + added[overlap.common_prefix(added).size..])

  // Usually a log only repeats some rows and adds later ones, so every stored page can stay.
  if merged.starts_with(overlap) and (end == entries.size or merged.size == overlap.size) {
    pages = page.pack_all(merged[overlap.size..], history.interval())
    return Splice { start: entries.size, end: entries.size, pages }
  }

  Splice { start, end, pages: page.pack_all(stored[..untouched] + merged, history.interval()) }
}
