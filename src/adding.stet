// Adds a log to a store, unpacking only the pages that it overlaps.

import ./merge
import ./page
import ./record { Interval, Row }
import ./saving { Splice }
import ./store { Store }

// A store's interval never changes, since a longer one would close gaps in its older rows.
pub type WrongInterval = needed | differs(stored: Interval)

// The store's readings before and after.
pub data Outcome { had: Size, total: Size, interval: Interval }

pub fn add(path: Path, added: [Row], asked: Interval?) -> Outcome {
  loop {
    if saving.open_in_turn(path) is some(file) {
      return add_to(path, Store.of_file(file), added, asked)
    }

    interval = asked else fail WrongInterval.needed
    pages = page.pack_all(merge.merged(copy added), interval)
    if saving.create(path, pages, interval) {
      return Outcome { had: 0, total: pages.sum(packed => Int(packed.label.readings)), interval }
    }
  }
}

fn add_to(path: Path, history: Store, added: [Row], asked: Interval?) -> Outcome {
  history.check_rows()
  interval = history.interval()
  if asked is not none and asked != interval { fail WrongInterval.differs(interval) }

  splice = splice_for(history, added)
  had = history.reading_count()
  replaced =
    history.layout.entries[splice.start..splice.end].sum(entry => Int(entry.label.readings))
  total = had - replaced + splice.pages.sum(packed => Int(packed.label.readings))
  saving.apply(path, history, splice)
  Outcome { had, total, interval }
}

fn splice_for(history: Store, added: [Row]) -> Splice {
  entries = history.layout.entries
  earliest = added.min_by(row => row.time)?.time else record.last_time
  latest = added.max_by(row => row.time)?.time else record.last_time
  start = entries.partition_point(entry => entry.label.last < earliest)
  end = entries.partition_point(entry => entry.label.first <= latest)

  stored = history.rows(entries[start..end])
  untouched = stored.partition_point(row => row.time < earliest)
  overlap = stored[untouched..]
  merged = merge.merged(overlap + added)

  // Usually a log only repeats some rows and adds later ones, so every stored page can stay.
  if merged.starts_with(overlap) and (end == entries.size or merged.size == overlap.size) {
    pages = page.pack_all(merged[overlap.size..], history.interval())
    return Splice { start: entries.size, end: entries.size, pages }
  }

  Splice { start, end, pages: page.pack_all(stored[..untouched] + merged, history.interval()) }
}
