// Adds a log to a store, unpacking only the pages that it overlaps.

part proofs/adding

import ./creating
import ./intake { Log, Settings }
import ./merge
import ./page { Packed }
import ./record { Interval, Row, Time }
import ./saving { Splice }
import ./store { Store }

// A store's interval never changes, since a longer one would close gaps in its older rows.
pub type WrongInterval = needed | differs(stored: Interval)

// All that an add has to tell the user. `added` and `total` count readings.
pub data Outcome {
  added: Int,
  total: Size,
  interval: Interval,
  unfinished_line: Int?,
  unexpected_spacing: Size?,  // The new rows' usual step, if it doesn't suit the interval.
}

// Reads standard input if there's no CSV file. `asked` is the interval that the user gave.
pub fn add(path: Path, csv: Path?, settings: Settings, asked: Interval?) -> Outcome {
  if (csv, asked) is (some(file), some(interval))
      and creating.create(path, file, settings, interval) is some(streamed) {
    total = streamed.labels.sum(label => Int(label.readings))

    // A log is only streamed if most of its steps suit the interval, and all of a new store's rows
    // are new. So its spacing never needs a warning.
    return Outcome {
      added: total,
      total,
      interval,
      unfinished_line: streamed.unfinished_line,
      unexpected_spacing: none,
    }
  }

  add_log(path, intake.read(csv, settings), asked)
}

fn add_log(path: Path, log: Log, asked: Interval?) -> Outcome {
  proved require log.is_sound()

  claim if succeeds { add_to returned _ or saving.create returned true }

  // A new store has a merge of the log's rows, even if they came packed and needed none.
  claim before saving.create(_, pages, interval) {
    merge.is_merge_of(page.rows_of(pages, interval), log.rows())
  }

  loop {
    if saving.open_in_turn(path) is some(file) {
      history = Store.of_file(file)
      history.check_pages()
      return add_to(path, history, log, asked)
    }

    interval = asked else fail WrongInterval.needed

    // With no stored time to split at, the log comes as all rows or all pages.
    (rows, later) = log.split_after(none, interval)
    merged = merge.merged(rows)
    packed = page.pack_all(merged, interval)
    pages = if later.is_empty() { packed[..] } else { later }
    if saving.create(path, pages, interval) {
      unexpected_spacing = log.unexpected_spacing(merged, later, [], interval)
      total = reading_count(pages)
      return Outcome {
        added: total,
        total,
        interval,
        unfinished_line: log.unfinished_line,
        unexpected_spacing,
      }
    }
  }
}

fn add_to(path: Path, history: Store, log: Log, asked: Interval?) -> Outcome {
  proved require log.is_sound(), history.keeps_file_open()

  // What's saved is a merge of all the store's rows and all the log's.
  claim if succeeds { saving.apply returned _ }
  claim before saving.apply(_, _, splice, later) {
    every contents: List<u8> {
      if history.holds(contents) { saves_both(history, contents, log, splice, later) }
    }
  }

  interval = history.interval()
  if asked is not none and asked != interval { fail WrongInterval.differs(interval) }

  entries = history.layout.entries
  (splice, later, unexpected_spacing) = changes_for(history, log)
  had = history.reading_count()
  replaced = entries[splice.start..splice.end].sum(entry => Int(entry.label.readings))
  total = had - replaced + reading_count(splice.pages) + reading_count(later)
  saving.apply(path, history, splice, later)
  Outcome {
    added: total - had,
    total,
    interval,
    unfinished_line: log.unfinished_line,
    unexpected_spacing,
  }
}

fn reading_count(pages: [Packed]) -> Size { pages.sum(packed => Int(packed.label.readings)) }

spec fn saves_both(
  history: Store,
  contents: [u8],
  log: Log,
  splice: Splice,
  later: [Packed],
) -> Bool {
  opaque

  splice.start <= splice.end <= history.layout.entries.size
    and merge.is_merge_of(
      splice.rows(history, contents) + page.rows_of(later, history.layout.header.interval),
      history.rows_in(contents, history.layout.entries) + log.rows(),
    )
}

// Returns a splice, the log's own pages that can go after it, and any unexpected spacing.
fn changes_for(history: Store, log: Log) -> (Splice, [Packed], Size?) {
  proved require log.is_sound()
  claim if succeeds {
    result.0.start <= result.0.end <= history.layout.entries.size
  }

  claim every contents: List<u8> {
    if succeeds and history.holds(contents) {
      saves_both(history, contents, log, result.0, result.1)
    }
  }

  (rows, later) = log.split_after(history.layout.entries.last()?.label.last, history.interval())
  (splice, overlapped) = splice_for(history, rows)
  prove every contents: List<u8> {
    if history.holds(contents) { saves_both(history, contents, log, splice, later) }
  } by {
    stored = history.rows_in(contents, history.layout.entries)
    later_rows = page.rows_of(later, history.interval())
    store.rows_are_within(history, contents, history.layout.entries)
    if later.size > 0 { page.rows_rise(later, history.interval()) }
    later_rows_need_no_merge(stored, rows, splice.rows(history, contents), later_rows)
  }

  (splice, later, log.unexpected_spacing(rows, later, overlapped, history.interval()))
}

// Also returns the stored rows of the pages that the added ones overlap.
fn splice_for(history: Store, added: [Row]) -> (Splice, List<Row>) {
  spec all = history.layout.entries
  claim if succeeds { result.0.start <= result.0.end <= all.size }

  // The store ends up with a merge of all its rows and the added ones, though few were unpacked.
  claim never uses files except [files.read]
  claim every contents: List<u8> {
    if succeeds and history.holds(contents) {
      merge.is_merge_of(result.0.rows(history, contents), history.rows_in(contents, all) + added)
    }
  }

  entries = history.layout.entries
  earliest = added.min_by(row => row.time)?.time else record.last_time
  latest = added.max_by(row => row.time)?.time else record.last_time
  start = entries.partition_point(entry => entry.label.last < earliest)
  end = entries.partition_point(entry => entry.label.first <= latest)

  stored = history.rows(entries[start..end])
  (fresh, is_appended) = merge_with(stored, added, earliest, end == entries.size)
  pages = page.pack_all(fresh, history.interval())
  splice = if is_appended {
    Splice { start: entries.size, end: entries.size, pages }
  } else {
    Splice { start, end, pages }
  }

  prove every contents: List<u8> {
    if history.holds(contents) {
      merge.is_merge_of(splice.rows(history, contents), history.rows_in(contents, all) + added)
    }
  } by {
    splice_is_merge(
      history, contents, added, earliest, latest, start, end, fresh, is_appended, splice,
    )
  }

  (splice, stored)
}

// Returns the rows to pack, and whether they go after all the store's, or in place of these.
fn merge_with(stored: [Row], added: [Row], earliest: Time, is_at_end: Bool) -> (List<Row>, Bool) {
  proved require every row in added { earliest <= row.time }
  claim if succeeds and record.is_rising(stored) {
    merge.is_merge_of(if result.1 { stored + result.0 } else { result.0 }, stored + added)
  }

  claim if succeeds and result.1 { is_at_end or result.0.is_empty() }

  untouched = stored.partition_point(row => row.time < earliest)
  overlap = stored[untouched..]

  // Without the rows that only repeat stored ones, there's usually nothing to sort.
  repeated = overlap.common_prefix(added).size
  merged = merge.merged(overlap + added[repeated..])
  proof if record.is_rising(stored) { repeats_change_nothing(overlap, added, repeated, merged) }

  // Usually a log only repeats some rows and adds later ones, so every stored page can stay.
  if merged.starts_with(overlap) and (is_at_end or merged.size == overlap.size) {
    return (merged[overlap.size..], true)
  }

  (stored[..untouched] + merged, false)
}
