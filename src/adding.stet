// Adds a log to a store, unpacking only the pages that it overlaps.

part proofs/adding

import ./creating
import ./intake { Log, Settings, Streamed }
import ./layout { Entry }
import ./merge
import ./page { Packed }
import ./record { Interval, Row, Time }
import ./saving { Splice }
import ./spacing { Mismatch }
import ./store { Store }

// A store's interval never changes, since a longer one would close gaps in its older rows.
pub type WrongInterval = needed | differs(stored: Interval)

// All that an add has to tell the user. `added` and `total` count readings.
pub data Outcome { added: Int, total: Size, unfinished_line: Int?, mismatch: Mismatch? }

// Reads standard input if there's no CSV file. `asked` is the interval that the user gave.
pub fn add(path: Path, csv: Path?, settings: Settings, asked: Interval?) -> Outcome {
  claim if succeeds { creating.create returned some(_) or add_log returned _ }

  if (csv, asked) is (some(file), some(interval))
      and creating.create(path, file, settings, interval) is some(streamed) {
    Streamed { labels, unfinished_line } = streamed
    total = labels.sum(label => Int(label.readings))

    // A log is only streamed if most of its steps suit the interval, and all of a new store's rows
    // are new. So its spacing never needs a warning.
    return Outcome { added: total, total, unfinished_line, mismatch: none }
  }

  add_log(path, intake.read(csv, settings), asked)
}

fn add_log(path: Path, log: Log, asked: Interval?) -> Outcome {
  proved require log.is_sound()

  claim if succeeds { add_to returned _ or saving.create returned true }

  // A new store has a merge of the log's rows, even if they came packed and needed none.
  claim before saving.create(_, pages, interval) {
    merge.is_merge_of(page.rows_of(pages, interval), log.rows())
  }

  loop {
    if saving.open_in_turn(path) is some(file) {
      history = Store.of_file(file)
      history.check_pages()
      return add_to(path, history, log, asked)
    }

    interval = asked else fail WrongInterval.needed

    // With no stored time to split at, the log comes as all rows or all pages.
    var split = log.split_after(none, interval)
    split.early = merge.merged(split.early.take())
    packed = page.pack_all(split.early, interval)
    pages = if split.later.is_empty() { packed[..] } else { split.later }
    if saving.create(path, pages, interval) {
      total = reading_count(pages)
      mismatch = split.spacing_mismatch([])
      return Outcome { added: total, total, unfinished_line: log.unfinished_line, mismatch }
    }
  }
}

fn add_to(path: Path, history: Store, log: Log, asked: Interval?) -> Outcome {
  proved require log.is_sound(), history.keeps_file_open()

  // What's saved is a merge of all the store's rows and all the log's.
  claim if succeeds { saving.apply returned _ }
  claim before saving.apply(_, _, splice, later) {
    every contents: List<u8> {
      if history.holds(contents) { saves_both(history, contents, log, splice, later) }
    }
  }

  interval = history.interval()
  if asked is not none and asked != interval { fail WrongInterval.differs(interval) }

  Plan { splice, later, outcome } = plan_for(history, log)
  saving.apply(path, history, splice, later)
  outcome
}

fn reading_count(pages: [Packed]) -> Size { pages.sum(packed => Int(packed.label.readings)) }

spec fn saves_both(
  history: Store,
  contents: [u8],
  log: Log,
  splice: Splice,
  later: [Packed],
) -> Bool {
  opaque

  splice.start <= splice.end <= history.layout.entries.size
    and merge.is_merge_of(
      splice.rows(history, contents) + page.rows_of(later, history.layout.header.interval),
      history.rows_in(contents, history.layout.entries) + log.rows(),
    )
}

// A splice and the log's own pages to save after it, and what to report once they're saved.
data Plan { splice: Splice, later: [Packed], outcome: Outcome }

fn plan_for(history: Store, log: Log) -> Plan {
  proved require log.is_sound()
  claim never uses files except [files.read]
  claim if succeeds {
    result.splice.start <= result.splice.end <= history.layout.entries.size
  }

  claim every contents: List<u8> {
    if succeeds and history.holds(contents) {
      saves_both(history, contents, log, result.splice, result.later)
    }
  }

  entries = history.layout.entries
  split = log.split_after(entries.last()?.label.last, history.interval())
  overlap = overlap_with(history, split.early)
  splice = splice_for(history, overlap, split.early)
  later = split.later
  prove every contents: List<u8> {
    if history.holds(contents) { saves_both(history, contents, log, splice, later) }
  } by {
    stored = history.rows_in(contents, entries)
    later_rows = page.rows_of(later, history.interval())
    store.rows_are_within(history, contents, entries)
    if later.size > 0 { page.rows_rise(later, history.interval()) }
    later_rows_need_no_merge(stored, split.early, splice.rows(history, contents), later_rows)
  }

  replaced = entries[splice.start..splice.end].sum(entry => Int(entry.label.readings))
  added = reading_count(splice.pages) + reading_count(later) - replaced
  outcome = Outcome {
    added,
    total: history.reading_count() + added,
    unfinished_line: log.unfinished_line,
    mismatch: split.spacing_mismatch(overlap.rows),
  }

  Plan { splice, later, outcome }
}

// The store's pages from start up to end, which added rows from `earliest` to `latest` fall among,
// and the rows of those pages.
data Overlap { earliest: Time, latest: Time, start: Size, end: Size, rows: List<Row> }

// Whether every other page is before or after all of the added rows.
spec fn Overlap.is_for(self, entries: [Entry], added: [Row]) -> Bool {
  @start <= @end <= entries.size
    and (every row in added { @earliest <= row.time <= @latest })
    and (@start == 0 or entries[@start - 1].label.last < @earliest)
    and (@end == entries.size or entries[@end].label.first > @latest)
}

spec fn Overlap.has_rows_of(self, history: Store, contents: [u8]) -> Bool {
  @start <= @end <= history.layout.entries.size
    and @rows == history.rows_in(contents, history.layout.entries[@start..@end])
}

fn overlap_with(history: Store, added: [Row]) -> Overlap {
  claim if succeeds { result.is_for(history.layout.entries, added) }
  claim every contents: List<u8> {
    if succeeds and history.holds(contents) { result.has_rows_of(history, contents) }
  }

  entries = history.layout.entries
  earliest = added.min_by(row => row.time)?.time else record.last_time
  latest = added.max_by(row => row.time)?.time else record.last_time
  start = entries.partition_point(entry => entry.label.last < earliest)
  end = entries.partition_point(entry => entry.label.first <= latest)
  Overlap { earliest, latest, start, end, rows: history.rows(entries[start..end]) }
}

fn splice_for(history: Store, overlap: Overlap, added: [Row]) -> Splice {
  spec all = history.layout.entries
  proved require overlap.is_for(all, added)
  claim if succeeds { result.start <= result.end <= all.size }

  // The store ends up with a merge of all its rows and the added ones, though few were unpacked.
  claim every contents: List<u8> {
    if succeeds and overlap.has_rows_of(history, contents) {
      merge.is_merge_of(result.rows(history, contents), history.rows_in(contents, all) + added)
    }
  }

  page_count = history.layout.entries.size
  fresh = merge_with(overlap.rows, added, overlap.earliest, overlap.end == page_count)
  pages = page.pack_all(fresh.rows, history.interval())
  splice = if fresh.is_appended {
    Splice { start: page_count, end: page_count, pages }
  } else {
    Splice { start: overlap.start, end: overlap.end, pages }
  }

  prove every contents: List<u8> {
    if overlap.has_rows_of(history, contents) {
      merge.is_merge_of(splice.rows(history, contents), history.rows_in(contents, all) + added)
    }
  } by {
    splice_is_merge(history, contents, added, overlap, fresh, splice)
  }

  splice
}

// The rows to pack, and whether they go after all the store's, or in place of those overlapped.
data Fresh { rows: List<Row>, is_appended: Bool }

fn merge_with(stored: [Row], added: [Row], earliest: Time, is_at_end: Bool) -> Fresh {
  proved require every row in added { earliest <= row.time }
  claim if succeeds and record.is_rising(stored) {
    merge.is_merge_of(
      if result.is_appended { stored + result.rows } else { result.rows },
      stored + added,
    )
  }

  claim if succeeds and result.is_appended { is_at_end or result.rows.is_empty() }

  untouched = stored.partition_point(row => row.time < earliest)
  touched = stored[untouched..]

  // Without the rows that only repeat stored ones, there's usually nothing to sort.
  repeated = touched.common_prefix(added).size
  merged = merge.merged(touched + added[repeated..])
  proof if record.is_rising(stored) { repeats_change_nothing(touched, added, repeated, merged) }

  // Usually a log only repeats some rows and adds later ones, so every stored page can stay.
  if merged.starts_with(touched) and (is_at_end or merged.size == touched.size) {
    return Fresh { rows: merged[touched.size..], is_appended: true }
  }

  Fresh { rows: stored[..untouched] + merged, is_appended: false }
}
