// Judges whether a log's rows are spaced as the store's interval expects, so that an add can warn.

import ./record { Interval, Row }

// The rows' median step shows that the interval is wrong for them: either they'd mostly have gaps
// between them, or a lost one wouldn't leave a gap.
pub data Mismatch { usual_step: Size, interval: Interval }

// Only the log's new rows are judged. It may be in any order, but the stored rows have to be oldest
// first.
pub fn mismatch(log: [Row], stored: [Row], interval: Interval) -> Mismatch? {
  var steps = new_steps(log, stored)
  if steps.is_empty() { return none }

  steps.sort()
  median = steps[(steps.size - 1) / 2]
  if suits(median, interval) { none } else { Mismatch { usual_step: median, interval } }
}

// The seconds to each of the log's times that isn't stored, from the log's time before it.
fn new_steps(log: [Row], stored: [Row]) -> List<Int> {
  var times = log.map(row => row.time)
  times.sort()
  times.dedup()

  var steps = List<Int>(), at = 0
  for i in 1..times.size {
    while at < stored.size and stored[at].time < times[i] { at += 1 }
    if stored.get(at)?.time != times[i] { steps.push(times[i] - times[i - 1]) }
  }

  steps
}

// If most of the rows have a step that suits the interval, so does the median one. That rules out a
// mismatch without unpacking them.
pub fn mostly_suit(suitable_steps: Int, row_count: Int) -> Bool { 2 * suitable_steps > row_count }

pub fn count_suitable_steps(rows: [Row], interval: Interval) -> Int {
  var count = 0
  for i in 1..rows.size {
    count += Int(suits(rows[i].time - rows[i - 1].time, interval))
  }

  count
}

fn suits(seconds: Int, interval: Interval) -> Bool {
  (not record.is_gap(seconds, interval)) & record.is_gap(2 * seconds, interval)
}
