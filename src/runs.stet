// Divides runs of time, such as spells, among periods.

import ./periods { Period }
import ./record { Time }

// From one reading to another, both included.
pub data Run { from: Time, to: Time } where from <= to

// How many runs have a moment in a period, and how much of their length lies in it.
pub data Cover { runs: Size, seconds: Size }

// Returns a cover for each period.
pub fn divide(runs: [Run], among: [Period]) -> List<Cover> {
  require every i in 1..runs.size { runs[i - 1].to < runs[i].from }
  require every i in 1..among.size { among[i - 1].end <= among[i].start }

  claim result.size == among.size
  claim every i in 0..among.size { is_cover(result[i], runs, among[i]) }

  // If the periods leave nothing out, no second is lost or counted twice. This is part of rule 10.
  claim if take_in(among, runs) {
    result.sum(cover => cover.seconds) == runs.sum(run => run.to - run.from)
  }

  proof stay_in_order(runs)
  var covers = List<Cover>(), first: Size = 0
  for period in among {
    while first < runs.size and runs[first].to < period.start { first += 1 }
    covers.push(cover_from(runs, first, period))
  }

  prove if take_in(among, runs) {
    covers.sum(cover => cover.seconds) == runs.sum(run => run.to - run.from)
  } by {
    covers_add_up(covers, runs, among)
  }

  covers
}

// `first` is the first run that doesn't end before the period starts.
fn cover_from(runs: [Run], first: Size, period: Period) -> Cover {
  proved require first <= runs.size, are_in_order(runs)
  proved require every i in 0..runs.size { (runs[i].to < period.start) == (i < first) }
  claim is_cover(result, runs, period)

  var end = first, seconds = 0
  while end < runs.size and runs[end].from < period.end {
    invariant end - first == runs[..end].count(run => touches(run, period))
    invariant seconds == runs[..end].sum(run => seconds_in(run, period.start, period.end))

    seconds += min(runs[end].to, period.end) - max(runs[end].from, period.start)
    end += 1
  }

  Cover { runs: end - first, seconds }
}

spec fn is_cover(cover: Cover, runs: [Run], period: Period) -> Bool {
  cover.runs == runs.count(run => touches(run, period))
    and cover.seconds == runs.sum(run => seconds_in(run, period.start, period.end))
}

spec fn touches(run: Run, period: Period) -> Bool {
  run.from < period.end and period.start <= run.to
}

spec fn seconds_in(run: Run, start: Int, end: Int) -> Int {
  max(min(run.to, end) - max(run.from, start), 0)
}

// Whether the periods follow on, from before the first run to after the last.
spec fn take_in(among: [Period], runs: [Run]) -> Bool {
  among.size > 0
    and (every i in 1..among.size { among[i - 1].end == among[i].start })
    and every run in runs {
      among[0].start <= run.from and run.to < among[among.size - 1].end
    }
}

spec fn are_in_order(runs: [Run]) -> Bool {
  every j in 0..runs.size {
    every i in 0..j { runs[i].to < runs[j].from }
  }
}

proof fn stay_in_order(runs: [Run]) {
  require every i in 1..runs.size { runs[i - 1].to < runs[i].from }
  claim are_in_order(runs)
}

proof fn covers_add_up(covers: [Cover], runs: [Run], among: [Period]) {
  require covers.size == among.size, among.size > 0
  require every i in 0..among.size { is_cover(covers[i], runs, among[i]) }
  require every i in 1..among.size { among[i - 1].end == among[i].start }
  decreases among.size

  spec last = among.size - 1
  claim among[0].start < among[last].end
  claim covers.sum(cover => cover.seconds)
    == runs.sum(run => seconds_in(run, among[0].start, among[last].end))

  if last > 0 {
    covers_add_up(covers[..last], runs, among[..last])
    parts_add_up(runs, among[0].start, among[last].start, among[last].end)
  }
}

proof fn parts_add_up(runs: [Run], start: Int, middle: Int, end: Int) {
  require start <= middle <= end
  claim runs.sum(run => seconds_in(run, start, end))
    == runs.sum(run => seconds_in(run, start, middle))
      + runs.sum(run => seconds_in(run, middle, end))
}
