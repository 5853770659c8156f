// Divides runs of time, such as spells, among periods.

import ./periods { Period }
import ./record { Time }

// From one reading to another, both included.
pub data Run { from: Time, to: Time } where from <= to

// How many runs have a moment in a period, and how much of their length lies in it.
pub data Cover { runs: Size, seconds: Size }

// Returns a cover for each period.
pub fn divide(runs: [Run], among: [Period]) -> List<Cover> {
  require every i in 1..runs.size { runs[i - 1].to < runs[i].from }
  require every i in 1..among.size { among[i - 1].end <= among[i].start }

  var covers = List<Cover>(), first: Size = 0
  for period in among {
    while first < runs.size and runs[first].to < period.start { first += 1 }

    var end = first, seconds = 0
    while end < runs.size and runs[end].from < period.end {
      seconds += min(runs[end].to, period.end) - max(runs[end].from, period.start)
      end += 1
    }

    covers.push(Cover { runs: end - first, seconds })
  }

  covers
}
