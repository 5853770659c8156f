// Finds a store's unbroken stretches of readings. Each page knows its own, but a stretch may go on
// from one page into the next.

import ./page { Page }
import ./record { Interval, Time }
import ./runs { Run }
import ./store { Store }

// What's needed of a page's stretches, and the times of its first and last rows if those are
// readings.
pub type Outline<T> { stretches: T, first: Time?, last: Time? }

fn outline_of<T>(opened: Page, take stretches: T) -> Outline<T> {
  (first, last) = (opened.stretches[0], opened.stretches[opened.stretches.size - 1])
  Outline {
    stretches,
    first: if first.is_blank { none } else { opened.label.first },
    last: if last.is_blank { none } else { opened.label.last },
  }
}

// Whether the first stretch of the page with this number is more of the last one before it.
fn goes_on<T>(outlines: [Outline<T>], number: Size, interval: Interval) -> Bool {
  number > 0
    and (outlines[number - 1].last, outlines[number].first) is (some(before), some(after))
    and not record.is_gap(after - before, interval)
}

// This is the size of `joined`, but is quicker where gaps are many, as it unpacks no times.
pub fn count(store: Store) -> Int {
  outlines = store
    .scan(List<Outline<Int>>(), (edit share, opened) => {
      share.push(outline_of(opened, opened.stretches.count(stretch => not stretch.is_blank)))
    })
    .flatten()

  var total = 0
  for number, outline in outlines {
    total += outline.stretches - Int(goes_on(outlines, number, store.interval()))
  }

  total
}

pub fn runs_in(opened: Page) -> Outline<List<Run>> {
  var found = List<Run>()
  found.reserve(opened.stretches.size)
  for number, stretch in opened.stretches {
    if stretch.is_blank { continue }
    found.push(Run {
      from: Time(opened.time(number, stretch.start)),
      to: Time(opened.time(number, stretch.end - 1)),
    })
  }

  outline_of(opened, found)
}

// Returns a run for each of the store's stretches, given `runs_in` of each of its pages.
pub fn joined(outlines: [Outline<List<Run>>], interval: Interval) -> List<Run> {
  var found = List<Run>()
  found.reserve(outlines.sum(outline => outline.stretches.size))
  for number, outline in outlines {
    is_joined = goes_on(outlines, number, interval)
    if is_joined { found[found.size - 1].to = outline.stretches[0].to }
    found.extend(outline.stretches[Int(is_joined)..])
  }

  found
}
