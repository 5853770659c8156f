// Finds spells by walking down a Cartesian tree.
//
// The tree that's walked has the mildest reading of each branch at its root. If even that one meets
// the threshold, the whole branch is a spell. If not, no spell can cross it, and the search goes on
// to each side. A branch is skipped if it's too short, or if its peak, which the opposite tree
// gives, fails the threshold too. So a search for frost passes over a whole summer in one step.

import ./cartesian { Branch, Extreme }
import ./record { Stretch, Temperature }
import ./page { Unreadable }
import ./store { Store }

pub table Kind | mildest: Extreme | peak: Extreme {
  warm         | :lowest          | :highest
  cold         | :highest         | :lowest
}

pub data Query { kind: Kind, threshold: Temperature, min_seconds: Size }

// The rows from start up to end, and the rows of their mildest and most extreme readings.
pub data Spell { start: Size, end: Size, mildest: Size, peak: Size }

// A branch that's still to be searched. Its parent's peak is its own too, if that's inside it.
data Pending { branch: Branch, parent_peak: Size? }

pub fn find_spells(store: Store, query: Query) -> List<Spell> fails Unreadable {
  claim if succeeds {
    every spell in result {
      every index in spell.start..spell.end { qualifies(store.temperatures.get(index), query) }
    }
  }

  claim if succeeds {
    every spell in result {
      any stretch in store.stretches {
        not stretch.is_blank and is_full_length(store, stretch, spell.start, spell.end, query)
      }
    }
  }

  var spells = List<Spell>()
  for stretch in store.stretches {
    if not stretch.is_blank { spells.append(search_stretch(store, stretch, query)) }
  }

  // A checksum can't show that the trees were built from these readings, so the answer is checked.
  if not spells.all(spell => is_unbroken(store, spell, query)) { fail :damaged }
  spells
}

fn is_unbroken(store: Store, spell: Spell, query: Query) -> Bool {
  every index in spell.start..spell.end { meets_threshold(store, index, query) }
}

fn search_stretch(store: Store, stretch: Stretch, query: Query) -> List<Spell> {
  require stretch.end <= store.times.size

  claim every spell in result {
    is_full_length(store, stretch, spell.start, spell.end, query)
  }

  var spells = List<Spell>(), stack = List<Pending>()
  whole = Branch { start: stretch.start, end: stretch.end }
  if is_long_enough(store, whole, query) {
    stack.push(Pending { branch: whole, parent_peak: none })
  }

  while stack.pop() is some(pending) {
    invariant every spell in spells {
      is_full_length(store, stretch, spell.start, spell.end, query)
    }

    invariant every waiting in stack {
      is_full_length(store, stretch, waiting.branch.start, waiting.branch.end, query)
    }

    branch = pending.branch
    peak = match pending.parent_peak {
      some(index) if branch.start <= index < branch.end => index
      else => store.forest(query.kind.peak).extreme(branch.start, branch.end)
    }

    if not meets_threshold(store, peak, query) { continue }

    root = store.forest(query.kind.mildest).root(branch)
    if meets_threshold(store, root, query) {
      spells.push(Spell { start: branch.start, end: branch.end, mildest: root, peak })
      continue
    }

    // The earlier side goes on top, so that spells come out in order.
    after = Branch { ..branch, start: root + 1 }
    before = Branch { start: branch.start, end: root, depth: branch.depth + 1 }
    if is_long_enough(store, after, query) {
      stack.push(Pending { branch: after, parent_peak: peak })
    }

    if is_long_enough(store, before, query) {
      stack.push(Pending { branch: before, parent_peak: peak })
    }
  }

  spells
}

fn meets_threshold(store: Store, index: Size, query: Query) -> Bool {
  match query.kind {
    :warm => store.temperatures.get(index) > query.threshold.units
    :cold => store.temperatures.get(index) < query.threshold.units
  }
}

fn is_long_enough(store: Store, branch: Branch, query: Query) -> Bool {
  branch.start < branch.end
    and store.times.get(branch.end - 1) - store.times.get(branch.start) >= query.min_seconds
}

// Whether the rows lie within the stretch, last long enough, and can't be extended either way.
spec fn is_full_length(
  store: Store,
  stretch: Stretch,
  start: Size,
  end: Size,
  query: Query,
) -> Bool {
  stretch.start <= start < end <= stretch.end <= min(store.times.size, store.temperatures.size)
    and store.times.get(end - 1) - store.times.get(start) >= query.min_seconds
    and (start == stretch.start or not qualifies(store.temperatures.get(start - 1), query))
    and (end == stretch.end or not qualifies(store.temperatures.get(end), query))
}

spec fn qualifies(units: Int, query: Query) -> Bool {
  if query.kind is :warm { units > query.threshold.units } else { units < query.threshold.units }
}
