// Finds a page's spells by walking down its Cartesian trees.
//
// The tree that's walked has the mildest reading of each branch at its root. If even that one meets
// the threshold, the whole branch is a spell, and the opposite tree gives its peak. If not, no
// spell can cross it, and the search goes on to each side, skipping a side that's too short.
//
// A slow rise or fall is a long chain in the tree, with short branches off it if the sensor is
// noisy. To go down one in a few steps, each side is first trimmed to where a spell could start and
// end, which the packed readings show 64 at a time.

part proofs/search

import ./cartesian { Extreme, Forest }
import ./marks { Marks }
import ./page { Page, Unreadable }
import ./planes { Planes }
import ./ranges { Range }
import ./record { Temperature }

pub table Kind | mildest: Extreme | peak: Extreme {
  warm         | :lowest          | :highest
  cold         | :highest         | :lowest
}

// Only the spells that have a reading in the range are wanted. They may reach beyond it by any
// amount, so pages are searched without regard to it, and spells.stet chooses among the spells.
pub data Query { kind: Kind, threshold: Temperature, min_seconds: Size, range: Range = Range {} }

// The rows from start up to end, in the stretch with that number.
pub data Branch { stretch: Size, start: Size, end: Size }

// As much of a spell as is in one page, with the rows of its mildest and most extreme readings.
pub data Piece { branch: Branch, mildest: Size, peak: Size }

pub simd fn find_pieces(page: Page, query: Query) -> List<Piece> fails Unreadable {
  claim if succeeds {
    every piece in result { is_in_stretch(page, piece.branch) }
  }

  claim if succeeds {
    every piece in result {
      every index in piece.branch.start..piece.branch.end { qualifies(page, index, query) }
    }
  }

  claim if succeeds {
    every piece in result { is_full_length(page, piece.branch, query) }
  }

  claim if succeeds {
    every piece in result { points_inside(piece) }
  }

  // Whatever the trees say, no piece is left out, and they come once each and in order.
  claim if succeeds {
    every run: Branch {
      if is_wanted(page, run, query) {
        any piece in result { piece.branch == run }
      }
    }
  }

  claim if succeeds { are_in_order(result.map(piece => piece.branch)) }

  met = meeting_threshold(page.temperatures, query) else {
    prove every run: Branch { not is_wanted(page, run, query) }
    return []
  }

  min_rows = page.fewest_rows_for(query.min_seconds)
  prove every run: Branch {
    if is_wanted(page, run, query) { is_kept(page, met, run, min_rows, query) }
  } by {
    wanted_is_kept(page, met, run, min_rows, query)
  }

  trunks = trimmed_stretches(page, met, min_rows, query)

  // In a season that's all on one side of the threshold, there's no need to go below the roots.
  if trunks.all(branch => is_whole_spell(page, met, branch)) {
    return trunks.map(branch => Piece {
      branch,
      mildest: page.root(query.kind.mildest, branch.stretch),
      peak: page.root(query.kind.peak, branch.stretch),
    })
  }

  walk(page, met, trunks, min_rows, query)
}

inline fn trimmed_stretches(page: Page, met: Marks, min_rows: Size, query: Query) -> List<Branch> {
  claim every branch in result { is_cut_cleanly(page, met, branch) }
  claim are_in_order(result)
  claim every run: Branch {
    if is_kept(page, met, run, min_rows, query) {
      any branch in result { branch.has(run) }
    }
  }

  proof record.stretches_are_apart(page.stretches, page.rows.size)
  var trunks = List<Branch>()
  for number, stretch in page.stretches {
    invariant every branch in trunks {
      is_cut_cleanly(page, met, branch) and branch.stretch < number
    }

    if stretch.is_blank { continue }
    start = trim_start(page, met, stretch.start, stretch.end, min_rows)
    whole = Branch {
      stretch: number,
      start,
      end: trim_end(page, met, start, stretch.end, min_rows),
    }

    if may_be_long_enough(page, whole, query) { trunks.push(whole) }
  }

  trunks
}

inline fn walk(
  page: Page,
  met: Marks,
  trunks: [Branch],
  min_rows: Size,
  query: Query,
) -> List<Piece> fails Unreadable {
  proved require are_in_order(trunks), every branch in trunks { is_cut_cleanly(page, met, branch) }
  claim if succeeds {
    every piece in result {
      is_cut_cleanly(page, met, piece.branch)
        and is_all_met(met, piece.branch)
        and points_inside(piece)
    }
  }

  claim if succeeds { are_in_order(result.map(piece => piece.branch)) }
  claim if succeeds {
    every run: Branch {
      if is_kept(page, met, run, min_rows, query) and (any branch in trunks { branch.has(run) }) {
        any piece in result { piece.branch == run }
      }
    }
  }

  // Earlier branches go on top, so that spells come out in order.
  var stack = trunks.reversed(), pieces = List<Piece>()
  roots = page.forest(query.kind.mildest)
  peaks = page.forest(query.kind.peak)
  while stack.pop() is some(branch) {
    invariant every waiting in stack { is_cut_cleanly(page, met, waiting) }
    invariant every piece in pieces {
      is_cut_cleanly(page, met, piece.branch)
        and is_all_met(met, piece.branch)
        and points_inside(piece)
    }

    invariant every i in 1..stack.size { stack[i].end <= stack[i - 1].start }
    invariant every i in 1..pieces.size { pieces[i - 1].branch.end <= pieces[i].branch.start }
    invariant stack.is_empty()
      or pieces.is_empty()
      or pieces[pieces.size - 1].branch.end <= stack[stack.size - 1].start

    // Each spell has been found, or lies in a branch that's waiting.
    invariant every run: Branch {
      if is_kept(page, met, run, min_rows, query) and (any trunk in trunks { trunk.has(run) }) {
        (any piece in pieces { piece.branch == run }) or any waiting in stack { waiting.has(run) }
      }
    }

    root = roots.extreme(branch.start, branch.end)
    if met.has(root) {
      // A checksum can't show that the trees were built from these readings, so this is checked.
      if met.first(false, branch.start, branch.end) < branch.end { fail :damaged }
      prove every run: Branch {
        if is_kept(page, met, run, min_rows, query) and branch.has(run) { run == branch }
      } by {
        only_run_in(page, met, branch, run, min_rows, query)
      }

      pieces.push(Piece { branch, mildest: root, peak: peaks.extreme(branch.start, branch.end) })
      continue
    }

    after = Branch { ..branch, start: trim_start(page, met, root + 1, branch.end, min_rows) }
    before = Branch { ..branch, end: trim_end(page, met, branch.start, root, min_rows) }
    prove every run: Branch {
      if is_kept(page, met, run, min_rows, query) and branch.has(run) {
        before.has(run) or after.has(run)
      }
    }

    if may_be_long_enough(page, after, query) { stack.push(after) }
    if may_be_long_enough(page, before, query) { stack.push(before) }
  }

  pieces
}

// Passes over rows that fail, and over fewer than `min_rows` that one cuts off, unless those start
// the page.
inline fn trim_start(page: Page, met: Marks, start: Size, end: Size, min_rows: Size) -> Size {
  proved require end <= page.label.rows
  claim min(start, end) <= result <= end
  claim result == end or result == start or not met.is_set(result - 1)
  claim every run: Branch {
    if has_enough_rows(page, met, run, min_rows) and start <= run.start and run.end <= end {
      result <= run.start
    }
  }

  var at = met.first(true, start, end)
  if at == 0 or min_rows <= 1 { return at }
  loop {
    clear = met.after_last(false, at, min(at + min_rows, end))
    if clear == at { return at }
    at = met.first(true, clear, end)
  }
}

inline fn trim_end(page: Page, met: Marks, start: Size, end: Size, min_rows: Size) -> Size {
  proved require start <= end <= page.label.rows
  claim start <= result <= end
  claim result == start or result == end or not met.is_set(result)
  claim every run: Branch {
    if has_enough_rows(page, met, run, min_rows) and start <= run.start and run.end <= end {
      run.end <= result
    }
  }

  var at = met.after_last(true, start, end)
  if at == page.label.rows or min_rows <= 1 { return at }
  loop {
    clear = met.first(false, max(at - min_rows, start), at)
    if clear == at { return at }
    at = met.after_last(true, start, clear)
  }
}

inline fn is_whole_spell(page: Page, met: Marks, branch: Branch) -> Bool {
  stretch = page.stretches[branch.stretch]
  met.first(false, stretch.start, stretch.end) == stretch.end
}

// Returns none if the headers show that no row does.
inline fn meeting_threshold(temperatures: Planes, query: Query) -> Marks? {
  claim every index in 0..temperatures.size {
    (result is some(met) and met.is_set(index)) == query.is_met_by(temperatures.value(index))
  }

  threshold = planes.Value(query.threshold.units)
  if query.kind is :warm {
    if temperatures.ceiling <= threshold { return none }
    return Marks { words: temperatures.above(threshold) }
  }

  if temperatures.base >= threshold { return none }
  var met = Marks { words: temperatures.above(threshold - 1) }
  met.invert()
  met
}

// A branch at either end of the page may go on in the next one, so it's never too short.
inline fn may_be_long_enough(page: Page, branch: Branch, query: Query) -> Bool {
  proved require branch.start >= branch.end or is_in_stretch(page, branch)
  claim if result { branch.start < branch.end }
  claim every run: Branch {
    if branch.has(run) and is_long_enough(page, run, query) { result }
  }

  if branch.start >= branch.end { return false }
  seconds = page.time(branch.stretch, branch.end - 1) - page.time(branch.stretch, branch.start)
  (seconds >= query.min_seconds) | (branch.start == 0) | (branch.end == page.label.rows)
}

// Whether the rows lie within a stretch of readings.
pub spec fn is_in_stretch(page: Page, branch: Branch) -> Bool {
  stretch = page.stretches.get(branch.stretch) else return false
  not stretch.is_blank and stretch.start <= branch.start < branch.end <= stretch.end
}

// Whether the rows can't be extended either way.
pub spec fn is_full_length(page: Page, branch: Branch, query: Query) -> Bool {
  stretch = page.stretches.get(branch.stretch) else return false
  (branch.start == stretch.start or not qualifies(page, branch.start - 1, query))
    and (branch.end == stretch.end or not qualifies(page, branch.end, query))
}

pub spec fn qualifies(page: Page, index: Int, query: Query) -> Bool {
  if not (0 <= index < page.temperatures.size) { return false }
  query.is_met_by(page.temperatures.value(index))
}

pub spec fn Query.is_met_by(self, units: Int) -> Bool {
  if @kind is :warm { units > @threshold.units } else { units < @threshold.units }
}

// Whether the rows are all of a spell that's in this page, and may be worth reporting.
pub spec fn is_wanted(page: Page, run: Branch, query: Query) -> Bool {
  opaque

  is_in_stretch(page, run)
    and (every index in run.start..run.end { qualifies(page, index, query) })
    and is_full_length(page, run, query)
    and is_long_enough(page, run, query)
}

pub spec fn is_long_enough(page: Page, run: Branch, query: Query) -> Bool {
  run.start < run.end <= page.rows.size
    and (run.start == 0
      or run.end == page.rows.size
      or page.rows[run.end - 1].time - page.rows[run.start].time >= query.min_seconds)
}

pub spec fn are_in_order(branches: [Branch]) -> Bool {
  every i in 1..branches.size { branches[i - 1].end <= branches[i].start }
}

pub spec fn points_inside(piece: Piece) -> Bool {
  piece.branch.start <= min(piece.mildest, piece.peak)
    and max(piece.mildest, piece.peak) < piece.branch.end
}
