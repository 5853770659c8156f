// The search's rules in terms of the marks that it reads, and why trimming loses no spell.

part of search

spec fn Branch.has(self, run: Branch) -> Bool {
  @stretch == run.stretch and @start <= run.start < run.end <= @end
}

// Whether the branch is in a stretch, and no spell crosses either of its ends.
spec fn is_cut_cleanly(page: Page, met: Marks, branch: Branch) -> Bool {
  stretch = page.stretches.get(branch.stretch) else return false
  is_in_stretch(page, branch)
    and (branch.start == stretch.start or not met.is_set(branch.start - 1))
    and (branch.end == stretch.end or not met.is_set(branch.end))
}

spec fn is_all_met(met: Marks, branch: Branch) -> Bool {
  every index in branch.start..branch.end { met.is_set(index) }
}

spec fn has_enough_rows(page: Page, met: Marks, run: Branch, min_rows: Int) -> Bool {
  run.start < run.end
    and met.is_set(run.start)
    and met.is_set(run.end - 1)
    and is_all_met(met, run)
    and (run.end - run.start >= min_rows or run.start == 0 or run.end == page.label.rows)
}

// Whether every step of the search has to keep these rows.
spec fn is_kept(page: Page, met: Marks, run: Branch, min_rows: Int, query: Query) -> Bool {
  is_cut_cleanly(page, met, run)
    and has_enough_rows(page, met, run, min_rows)
    and is_long_enough(page, run, query)
}

proof fn wanted_is_kept(page: Page, met: Marks, run: Branch, min_rows: Size, query: Query) {
  require every index in 0..page.rows.size { met.is_set(index) == qualifies(page, index, query) }
  require min_rows <= query.min_seconds.ceil_div(page.times.longest_step()) + 1
  require is_wanted(page, run, query)
  claim is_kept(page, met, run, min_rows, query)

  longest = page.times.longest_step()
  lasts_at_most(page.rows, run.start, run.end - 1, longest)
}

proof fn lasts_at_most(rows: [record.Row], first: Int, last: Int, longest: Int) {
  require 0 <= first <= last < rows.size
  require every index in first + 1..last + 1 { rows[index].time - rows[index - 1].time <= longest }
  decreases last
  claim rows[last].time - rows[first].time <= longest * (last - first)

  if first < last { lasts_at_most(rows, first, last - 1, longest) }
}

proof fn only_run_in(
  page: Page,
  met: Marks,
  branch: Branch,
  run: Branch,
  min_rows: Int,
  query: Query,
) {
  require is_in_stretch(page, branch), is_all_met(met, branch)
  require is_kept(page, met, run, min_rows, query), branch.has(run)
  claim run == branch
}
