// Why joining the findings of two runs of pages gives the findings of both together.

part of spells

spec fn is_chosen(spell: Spell, query: Query) -> Bool {
  spell.to - spell.from >= query.min_seconds
    and query.range.since <= spell.to
    and spell.from < query.range.until
}

spec fn is_before(early: [Row], late: [Row]) -> Bool {
  late.size > 0 and (early.size == 0 or early[early.size - 1].time < late[0].time)
}

spec fn do_meet(before: [Spell], early: [Row], after: [Spell], late: [Row], interval: Int) -> Bool {
  min(min(before.size, early.size), min(after.size, late.size)) > 0
    and before[before.size - 1].to == early[early.size - 1].time
    and after[0].from == late[0].time
    and 2 * (late[0].time - early[early.size - 1].time) < 3 * interval
}

spec fn both(before: Spell, after: Spell) -> Spell {
  Spell {
    from: before.from,
    to: after.to,
    lowest: min(before.lowest, after.lowest),
    highest: max(before.highest, after.highest),
  }
}

spec fn join(before: [Spell], early: [Row], after: [Spell], late: [Row], interval: Int) -> [Spell] {
  if not do_meet(before, early, after, late, interval) { return before + after }
  before[..before.size - 1] + [both(before[before.size - 1], after[0])] + after[1..]
}

spec fn moved(span: Span, count: Int) -> Span {
  Span { start: span.start + count, end: span.end + count }
}

// The rows of a spell.
spec fn span_in(rows: [Row], spell: Spell) -> Span {
  opaque

  Span {
    start: rows.find_where(row => row.time == spell.from) else 0,
    end: (rows.find_where(row => row.time == spell.to) else 0) + 1,
  }
}

proof fn spell_has_span(spell: Spell, rows: [Row], terms: Terms) {
  require record.is_rising(rows), terms.is_spell(spell, rows)
  claim terms.is_run(rows, span_in(rows, spell)), rules.describes(spell, rows, span_in(rows, spell))
}

proof fn spells_are_inside(spells: [Spell], rows: [Row], terms: Terms) {
  require are_found(spells, rows, terms)
  claim every spell in spells {
    rows.size > 0 and rows[0].time <= spell.from <= spell.to <= rows[rows.size - 1].time
  }
}

// Where the run that has this row starts, and where it ends.
spec fn run_start(rows: [Row], index: Int, terms: Terms) -> Int {
  require 0 <= index
  decreases index
  claim 0 <= result <= index, not terms.goes_on(rows, result)
  claim every i in result + 1..index + 1 { terms.goes_on(rows, i) }

  if terms.goes_on(rows, index) { run_start(rows, index - 1, terms) } else { index }
}

spec fn run_end(rows: [Row], index: Int, terms: Terms) -> Int {
  require index < rows.size
  decreases rows.size - index
  claim index < result <= rows.size, not terms.goes_on(rows, result)
  claim every i in index + 1..result { terms.goes_on(rows, i) }

  if terms.goes_on(rows, index + 1) { run_end(rows, index + 1, terms) } else { index + 1 }
}

// The last row is in the last spell, exactly if it meets the threshold.
proof fn last_row_is_found(spells: [Spell], rows: [Row], terms: Terms) {
  require are_found(spells, rows, terms), rows.size > 0
  claim terms.meets(rows, rows.size - 1)
    == (spells.size > 0 and spells[spells.size - 1].to == rows[rows.size - 1].time)

  unfold are_found(spells, rows, terms)
  spells_are_inside(spells, rows, terms)
  if spells.size > 0 { spell_has_span(spells[spells.size - 1], rows, terms) }
  if terms.meets(rows, rows.size - 1) {
    span = Span { start: run_start(rows, rows.size - 1, terms), end: rows.size }
    prove terms.is_run(rows, span)
    prove rules.is_listed(spells, rows, span)
  }
}

proof fn first_row_is_found(spells: [Spell], rows: [Row], terms: Terms) {
  require are_found(spells, rows, terms), rows.size > 0
  claim terms.meets(rows, 0) == (spells.size > 0 and spells[0].from == rows[0].time)

  unfold are_found(spells, rows, terms)
  spells_are_inside(spells, rows, terms)
  if spells.size > 0 { spell_has_span(spells[0], rows, terms) }
  if terms.meets(rows, 0) {
    span = Span { start: 0, end: run_end(rows, 0, terms) }
    prove terms.is_run(rows, span)
    prove rules.is_listed(spells, rows, span)
  }
}

// A run that lies on one side is a run of both together, unless it goes on across the join.
proof fn early_run(early: [Row], late: [Row], span: Span, terms: Terms) {
  require span.end <= early.size
  claim terms.is_run(early + late, span)
    == (terms.is_run(early, span)
      and (span.end < early.size or not terms.goes_on(early + late, early.size)))
}

proof fn late_run(early: [Row], late: [Row], span: Span, terms: Terms) {
  require span.start >= 0
  claim terms.is_run(early + late, moved(span, early.size))
    == (terms.is_run(late, span)
      and (span.start > 0 or not terms.goes_on(early + late, early.size)))
}

// A run across the join is one that ends the early rows, and one that starts the late ones.
proof fn crossing_run(early: [Row], late: [Row], span: Span, terms: Terms) {
  require span.start < early.size < span.end
  claim terms.is_run(early + late, span)
    == (terms.is_run(early, Span { start: span.start, end: early.size })
      and terms.goes_on(early + late, early.size)
      and terms.is_run(late, Span { start: 0, end: span.end - early.size }))
}

proof fn early_spell(spell: Spell, early: [Row], late: [Row], terms: Terms) {
  require record.is_rising(early), terms.is_spell(spell, early), early.size > 0
  require spell.to < early[early.size - 1].time or not terms.goes_on(early + late, early.size)
  claim terms.is_spell(spell, early + late)

  span = span_in(early, spell)
  early_run(early, late, span, terms)
}

proof fn late_spell(spell: Spell, early: [Row], late: [Row], terms: Terms) {
  require record.is_rising(late), terms.is_spell(spell, late), late.size > 0
  require spell.from > late[0].time or not terms.goes_on(early + late, early.size)
  claim terms.is_spell(spell, early + late)

  span = span_in(late, spell)
  late_run(early, late, span, terms)
}

proof fn late_description(spell: Spell, early: [Row], late: [Row], span: Span) {
  require rules.describes(spell, late, span)
  claim rules.describes(spell, early + late, moved(span, early.size))
}

proof fn crossing_spell(before: Spell, early: [Row], after: Spell, late: [Row], terms: Terms) {
  require record.is_rising(early), terms.is_spell(before, early), early.size > 0
  require record.is_rising(late), terms.is_spell(after, late), late.size > 0
  require before.to == early[early.size - 1].time, after.from == late[0].time
  require terms.goes_on(early + late, early.size)
  claim terms.is_spell(both(before, after), early + late)

  spell_has_span(before, early, terms)
  spell_has_span(after, late, terms)
  left = span_in(early, before)
  right = span_in(late, after)
  span = Span { start: left.start, end: early.size + right.end }
  crossing_run(early, late, span, terms)
  prove rules.describes(before, early + late, left)
  late_description(after, early, late, right)
}

spec fn can_join(before: [Spell], early: [Row], after: [Spell], late: [Row], terms: Terms) -> Bool {
  are_found(before, early, terms) and are_found(after, late, terms) and is_before(early, late)
}

// Spells are joined exactly when no gap, blank row or failing reading parts them.
proof fn meet_when_unbroken(
  before: [Spell],
  early: [Row],
  after: [Spell],
  late: [Row],
  terms: Terms,
) {
  require can_join(before, early, after, late, terms)
  claim do_meet(before, early, after, late, terms.interval)
    == terms.goes_on(early + late, early.size)

  if early.size > 0 { last_row_is_found(before, early, terms) }
  first_row_is_found(after, late, terms)
}

proof fn join_has_spells(before: [Spell], early: [Row], after: [Spell], late: [Row], terms: Terms) {
  require can_join(before, early, after, late, terms)

  spec spells = join(before, early, after, late, terms.interval)
  claim every spell in spells { terms.is_spell(spell, early + late) }

  meet_when_unbroken(before, early, after, late, terms)
  count = Int(do_meet(before, early, after, late, terms.interval))
  prove every i in 0..before.size - count { terms.is_spell(before[i], early + late) } by {
    early_spell(before[i], early, late, terms)
  }

  prove every i in count..after.size { terms.is_spell(after[i], early + late) } by {
    late_spell(after[i], early, late, terms)
  }

  if count == 1 {
    crossing_spell(before[before.size - 1], early, after[0], late, terms)
  }
}

proof fn join_is_in_order(
  before: [Spell],
  early: [Row],
  after: [Spell],
  late: [Row],
  terms: Terms,
) {
  require can_join(before, early, after, late, terms)
  claim rules.are_in_order(join(before, early, after, late, terms.interval))
  claim record.is_rising(early + late)
}

proof fn join_has_run(
  before: [Spell],
  early: [Row],
  after: [Spell],
  late: [Row],
  span: Span,
  terms: Terms,
) {
  spec rows = early + late
  spec spells = join(before, early, after, late, terms.interval)

  require can_join(before, early, after, late, terms), terms.is_run(rows, span)
  require terms.lasts(rows, span) or span.start == 0 or span.end == rows.size

  claim rules.is_listed(spells, rows, span)

  // The run is on one side of the join, or on the other, or crosses it.
  if span.end <= early.size {
    early_run(early, late, span, terms)
  } else if span.start >= early.size {
    own = moved(span, -early.size)
    late_run(early, late, own, terms)
  } else {
    crossing_run(early, late, span, terms)
  }
}

proof fn join_is_right(before: [Spell], early: [Row], after: [Spell], late: [Row], terms: Terms) {
  spec rows = early + late
  spec spells = join(before, early, after, late, terms.interval)

  require can_join(before, early, after, late, terms)

  claim are_found(spells, rows, terms)

  join_has_spells(before, early, after, late, terms)
  join_is_in_order(before, early, after, late, terms)
  prove every span: Span {
    if terms.is_run(rows, span)
        and (terms.lasts(rows, span) or span.start == 0 or span.end == rows.size) {
      rules.is_listed(spells, rows, span)
    }
  } by {
    join_has_run(before, early, after, late, span, terms)
  }
}

// The prover can do without this, but it's why comparing times is enough: one of the spell's ends
// is in the range, or else the spell has all the rows that are.
proof fn overlap_has_reading(spell: Spell, rows: [Row], terms: Terms) {
  require record.is_rising(rows), terms.is_spell(spell, rows), reaches_range(rows, terms.query)
  require terms.query.range.since <= spell.to, spell.from < terms.query.range.until
  claim terms.is_in_range(rows, spell.from, spell.to)

  spell_has_span(spell, rows, terms)
}

proof fn chosen_ones_are_spells(spells: [Spell], rows: [Row], terms: Terms) {
  require are_found(spells, rows, terms), reaches_range(rows, terms.query)
  claim terms.are_spells(spells.filter(spell => is_chosen(spell, terms.query)), rows)

  prove every spell in spells {
    if is_chosen(spell, terms.query) { terms.is_in_range(rows, spell.from, spell.to) }
  } by {
    overlap_has_reading(spell, rows, terms)
  }
}

proof fn shares_add_up(found: [Findings], shares: [[Entry]], terms: Terms) {
  spec pages = found.flat_map(share => share.pages)

  require found.size == shares.size, every i in 0..shares.size { found[i].is_for(shares[i], terms) }
  decreases shares.size

  claim are_pages_of(pages, shares.flat_map(share => share))
  claim found.flat_map(share => share.rows) == page.rows_of(pages, terms.interval)

  if shares.size > 0 {
    last = shares.size - 1
    shares_add_up(found[..last], shares[..last], terms)
  }
}
