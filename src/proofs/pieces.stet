// Why the pieces that search.stet finds, by a page's stretches, are the spells of its rows.

part of spells

spec fn span_of(branch: Branch) -> Span { Span { start: branch.start, end: branch.end } }

spec fn terms_of(opened: Page, query: Query) -> Terms {
  Terms { query, interval: opened.times.interval }
}

// In a stretch of readings, only the threshold ends a spell. At its ends, nothing goes on.
proof fn stretch_is_unbroken(opened: Page, query: Query, number: Int) {
  require 0 <= number < opened.stretches.size, not opened.stretches[number].is_blank

  spec stretch = opened.stretches[number]
  spec terms = terms_of(opened, query)
  claim stretch.end <= opened.rows.size
  claim every index in stretch.start..stretch.end {
    terms.meets(opened.rows, index) == search.qualifies(opened, index, query)
  }

  claim every index in stretch.start + 1..stretch.end {
    2 * (opened.rows[index].time - opened.rows[index - 1].time) < 3 * terms.interval
  }

  claim not terms.goes_on(opened.rows, stretch.start), not terms.goes_on(opened.rows, stretch.end)

  if number > 0 {
    prove record.is_whole(opened.stretches[number - 1], opened.rows, terms.interval)
  }
}

spec fn is_full_piece(opened: Page, branch: Branch, query: Query) -> Bool {
  search.is_in_stretch(opened, branch)
    and search.is_full_length(opened, branch, query)
    and every index in branch.start..branch.end { search.qualifies(opened, index, query) }
}

proof fn piece_is_spell(opened: Page, query: Query, branch: Branch, spell: Spell) {
  require is_full_piece(opened, branch, query), rules.describes(spell, opened.rows, span_of(branch))
  claim terms_of(opened, query).is_spell(spell, opened.rows)

  stretch_is_unbroken(opened, query, branch.stretch)
  prove terms_of(opened, query).is_run(opened.rows, span_of(branch))
}

spec fn branch_of(opened: Page, span: Span) -> Branch {
  require 0 <= span.start < span.end <= opened.rows.size

  Branch {
    stretch: record.stretch_at(opened.stretches, span.start),
    start: span.start,
    end: span.end,
  }
}

proof fn run_is_wanted(opened: Page, query: Query, span: Span) {
  spec terms = terms_of(opened, query)

  require terms.is_run(opened.rows, span)
  require terms.lasts(opened.rows, span) or span.start == 0 or span.end == opened.rows.size

  claim search.is_wanted(opened, branch_of(opened, span), query)

  branch = branch_of(opened, span)
  stretch_is_unbroken(opened, query, branch.stretch)
}

proof fn pieces_are_spells(opened: Page, query: Query, pieces: [Piece], spells: [Spell]) {
  require every piece in pieces { is_full_piece(opened, piece.branch, query) }
  require every run: Branch {
    if search.is_wanted(opened, run, query) {
      any piece in pieces { piece.branch == run }
    }
  }

  require search.are_in_order(pieces.map(piece => piece.branch))
  require spells.size == pieces.size
  require every i in 0..pieces.size {
    rules.describes(spells[i], opened.rows, span_of(pieces[i].branch))
  }

  claim are_found(spells, opened.rows, terms_of(opened, query))

  terms = terms_of(opened, query)
  rows = opened.rows
  prove every i in 0..spells.size { terms.is_spell(spells[i], rows) } by {
    piece_is_spell(opened, query, pieces[i].branch, spells[i])
  }

  prove every span: Span {
    if terms.is_run(rows, span)
        and (terms.lasts(rows, span) or span.start == 0 or span.end == rows.size) {
      rules.is_listed(spells, rows, span)
    }
  } by {
    run_is_wanted(opened, query, span)
  }

  prove every i in 1..spells.size { spells[i - 1].to < spells[i].from }
}
