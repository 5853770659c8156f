// Finds a store's spells, by searching each page and joining the pieces that meet between pages.

part proofs/joins, proofs/pieces

import cores
import ./layout { Entry }
import ./page { Packed, Page, Unreadable }
import ./record { Degrees, Interval, Row, Temperature, Time }
import ./rules { Span, Terms }
import ./search { Branch, Piece, Query }
import ./store { Store }

pub data Spell { from: Time, to: Time, lowest: Temperature, highest: Temperature }

// The spells in a run of pages, whose rows go from `first` to `last`. A spell at either end is kept
// however short it is, since it may go on in the next run.
type Findings {
  first: Time? = none,
  last: Time? = none,
  spells: List<Spell> = [],
  has_row_in_range: Bool = false,
  rows: ProofOnly<List<Row>> = proof_only([]),
  pages: ProofOnly<List<Packed>> = proof_only([]),
}

spec fn Findings.are_right(self, terms: Terms) -> Bool {
  @first == @rows.first()?.time
    and @last == @rows.last()?.time
    and are_found(@spells, @rows, terms)
    and @has_row_in_range == reaches_range(@rows, terms.query)
}

spec fn reaches_range(rows: [Row], query: Query) -> Bool {
  any row in rows { query.range.since <= row.time < query.range.until }
}

spec fn are_found(spells: [Spell], rows: [Row], terms: Terms) -> Bool {
  opaque

  record.is_rising(rows)
    and (every spell in spells { terms.is_spell(spell, rows) })
    and (every span: Span {
      if terms.is_run(rows, span)
          and (terms.lasts(rows, span) or span.start == 0 or span.end == rows.size) {
        rules.is_listed(spells, rows, span)
      }
    })
    and rules.are_in_order(spells)
}

// The spells come in several lists, since there may be too many to be worth copying into one.
pub type Found { pub readonly lists: List<List<Spell>>, pages: ProofOnly<List<Packed>> }

spec fn Found.is_for(self, store: Store, query: Query) -> Bool {
  terms = Terms { query, interval: store.interval() }

  // Every page in the store's directory was read, and had the checksum that's listed there. The
  // spells are just those that the rules call for, in the rows of those pages.
  are_pages_of(@pages, store.layout.entries)
    and terms.are_spells(@lists.flat_map(list => list), page.rows_of(@pages, terms.interval))
}

// What was found in some pages, and a note of each of them.
pub data Noted<F, Note> { found: F, notes: List<Note> }

// The note of a caller who wants only the spells.
data NoNote {}

pub fn find(store: Store, query: Query) -> Found {
  claim if succeeds { result.is_for(store, query) }

  find_noting(store, query, (_, _) => NoNote {}).found
}

// Takes a note of each page, so that a caller who wants more than the spells needn't read the store
// again. A page's pieces have all that it holds of the spells, and may have short ones.
pub fn find_noting<Note: Copy + Owned>(
  store: Store,
  query: Query,
  note: pure fn(Page, [Piece]) -> Note,
) -> Noted<Found, Note> {
  spec terms = Terms { query, interval: store.interval() }
  claim if succeeds { result.found.is_for(store, query) }

  shares = store.shares()
  searched = cores.map(shares, share => search_share(store, share, query, note))
  spec all_found = searched.map(share => share.found)
  proof shares_add_up(all_found, shares, terms)
  var findings = List<Findings>(), notes = List<Note>()
  for done, share in take searched {
    // The findings are moved out unchanged, since there may be too many to copy.
    invariant findings == all_found[..done]

    findings.push(take share.found)
    notes.append(take share.notes)
  }

  spec pages = findings.flat_map(share => share.pages)
  found = Found { lists: gather(findings, store.interval(), query), pages: proof_only(pages) }
  Noted { found, notes }
}

spec fn are_pages_of(pages: [Packed], entries: [Entry]) -> Bool {
  pages.size == entries.size
    and every i in 0..pages.size { pages[i].label == entries[i].label and pages[i].is_intact() }
}

spec fn Findings.is_for(self, share: [Entry], terms: Terms) -> Bool {
  @are_right(terms)
    and are_pages_of(@pages, share)
    and @rows == page.rows_of(@pages, terms.interval)
    and @first == share.first()?.label.first
    and @last == share.last()?.label.last
}

fn search_share<Note: Copy + Owned>(
  store: Store,
  share: [Entry],
  query: Query,
  note: pure fn(Page, [Piece]) -> Note,
) -> Noted<Findings, Note> {
  spec terms = Terms { query, interval: store.interval() }
  proved require layout.are_in_order(share)
  claim if succeeds { result.found.is_for(share, terms) }

  var findings = Findings {}, notes = List<Note>(), buffer = store.page_buffer()
  for done, entry in share {
    // The findings so far are right for the pages so far.
    invariant findings.is_for(share[..done], terms)

    store.load(entry, edit buffer)
    bytes = buffer[..entry.label.size]
    opened = Page.open(bytes, entry.label, store.interval())
    searched = search_page(opened, query)
    notes.push(note(opened, searched.pieces))
    findings.add(searched.findings, store.interval(), proof_only(query))
    findings.pages = proof_only(findings.pages + [Packed { label: entry.label, bytes }])
  }

  Noted { found: findings, notes }
}

// Moves each spell that runs from one share into the next to the later one, and drops those that
// weren't asked for.
fn gather(take shares: List<Findings>, interval: Interval, query: Query) -> List<List<Spell>> {
  spec terms = Terms { query, interval }
  proved require every share in shares { share.are_right(terms) and share.rows.size > 0 }
  proved require every i in 1..shares.size { is_before(shares[i - 1].rows, shares[i].rows) }
  claim terms.are_spells(result.flat_map(list => list), (old shares).flat_map(share => share.rows))

  // If the range has any row, then each spell that overlaps it has a reading in it.
  if not shares.any(share => share.has_row_in_range) { return [] }
  prove reaches_range(shares.flat_map(share => share.rows), query)

  var lists = List<List<Spell>>(), earlier = Findings {}

  // `done` is the spells that have gone into the lists, with those that were dropped among them.
  spec var done: [Spell] = [], rows: [Row] = []
  for number, share in take shares {
    invariant rows == (old shares)[..number].flat_map(each => each.rows)
    invariant earlier.last == rows.last()?.time
    invariant number == 0 or earlier.last == (old shares)[number - 1].last
    invariant are_found(done + earlier.spells, rows, terms)
    invariant every spell in done { earlier.last is some(last) and spell.to < last }
    invariant lists.flat_map(list => list) == done.filter(spell => is_chosen(spell, query))

    var later = share
    proof join_is_right(done + earlier.spells, rows, later.spells, later.rows, terms)
    proof spells_are_inside(done + earlier.spells, rows, terms)
    if joined(earlier, later, interval) is some(spell) {
      earlier.spells.pop()
      later.spells[0] = spell
    }

    spec done += earlier.spells
    spec rows += later.rows
    lists.push(chosen_ones(replace(edit earlier, later).spells, query))
  }

  proof chosen_ones_are_spells(done + earlier.spells, rows, terms)
  lists.push(chosen_ones(earlier.spells, query))
  lists
}

fn chosen_ones(take spells: List<Spell>, query: Query) -> List<Spell> {
  claim result == (old spells).filter(spell => is_chosen(spell, query))

  spells.into_filtered(spell => {
    spell.to - spell.from >= query.min_seconds and query.range.overlaps(spell.from, spell.to)
  })
}

// A page's spells, and the pieces that they were made from.
data SearchedPage { findings: Findings, pieces: List<Piece> }

simd fn search_page(opened: Page, query: Query) -> SearchedPage fails Unreadable {
  spec terms = Terms { query, interval: opened.times.interval }
  claim if succeeds {
    result.findings.rows == opened.rows and result.findings.are_right(terms)
  }

  pieces = search.find_pieces(opened, query)
  spells = pieces.map(piece => spell_of(opened, piece))
  proof pieces_are_spells(opened, query, pieces, spells)
  findings = Findings {
    first: opened.label.first,
    last: opened.label.last,
    spells,
    has_row_in_range: opened.has_row_in(query.range),
    rows: proof_only(opened.rows),
  }

  SearchedPage { findings, pieces }
}

inline fn spell_of(opened: Page, piece: Piece) -> Spell fails Unreadable {
  proved require search.is_in_stretch(opened, piece.branch), search.points_inside(piece)
  claim if succeeds { rules.describes(result, opened.rows, span_of(piece.branch)) }

  // A checksum can't show that the trees were built from these readings, so this is checked.
  Branch { stretch, start, end } = piece.branch
  (lowest, highest) =
    opened.temperatures.bounds(start, end, piece.mildest, piece.peak) else fail :damaged
  Spell {
    from: Time(opened.time(stretch, start)),
    to: Time(opened.time(stretch, end - 1)),
    lowest: Temperature(Degrees.units(lowest)),
    highest: Temperature(Degrees.units(highest)),
  }
}

fn Findings.add(edit self, later: Findings, interval: Interval, query: ProofOnly<Query>) {
  spec terms = Terms { query, interval }
  proved require @are_right(terms), later.are_right(terms), is_before(@rows, later.rows)
  claim @rows == old @rows + later.rows and @are_right(terms)
  claim @pages == old @pages

  across = joined(self, later, interval)
  proof join_is_right(@spells, @rows, later.spells, later.rows, terms)
  if across is some(spell) { @spells[@spells.size - 1] = spell }
  @spells.extend(later.spells[Int(across is not none)..])
  (@first, @last) = (@first else later.first, later.last)
  @has_row_in_range = @has_row_in_range or later.has_row_in_range
  @rows = proof_only(@rows + later.rows)
}

// Returns the spell that's made of one run's last and the next run's first, if nothing parts them.
fn joined(earlier: Findings, later: Findings, interval: Interval) -> Spell? {
  before = try earlier.spells.last()
  after = try later.spells.first()
  if before.to != earlier.last or after.from != later.first { return none }
  if record.is_gap(after.from - before.to, interval) { return none }
  Spell {
    from: before.from,
    to: after.to,
    lowest: min(before.lowest, after.lowest),
    highest: max(before.highest, after.highest),
  }
}
