// Finds a store's spells, by searching each page and joining the pieces that meet between pages.

part proofs/pieces

import ./page { Page, Unreadable }
import ./record { Degrees, Interval, Row, Temperature, Time }
import ./rules { Span, Terms }
import ./search { Branch, Piece, Query }
import ./store { Store }

pub data Spell { from: Time, to: Time, lowest: Temperature, highest: Temperature }

// The spells in a run of pages, whose rows go from `first` to `last`. A spell at either end is kept
// however short it is, since it may go on in the next run.
type Findings {
  first: Time? = none,
  last: Time? = none,
  spells: List<Spell> = [],
  rows: ProofOnly<List<Row>> = proof_only([]),
}

spec fn Findings.are_right(self, terms: Terms) -> Bool {
  @first == @rows.first()?.time and @last == @rows.last()?.time and are_found(@spells, @rows, terms)
}

spec fn are_found(spells: [Spell], rows: [Row], terms: Terms) -> Bool {
  opaque

  record.is_rising(rows)
    and (every spell in spells { terms.is_spell(spell, rows) })
    and (every span: Span {
      if terms.is_run(rows, span)
          and (terms.lasts(rows, span) or span.start == 0 or span.end == rows.size) {
        rules.is_listed(spells, rows, span)
      }
    })
    and rules.are_in_order(spells)
}

// The spells come in several lists, since there may be too many to be worth copying into one.
pub fn find(store: Store, query: Query) -> List<List<Spell>> {
  claim if succeeds {
    every list in result {
      every spell in list { spell.to - spell.from >= query.min_seconds }
    }
  }

  interval = store.interval()
  var shares =
    store.scan(Findings {}, (edit share, opened) => share.add(search_page(opened, query), interval))

  for i in 1..shares.size {
    if joined(shares[i - 1], shares[i], interval) is some(spell) {
      shares[i - 1].spells.pop()
      shares[i].spells[0] = spell
    }
  }

  var lists = List<List<Spell>>()
  for share in take shares {
    lists.push(
      (take share.spells).into_filtered(spell => spell.to - spell.from >= query.min_seconds)
    )
  }

  lists
}

simd fn search_page(opened: Page, query: Query) -> Findings fails Unreadable {
  spec terms = Terms { query, interval: opened.times.interval }
  claim if succeeds { result.rows == opened.rows and result.are_right(terms) }

  pieces = search.find_pieces(opened, query)
  spells = pieces.map(piece => spell_of(opened, piece))
  proof pieces_are_spells(opened, query, pieces, spells)
  Findings {
    first: opened.label.first,
    last: opened.label.last,
    spells,
    rows: proof_only(opened.rows),
  }
}

inline fn spell_of(opened: Page, piece: Piece) -> Spell fails Unreadable {
  proved require search.is_in_stretch(opened, piece.branch), search.points_inside(piece)
  claim if succeeds { rules.describes(result, opened.rows, span_of(piece.branch)) }

  // A checksum can't show that the trees were built from these readings, so this is checked.
  Branch { stretch, start, end } = piece.branch
  (lowest, highest) =
    opened.temperatures.bounds(start, end, piece.mildest, piece.peak) else fail :damaged
  prove every index in start..end {
    opened.rows[index].temperature?.units == opened.temperatures.value(index)
  }

  prove opened.rows[piece.mildest].temperature is not none
  prove opened.rows[piece.peak].temperature is not none
  Spell {
    from: Time(opened.time(stretch, start)),
    to: Time(opened.time(stretch, end - 1)),
    lowest: Temperature(Degrees.units(lowest)),
    highest: Temperature(Degrees.units(highest)),
  }
}

fn Findings.add(edit self, later: Findings, interval: Interval) {
  across = joined(self, later, interval)
  if across is some(spell) { @spells[@spells.size - 1] = spell }
  @spells.extend(later.spells[Int(across is not none)..])
  (@first, @last) = (@first else later.first, later.last)
}

// Returns the spell that's made of one run's last and the next run's first, if nothing parts them.
fn joined(earlier: Findings, later: Findings, interval: Interval) -> Spell? {
  before = try earlier.spells.last()
  after = try later.spells.first()
  if before.to != earlier.last or after.from != later.first { return none }
  if record.is_gap(after.from - before.to, interval) { return none }
  Spell {
    from: before.from,
    to: after.to,
    lowest: min(before.lowest, after.lowest),
    highest: max(before.highest, after.highest),
  }
}
