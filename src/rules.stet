// What a search has to return, in terms of plain rows. These are rules 1 to 4 of NOTES.md.

import ./record { Interval, Row }
import ./search { Query }
import ./spells { Spell }

// What was asked for, of a store with this interval.
pub spec data Terms { query: Query, interval: Interval }

// The rows from start up to end.
pub spec data Span { start: Int, end: Int }

// Whether these are all the spells in the rows that last long enough and have a reading in the
// range, once each and in order.
pub spec fn Terms.are_spells(self, spells: [Spell], rows: [Row]) -> Bool {
  opaque

  (every spell in spells {
    @is_spell(spell, rows)
      and spell.to - spell.from >= @query.min_seconds
      and @is_in_range(rows, spell.from, spell.to)
  })
    and (every span: Span {
      if @is_run(rows, span)
          and @lasts(rows, span)
          and @is_in_range(rows, rows[span.start].time, rows[span.end - 1].time) {
        is_listed(spells, rows, span)
      }
    })
    and are_in_order(spells)
}

// Part of rule 4: a range that has every row asks for just the spells that last long enough.
pub proof fn whole_range_drops_nothing(terms: Terms, spells: [Spell], rows: [Row], span: Span) {
  require every row in rows {
    terms.query.range.since <= row.time < terms.query.range.until
  }

  require record.is_rising(rows), terms.are_spells(spells, rows)
  require terms.is_run(rows, span), terms.lasts(rows, span)
  claim is_listed(spells, rows, span)
}

pub spec fn Terms.is_spell(self, spell: Spell, rows: [Row]) -> Bool {
  opaque

  any span: Span { @is_run(rows, span) and describes(spell, rows, span) }
}

// Whether the rows all meet the threshold with no gap among them, and no more can be added.
pub spec fn Terms.is_run(self, rows: [Row], span: Span) -> Bool {
  0 <= span.start < span.end <= rows.size
    and (every index in span.start..span.end { @meets(rows, index) })
    and (every index in span.start + 1..span.end { @goes_on(rows, index) })
    and not @goes_on(rows, span.start)
    and not @goes_on(rows, span.end)
}

pub spec fn Terms.meets(self, rows: [Row], index: Int) -> Bool {
  0 <= index < rows.size
    and rows[index].temperature is some(degrees)
    and @query.is_met_by(degrees.units)
}

// Whether the row is in the same spell as the one before it.
pub spec fn Terms.goes_on(self, rows: [Row], index: Int) -> Bool {
  @meets(rows, index - 1)
    and @meets(rows, index)
    and 2 * (rows[index].time - rows[index - 1].time) < 3 * @interval
}

pub spec fn Terms.lasts(self, rows: [Row], span: Span) -> Bool {
  0 <= span.start < span.end <= rows.size
    and rows[span.end - 1].time - rows[span.start].time >= @query.min_seconds
}

// Whether any of the rows from one time to the other is in the range.
pub spec fn Terms.is_in_range(self, rows: [Row], from: Int, to: Int) -> Bool {
  any row in rows {
    from <= row.time <= to and @query.range.since <= row.time < @query.range.until
  }
}

// Whether the spell has the times of the rows, and their lowest and highest readings.
pub spec fn describes(spell: Spell, rows: [Row], span: Span) -> Bool {
  has_times(spell, rows, span)
    and (every index in span.start..span.end {
      rows[index].temperature is some(degrees) and spell.lowest <= degrees <= spell.highest
    })
    and (any index in span.start..span.end { rows[index].temperature == spell.lowest })
    and (any index in span.start..span.end { rows[index].temperature == spell.highest })
}

pub spec fn has_times(spell: Spell, rows: [Row], span: Span) -> Bool {
  0 <= span.start < span.end <= rows.size
    and spell.from == rows[span.start].time
    and spell.to == rows[span.end - 1].time
}

pub spec fn is_listed(spells: [Spell], rows: [Row], span: Span) -> Bool {
  any spell in spells { has_times(spell, rows, span) }
}

pub spec fn are_in_order(spells: [Spell]) -> Bool {
  every j in 0..spells.size {
    every i in 0..j { spells[i].to < spells[j].from }
  }
}
