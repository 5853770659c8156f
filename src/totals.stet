// Totals a store's spells by period, from one search and the notes that it takes of each page.

import zone { Zone }
import ./page { Page }
import ./periods { Period, Scheme }
import ./record { Time }
import ./runs { Run }
import ./search { Piece, Query }
import ./spells { Noted }
import ./store { Store }
import ./unbroken { Outline }

pub data Total { period: Period, spells: Size, readings: Readings, time: Size, recorded: Size }
  where time <= recorded

// How many readings there are, and the times of the first and the last.
pub data Readings { count: Size = 0, first: Time? = none, last: Time? = none }

// The readings of a piece that are in the period with this number.
data Portion { period: Size, first: Time, last: Time, count: Size }

// What's kept of each page as it's searched.
data Note { outline: Outline<List<Run>>, portions: List<Portion> }

pub fn of_store(store: Store, query: Query, scheme: Scheme, local: Zone) -> List<Total> {
  entries = store.layout.entries
  if entries.is_empty() { return [] }

  among =
    periods.between(entries[0].label.first, entries[entries.size - 1].label.last, scheme, local)
  Noted { found, notes } =
    spells.find_noting(store, query, (opened, pieces) => note_of(opened, pieces, among))
  listed = found.lists.flat_map(list => list.map(spell => Run { from: spell.from, to: spell.to }))

  in_spells = runs.divide(listed, among)
  readings = count_readings(notes, listed, among.size)
  var outlines = List<Outline<List<Run>>>()
  for note in take notes { outlines.push(take note.outline) }
  recorded = runs.divide(unbroken.joined(outlines, store.interval()), among)
  List.filled_by(among.size, i => Total {
    period: among[i],
    spells: in_spells[i].runs,
    readings: readings[i],
    time: in_spells[i].seconds,
    recorded: recorded[i].seconds,
  })
}

fn note_of(opened: Page, pieces: [Piece], among: [Period]) -> Note {
  Note { outline: unbroken.runs_in(opened), portions: portions_of(opened, pieces, among) }
}

// Cuts the pieces where periods start and end, and leaves out what's between two seasons.
fn portions_of(opened: Page, pieces: [Piece], among: [Period]) -> List<Portion> {
  var portions = List<Portion>()
  portions.reserve(pieces.size)
  var number = among.partition_point(period => period.end <= opened.label.first)
  for piece in pieces {
    var rest = piece.branch
    while rest.start < rest.end and among.get(number) is some(period) {
      start = opened.first_row_from(rest.stretch, rest.start, rest.end, period.start)
      end = opened.first_row_from(rest.stretch, rest.start, rest.end, period.end)
      if start < end {
        portions.push(Portion {
          period: number,
          first: Time(opened.time(rest.stretch, start)),
          last: Time(opened.time(rest.stretch, end - 1)),
          count: end - start,
        })
      }

      rest.start = end
      if end < rest.end { number += 1 }
    }
  }

  portions
}

// A portion only counts if its spell turned out to be long enough to be listed.
fn count_readings(notes: [Note], listed: [Run], period_count: Size) -> List<Readings> {
  var counts = List.filled(period_count, Readings {}), next: Size = 0
  for note in notes {
    for portion in note.portions {
      while next < listed.size and listed[next].to < portion.first { next += 1 }
      if next == listed.size or portion.first < listed[next].from { continue }

      edit readings = counts[portion.period]
      readings.count += portion.count
      (readings.first, readings.last) = (readings.first else portion.first, portion.last)
    }
  }

  counts
}
