// Finds a store's spells, by searching each page and joining the pieces that meet between pages.

import ./page { Page, Unreadable, checked_temperature, checked_time }
import ./record { Interval, Temperature, Time }
import ./search { Query }
import ./store { Store }

pub data Spell { from: Time, to: Time, lowest: Temperature, highest: Temperature }

// The spells in a run of pages, whose rows go from `first` to `last`. A spell at either end is kept
// however short it is, since it may go on in the next run.
type Findings { first: Time? = none, last: Time? = none, spells: List<Spell> = [] }

pub fn find(store: Store, query: Query) -> List<Spell> {
  claim if succeeds {
    every spell in result { spell.to - spell.from >= query.min_seconds }
  }

  interval = store.interval()
  shares =
    store.scan(Findings {}, (edit share, opened) => share.add(search_page(opened, query), interval))

  var all = Findings {}
  all.spells.reserve_exact(shares.sum(share => share.spells.size))
  for share in shares { all.add(share, interval) }
  (take all.spells).into_filtered(spell => spell.to - spell.from >= query.min_seconds)
}

simd fn search_page(opened: Page, query: Query) -> Findings fails Unreadable {
  spells = search.find_pieces(opened, query).map(piece => {
    mildest = checked_temperature(opened.temperatures.get(piece.mildest))
    peak = checked_temperature(opened.temperatures.get(piece.peak))
    Spell {
      from: checked_time(opened.time(piece.branch.stretch, piece.branch.start)),
      to: checked_time(opened.time(piece.branch.stretch, piece.branch.end - 1)),
      lowest: min(mildest, peak),
      highest: max(mildest, peak),
    }
  })

  Findings { first: opened.label.first, last: opened.label.last, spells }
}

fn Findings.add(edit self, later: Findings, interval: Interval) {
  last_row = @last
  var joined = 0
  if edit @spells.last() is some(spell) and later.spells.first() is some(next) {
    are_neighbors = spell.to == last_row and next.from == later.first
    if are_neighbors and not record.is_gap(next.from - spell.to, interval) {
      spell.to = next.to
      spell.lowest = min(spell.lowest, next.lowest)
      spell.highest = max(spell.highest, next.highest)
      joined = 1
    }
  }

  @spells.extend(later.spells[joined..])
  (@first, @last) = (@first else later.first, later.last)
}
