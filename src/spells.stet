// Finds a store's spells, by searching each page and joining the pieces that meet between pages.

import ./page { Page, Unreadable, checked_temperature, checked_time }
import ./record { Interval, Temperature, Time }
import ./search { Query }
import ./store { Store }

pub data Spell { from: Time, to: Time, lowest: Temperature, highest: Temperature }

// The spells in a run of pages, whose rows go from `first` to `last`. A spell at either end is kept
// however short it is, since it may go on in the next run.
type Findings { first: Time? = none, last: Time? = none, spells: List<Spell> = [] }

// The spells come in several lists, since there may be too many to be worth copying into one.
pub fn find(store: Store, query: Query) -> List<List<Spell>> {
  claim if succeeds {
    every list in result {
      every spell in list { spell.to - spell.from >= query.min_seconds }
    }
  }

  interval = store.interval()
  var shares =
    store.scan(Findings {}, (edit share, opened) => share.add(search_page(opened, query), interval))

  for i in 1..shares.size {
    if joined(shares[i - 1], shares[i], interval) is some(spell) {
      shares[i - 1].spells.pop()
      shares[i].spells[0] = spell
    }
  }

  var lists = List<List<Spell>>()
  for share in take shares {
    lists.push(
      (take share.spells).into_filtered(spell => spell.to - spell.from >= query.min_seconds)
    )
  }

  lists
}

simd fn search_page(opened: Page, query: Query) -> Findings fails Unreadable {
  spells = search.find_pieces(opened, query).map(piece => {
    // A checksum can't show that the trees were built from these readings, so this is checked.
    (lowest, highest) = opened.temperatures.bounds(
      piece.branch.start, piece.branch.end, piece.mildest, piece.peak,
    ) else fail Unreadable.damaged
    Spell {
      from: checked_time(opened.time(piece.branch.stretch, piece.branch.start)),
      to: checked_time(opened.time(piece.branch.stretch, piece.branch.end - 1)),
      lowest: checked_temperature(lowest),
      highest: checked_temperature(highest),
    }
  })

  Findings { first: opened.label.first, last: opened.label.last, spells }
}

fn Findings.add(edit self, later: Findings, interval: Interval) {
  across = joined(self, later, interval)
  if across is some(spell) { @spells[@spells.size - 1] = spell }
  @spells.extend(later.spells[Int(across is not none)..])
  (@first, @last) = (@first else later.first, later.last)
}

// Returns the spell that's made of one run's last and the next run's first, if nothing parts them.
fn joined(earlier: Findings, later: Findings, interval: Interval) -> Spell? {
  before = try earlier.spells.last()
  after = try later.spells.first()
  if before.to != earlier.last or after.from != later.first { return none }
  if record.is_gap(after.from - before.to, interval) { return none }
  Spell {
    from: before.from,
    to: after.to,
    lowest: min(before.lowest, after.lowest),
    highest: max(before.highest, after.highest),
  }
}
