// Records that several modules' tests use.

import crc
import random
import zone { Zone }
import ./logs
import ./page { Label, Packed }
import ./record { Degrees, Row, Temperature }

// Readings about a minute apart that wander by half a degree. One in `odds` is blank, and as many
// are lost.
pub fn wandering_rows(seed: Int, count: Size, odds: Size, max_lateness: Size = 4) -> List<Row> {
  var rng = random.new(seed), rows = List<Row>(), minute = 0, halves = 0
  for _ in 0..count {
    minute += if rng.below(odds) == 0 { 2 } else { 1 }
    halves += rng.below(3) - 1
    temperature: Temperature = Degrees.units(5000 * halves)
    time = 60 * minute + rng.below(max_lateness + 1)
    rows.push(Row { time, temperature: if rng.below(odds) == 0 { none } else { temperature } })
  }

  rows
}

// Flips one bit of a page, and mends its checksum to hide that.
pub fn forged(packed: Packed, bit: Size) -> Packed {
  var bytes = copy packed.bytes
  bytes[bit / 8] ^= u8(1) << (bit % 8)
  Packed { label: Label { ..packed.label, checksum: crc.crc32(0, bytes) }, bytes }
}

pub fn csv_of(rows: [Row], local: Zone = Zone.new_utc()) -> List<u8> {
  var writer = logs.Writer.new(0, local)
  for row in rows { writer.add(row) }
  writer.finish()
}
