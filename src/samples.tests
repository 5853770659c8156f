// Records, logs and settings that several modules' tests use.

import crc
import random
import zone { Zone }
import ./export
import ./intake { Settings }
import ./page { Label, Packed, RowCount }
import ./record { Degrees, Interval, Row, Temperature, Time }

// Readings about a minute apart that wander by half a degree. One in `odds` is blank, and as many
// are lost.
pub fn wandering_rows(seed: Int, count: Size, odds: Size, max_lateness: Size = 4) -> List<Row> {
  var rng = random.new(seed), rows = List<Row>(), minute = 0, halves = 0
  for _ in 0..count {
    minute += if rng.below(odds) == 0 { 2 } else { 1 }
    halves += rng.below(3) - 1
    temperature: Temperature = Degrees.units(5000 * halves)
    time = 60 * minute + rng.below(max_lateness + 1)
    rows.push(Row { time, temperature: if rng.below(odds) == 0 { none } else { temperature } })
  }

  rows
}

pub fn readings_in(rows: [Row]) -> Int { rows.count(row => row.temperature is not none) }

// Flips one bit of a page, and mends its checksum to hide that.
pub fn forged(packed: Packed, bit: Size) -> Packed {
  var bytes = copy packed.bytes
  bytes[bit / 8] ^= u8(1) << (bit % 8)
  Packed { label: Label { ..packed.label, checksum: crc.crc32(0, bytes) }, bytes }
}

pub fn csv_of(rows: [Row], local: Zone = Zone.new_utc()) -> List<u8> {
  var writer = export.Writer.new(0, local)
  for row in rows { writer.add(row) }
  writer.finish()
}

// By default a log is in UTC, and has a row a minute. Small sizes cut a short one into many parts.
pub fn settings_with(
  share_size: Size = 1 << 20,
  page_rows: RowCount = page.max_rows,
  interval: Interval? = 60,
  take local: Zone = Zone.new_utc(),
) -> Settings {
  Settings { missing_marks: [], local, interval, share_size, page_rows }
}

// A line with its ending, and the row that it was written from.
pub data Line { text: List<u8>, row: Row? = none }

// A log that should be accepted, of a reading each minute.
pub data GoodLog { mark: List<u8>, lines: List<Line> }

pub fn GoodLog.new(seed: Int, row_count: Size) -> GoodLog {
  var rng = random.new(seed), lines = List<Line>()
  ending = pick("\n|\r\n", edit rng)
  while rng.below(2) == 0 { lines.push(empty_line(ending, edit rng)) }
  if rng.below(2) == 0 {
    lines.push(Line { text: concat([header(edit rng), ending]) })
  }

  for minute, wandering in wandering_rows(seed, row_count, 10) {
    row = Row { ..wandering, time: Time(60 * minute) }
    plain = csv_of([row]).utf8_lossy().trim_suffix("\n")
    text = if rng.below(6) == 0 { " {plain.replace(",", ",\"")}\"" } else { plain }
    lines.push(Line { text: concat([text, ending]), row })
    if rng.below(6) == 0 { lines.push(empty_line(ending, edit rng)) }
  }

  GoodLog { mark: if rng.below(4) == 0 { [0xef, 0xbb, 0xbf] } else { [] }, lines }
}

fn empty_line(ending: Str, edit rng: random.Rng) -> Line {
  Line { text: concat([pick("| \t", edit rng), ending]) }
}

// Each ? becomes a byte that isn't ASCII, as a letter or a sign is in a Windows code page.
fn header(edit rng: random.Rng) -> List<u8> {
  forms =
    "time,temperature|\"Time\",\"Heat,\r°C\"|time,temperature (?C)|\"?poque\",\"?C\"|????,??? 1"
  var text = pick(forms, edit rng).into_bytes()
  for edit byte in text {
    if byte == '?' { byte = u8(128 + rng.below(128)) }
  }

  text
}

pub fn GoodLog.bytes(self) -> List<u8> { @mark + @lines.flat_map(line => line.text) }

pub fn GoodLog.rows(self) -> List<Row> { @lines.filter_map(line => line.row) }

// The rows of the lines that are complete in the log's first bytes, and the number of a line that
// they cut off, unless they have only white space of it.
pub fn GoodLog.cut(self, size: Size) -> (List<Row>, Int?) {
  if 0 < size < @mark.size { return ([], 1) }
  var rows = List<Row>(), left = max(size - @mark.size, 0)
  for index, line in @lines {
    if left < line.text.size {
      return (rows, if line.text[..left].trim().is_empty() { none } else { index + 1 })
    }

    if line.row is some(row) { rows.push(row) }
    left -= line.text.size
  }

  (rows, none)
}

pub fn pick(choices: Str, edit rng: random.Rng) -> Text {
  all = choices.split('|').list()
  all[rng.below(all.size)]
}
