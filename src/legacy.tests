import leb128
import ./cartesian
import ./planes
import ./samples { wandering_rows }

// Writes a store as version 1 of the program did.
fn encode(rows: [Row], interval: Interval, version: u8 = 1) -> List<u8> {
  stretches = record.stretches(rows, interval)
  var out = concat([layout.magic, [version]])
  leb128.put(edit out, u64(interval))
  leb128.put(edit out, u64(stretches.size))
  for stretch in stretches {
    leb128.put(edit out, u64(2 * (stretch.end - stretch.start) + Int(stretch.is_blank)))
  }

  column.write(rows.map(row => column.Value(row.time)), interval, edit out)
  var latest: planes.Value = 0
  temperatures = rows.map(row => {
    if row.temperature is some(temperature) { latest = planes.Value(temperature.units) }
    latest
  })

  column.write(temperatures.map(units => column.Value(units)), 0, edit out)
  _ = cartesian.write(temperatures, stretches, :lowest, edit out)
  _ = cartesian.write(temperatures, stretches, :highest, edit out)
  out.put_le32(crc.crc32(0, out))
  out
}

fn rows_of(file: [u8]) -> List<Row> {
  (pages, interval) = read_as_pages(file)
  var rows = List<Row>()
  for packed in pages { packed.add_rows_to(edit rows, interval) }
  rows
}

test "the format, worked by hand" {
  file = encode(
    [
      Row { time: 0, temperature: 0.0002 },
      Row { time: 60, temperature: 0.0001 },
      Row { time: 120, temperature: none },
    ],
    60,
  )

  expect file[..6] == "SPELLS".bytes and file[6..11] == [1, 60, 2, 4, 3]
  expect file[11..18] == [0, 1, 0, 2, 1, 1, 0b001]
  expect file.le64(18) == 0b10_1100 and file.le64(26) == 0b10_1010
  expect file.size == 38
}

test "any rows read back" (given: List<Row>, interval: Interval) {
  var rows = given.sorted_by(row => row.time)
  rows.dedup_by(row => row.time)
  expect rows_of(encode(rows, interval)) == rows
}

test "a long record reads back" {
  rows = wandering_rows(1, max_rows + 3000, 100)
  expect rows_of(encode(rows, 60)) == rows
}

test "a store that's cut short or has a flipped bit is refused" {
  file = encode(wandering_rows(1, 150, 20), 60)
  for at in 0..file.size {
    expect rows_of(file[..at]) fails :damaged
    for bit in 0..8 {
      var changed = copy file
      changed[at] ^= u8(1) << bit
      expect rows_of(changed) fails :damaged
    }
  }
}

test "another version's store is refused" {
  expect rows_of(encode([], 60, version: 3)) fails :unknown_version
}
