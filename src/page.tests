import ./samples { forged, wandering_rows }

fn unpacked(packed: Packed, interval: Interval) -> List<Row> {
  var rows = List<Row>()
  packed.add_rows_to(edit rows, interval)
  rows
}

test "the format, worked by hand" {
  rows = [
    Row { time: 5, temperature: 0.0001 },
    Row { time: 65, temperature: 0.0002 },
    Row { time: 70, temperature: none },
  ]

  bytes = pack(rows, 60).bytes
  expect bytes.size == 41 and bytes[..7] == [2, 4, 3, 1, 10, 130, 1]
  expect bytes[7..13] == [2, 1, 1, 0, 0, 0] and bytes.le64(13) == 0b110
  expect bytes.le64(21) == 0b10_1010 and bytes[29..31] == [0, 0]
  expect bytes.le64(31) == 0b10_1100 and bytes[39..] == [1, 0]
}

test "a full page reads back, from a clock that's steady or late" {
  rows = wandering_rows(1, max_rows, 100, each(0, 4))
  expect unpacked(pack(rows, 60), 60) == rows
}

test "reading a page back notices any change to a row" {
  rows = wandering_rows(3, 70, 20, each(0, 4))
  packed = pack(rows, 60)
  expect reads_back(packed.bytes, packed.label, 60, rows)
  expect not reads_back(packed.bytes, packed.label, 60, rows[..69])
  for at, row in rows {
    filled: Temperature? = if row.temperature is none { 0 } else { none }
    for changed in [
      Row { ..row, time: row.time + 1 },
      Row { ..row, temperature: 99 },
      Row { ..row, temperature: filled },
    ] {
      expect not reads_back(packed.bytes, packed.label, 60, rows[..at] + [changed] + rows[at + 1..])
    }
  }
}

test "a page has a row in a range exactly if one of its times is in it" {
  rows = wandering_rows(5, 40, 8, each(0, 4))
  packed = pack(rows, 60)
  opened = Page.open(packed.bytes, packed.label, 60)
  for since in -70..packed.label.last + 70 {
    for seconds in [1, 2, 59, 60, 130, 10_000] {
      until = since + seconds
      expect opened.has_row_in(Range { since, until }) == rows.any(row => since <= row.time < until)
    }
  }
}

test "a page that doesn't match its label is refused" {
  packed = pack(wandering_rows(1, 10, 100), 60)
  label = packed.label
  wrong = each(
    Label { ..label, first: 0 },
    Label { ..label, last: label.first },
    Label { ..label, rows: 11 },
    Label { ..label, readings: 0 },
    Label { ..label, checksum: 0 },
  )

  expect unpacked(Packed { ..packed, label: wrong }, 60) fails :damaged
}

test "a forged page that opens has rows in order, split at every gap and nowhere else" {
  packed = pack(wandering_rows(2, 70, 20, each(0, 4)), 60)
  for bit in 0..8 * packed.bytes.size {
    changed = forged(packed, bit)
    page = Page.open(changed.bytes, changed.label, 60) catch _ { continue }
    rows = unpacked(changed, 60)
    expect record.is_in_order(rows) and page.stretches == record.stretches(rows, 60)
  }
}

test "stretches that were cut for another interval are refused" {
  rows = [0, 61, 200, 260].map(time => Row { time, temperature: 7 })
  for (cut_for, is_sound) in [(30, false), (60, true), (90, true), (100, false)] {
    var bytes = List<u8>()
    stretches = record.stretches(rows, cut_for)
    write_parts(rows, stretches, 60, edit bytes)
    label = Label { ..pack(rows, 60).label, checksum: crc.crc32(0, bytes) }
    expect (Page.open(bytes, label, 60) succeeds) == is_sound
  }
}

test "temperatures at the very ends of the range read back" {
  rows = [
    Row { time: 0, temperature: -499.9999 },
    Row { time: 60, temperature: 0 },
    Row { time: 120, temperature: 499.9999 },
  ]
  expect unpacked(pack(rows, 60), 60) == rows
}

test "a temperature outside the range is refused" {
  var bytes = List<u8>()
  planes.write([0, 1, each(-5_000_000, 5_000_000)], edit bytes)
  var input = cursor.new(bytes)
  expect not is_in_range(Planes.read(edit input, 3) else panic("it has just been written"))
}
