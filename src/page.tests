import ./samples { forged, wandering_rows }

fn unpacked(packed: Packed, interval: Interval) -> List<Row> {
  var rows = List<Row>()
  packed.add_rows_to(edit rows, interval)
  rows
}

test "the format, worked by hand" {
  rows = [
    Row { time: 5, temperature: 0.0001 },
    Row { time: 65, temperature: 0.0002 },
    Row { time: 70, temperature: none },
  ]

  bytes = pack(rows, 60).bytes
  expect bytes.size == 41 and bytes[..7] == [2, 4, 3, 1, 10, 130, 1]
  expect bytes[7..13] == [2, 1, 1, 0, 0, 0] and bytes.le64(13) == 0b110
  expect bytes.le64(21) == 0b10_1010 and bytes[29..31] == [0, 0]
  expect bytes.le64(31) == 0b10_1100 and bytes[39..] == [1, 0]
}

test "a full page reads back, from a clock that's steady or late" {
  rows = wandering_rows(1, max_rows, 100, each(0, 4))
  expect unpacked(pack(rows, 60), 60) == rows
}

test "a page that doesn't match its label is refused" {
  packed = pack(wandering_rows(1, 10, 100), 60)
  label = packed.label
  wrong = each(
    Label { ..label, first: 0 },
    Label { ..label, last: 0 },
    Label { ..label, rows: 11 },
    Label { ..label, readings: 0 },
    Label { ..label, checksum: 0 },
  )

  expect unpacked(Packed { ..packed, label: wrong }, 60) fails :damaged
}

test "the quick check of a forged page agrees with reading its rows" {
  packed = pack(wandering_rows(2, 70, 20, each(0, 4)), 60)
  for bit in 0..8 * packed.bytes.size {
    changed = forged(packed, bit)
    page = Page.open(changed.bytes, changed.label, 60) catch _ { continue }
    page.check_rows() catch _ {
      expect page.each_row(_ => {}) fails :damaged
      continue
    }

    page.each_row(_ => {})
  }
}
