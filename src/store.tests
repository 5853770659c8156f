import ./samples { forged, wandering_rows }

test "the format, worked by hand" {
  file = encode(
    [
      Row { time: 0, temperature: 0.0002 },
      Row { time: 60, temperature: 0.0001 },
      Row { time: 120, temperature: none },
    ],
    60,
  )

  expect file[..6] == "SPELLS".bytes and file[6..11] == [1, 60, 2, 4, 3]
  expect file[11..18] == [0, 1, 0, 2, 1, 1, 0b001]
  expect file.le64(18) == 0b10_1100 and file.le64(26) == 0b10_1010
  expect file.size == 38
}

test "any rows read back" (given: List<Row>, interval: Interval) {
  var rows = given.sorted_by(row => row.time)
  rows.dedup_by(row => row.time)
  expect Store.open(encode(rows, interval)).rows() == rows
}

test "a long record reads back" {
  rows = wandering_rows(1, 3000, 100)
  expect Store.open(encode(rows, 60)).rows() == rows
}

test "a store that's cut short or has a flipped bit is refused" {
  file = encode(wandering_rows(1, 150, 20), 60)
  for at in 0..file.size {
    expected = if at < magic.size { Unreadable.not_a_store } else { :damaged }
    expect refusal(file[..at]) == expected
    for bit in 0..8 {
      var changed = copy file
      changed[at] ^= u8(1) << bit
      expect refusal(changed) == expected
    }
  }
}

test "another version's store is refused" {
  expect refusal(forged(encode([], 60), 8 * magic.size + 1)) == :unknown_version
}

fn refusal(file: [u8]) -> Unreadable? {
  _ = Store.open(file) catch e { return e }
  none
}
