import crc
import ./samples { wandering_rows }

fn encoded(rows: [Row], interval: Interval) -> List<u8> {
  encode(page.pack_all(rows, interval), interval)
}

fn rows_of(file: [u8]) -> List<Row> {
  store = Store.of_bytes(file)
  store.rows(store.layout.entries)
}

test "the format, worked by hand" {
  file = encoded([Row { time: 5, temperature: 1 }, Row { time: 65, temperature: none }], 60)
  expect file.size == 93 and file[..7] == concat(["SPELLS", [2]])
  expect file.le32(7) == 60 and file.le64(11) == 93
  expect file.le32(19) == crc.crc32(0, file[61..]) and file.le32(23) == crc.crc32(0, file[..23])
  expect file.le64(61) == 5 and file.le64(69) == 65 and file[77..85] == [2, 0, 1, 0, 34, 0, 0, 0]
  expect file.le32(85) == crc.crc32(0, file[27..61]) and file.le32(89) == 1
}

test "any rows read back" (given: List<Row>, interval: Interval) {
  var rows = given.sorted_by(row => row.time)
  rows.dedup_by(row => row.time)
  expect rows_of(encoded(rows, interval)) == rows
}

test "a long record reads back" {
  rows = wandering_rows(1, 2 * page.max_rows + 1, 100)
  expect rows_of(encoded(rows, 60)) == rows
}

// Each page has 50 rows and a batch of its own.
fn in_batches(rows: [Row]) -> List<u8> {
  var header = Header { interval: 60 }, batches = List<u8>()
  for packed in page.pack_all(rows, 60, 50) {
    batches.extend(packed.bytes + header.add_batch([packed.label]))
  }

  header.bytes() + batches
}

test "a store that's cut short or has a flipped bit is refused" {
  rows = wandering_rows(1, 150, 20)
  file = in_batches(rows)
  expect rows_of(file) == rows
  for at in 0..file.size {
    expected = if at < layout.magic.size { Unreadable.not_a_store } else { :damaged }
    expect refusal(file[..at]) == expected
    for bit in 0..8 {
      var changed = copy file
      changed[at] ^= u8(1) << bit
      expect refusal(changed) == expected
    }
  }
}

test "a torn header is made good by the spare" {
  rows = wandering_rows(1, 100, 20)
  (before, after) = (in_batches(rows[..50]), in_batches(rows))
  expect rows_of(concat([before[..header_size], after[header_size..], after[..header_size]]))
    == rows[..50]
  expect rows_of(concat([
    after[..20],
    before[20..header_size],
    after[header_size..],
    after[..header_size],
  ])) == rows
}

test "pages that are out of order are refused" {
  rows = wandering_rows(1, 100, 20)
  expect refusal(in_batches(rows[..50] + rows[49..])) == :damaged
}

test "a label that ends before it begins is refused" {
  var file = encoded([Row { time: 5, temperature: 1 }, Row { time: 65, temperature: none }], 60)
  file.store_le64(61, 66)
  file.store_le32(19, crc.crc32(0, file[61..]))
  file.store_le32(23, crc.crc32(0, file[..23]))
  expect refusal(file) == :damaged
}

test "another version's store is refused" {
  var file = encoded([], 60)
  file[6] = 3
  file.store_le32(23, crc.crc32(0, file[..23]))
  expect refusal(file) == :unknown_version
}

fn refusal(file: [u8]) -> Unreadable? {
  _ = Store.of_bytes(file).scan(true, (edit _, _) => {}) catch Unreadable(reason) { return reason }
  none
}
