// Where things are in a store's file. It starts with a header, whose numbers have their lowest byte
// first:
//
//   7 bytes   "SPELLS", and then the format's version
//   4 bytes   the interval in seconds
//   8 bytes   where the last batch ends
//   4 bytes   the CRC-32 of all the batches' directories
//   4 bytes   the CRC-32 of the above
//
// Then come the batches, oldest first. A batch is some pages (page.stet) and their directory, which
// has each page's label and then 4 bytes that count them. A label has its page's CRC-32, so the
// header vouches for every byte up to its end. Any after that are from an add that never finished.
//
// While an add changes the header, a spare copy follows the last batch, in case that write is torn.

import crc
import ./page { Label, RowCount, Unreadable, checked_time }
import ./record { Interval }

pub const magic = "SPELLS"
pub const header_size = 27
const version = 2
const label_size = 28
const count_size = 4

pub data Header { interval: Interval, end: Size = header_size, checksum: u32 = 0 }

// A page, and where it starts in the file.
pub data Entry { label: Label, at: Size }

pub type Layout {
  pub readonly header: Header,
  pub readonly entries: List<Entry>,
  pub readonly batch_count: Size,
}
  claim are_in_order(@entries)

pub spec fn are_in_order(entries: [Entry]) -> Bool {
  every i in 1..entries.size { entries[i - 1].label.last < entries[i].label.first }
}

pub proof fn parts_are_in_order(parts: [[Entry]]) {
  require are_in_order(parts.flat_map(part => part)), every part in parts { part.size > 0 }
  decreases parts.size
  claim every i in 1..parts.size {
    parts[i - 1][parts[i - 1].size - 1].label.last < parts[i][0].label.first
  }

  if parts.size > 1 {
    earlier = parts[..parts.size - 1]
    head = earlier.flat_map(part => part)
    whole = parts.flat_map(part => part)
    prove whole == head + parts[parts.size - 1]
    prove head == parts[..parts.size - 2].flat_map(part => part) + parts[parts.size - 2]
    prove whole[head.size - 1].label.last < whole[head.size].label.first
    prove every i in 0..head.size { head[i] == whole[i] }
    parts_are_in_order(earlier)
  }
}

pub fn Header.bytes(self) -> List<u8> {
  var out = concat([magic, [version]])
  out.put_le32(u32(@interval))
  out.put_le_i64(@end)
  out.put_le32(@checksum)
  out.put_le32(crc.crc32(0, out))
  out
}

// Returns none if a store has no sound header, as one of version 1 hasn't.
pub fn Header.read(start: [u8]) -> Header? fails Unreadable {
  if not start.starts_with(magic) { fail :not_a_store }
  if start.size < header_size or start[6] == 1 { return none }
  if start.load_le32(23) != crc.crc32(0, start[..23]) { return none }
  if start[6] != version { fail :unknown_version }
  Header {
    interval: Interval.of(start.load_le32(7)) else fail :damaged,
    end: Size.of(start.load_le64(11)) else fail :damaged,
    checksum: start.load_le32(19),
  }
}

// Reads the spare header from the last bytes of a file, if it has one.
pub fn Header.read_spare(last_bytes: [u8], file_size: Int) -> Header? {
  header = try (Header.read(last_bytes) catch _ { none })
  if header.end + header_size == file_size { header } else { none }
}

// Takes in a new batch at the end, and returns the directory that has to follow its pages.
pub fn Header.add_batch(edit self, labels: [Label]) -> List<u8> {
  if labels.is_empty() { return [] }

  var directory = List<u8>()
  for label in labels {
    directory.put_le_i64(label.first)
    directory.put_le_i64(label.last)
    directory.put_le16(u16(label.rows))
    directory.put_le16(label.readings)
    directory.put_le32(label.size)
    directory.put_le32(label.checksum)
    @end += label.size
  }

  directory.put_le32(u32(labels.size))
  @end += directory.size
  @checksum = crc.crc32(@checksum, directory)
  directory
}

// Follows the directories back from the end. `read` gives the bytes between two offsets.
pub fn Layout.read<E>(header: Header, read: fn(Size, Size) -> List<u8> fails E) -> Layout
    fails E | Unreadable {
  var entries = List<Entry>(), directories = List<List<u8>>(), at = header.end
  while at != header_size {
    count = read(step_back(at, count_size), at).load_le32(0)
    directory = read(step_back(at, label_size * Int(count) + count_size), at)
    at -= directory.size
    entries.reserve(count)
    for number in reverse 0..Int(count) {
      label = read_label(directory.chunk(number, label_size))
      at = step_back(at, label.size)
      entries.push(Entry { label, at })
    }

    directories.push(directory)
  }

  var checksum = u32(0)
  for directory in reverse directories { checksum = crc.crc32(checksum, directory) }
  entries.reverse()
  is_in_order = every i in 1..entries.size { entries[i - 1].label.last < entries[i].label.first }
  if checksum != header.checksum or not is_in_order { fail Unreadable.damaged }
  Layout { header, entries, batch_count: directories.size }
}

fn step_back(at: Size, size: Size) -> Size fails Unreadable {
  if at - size < header_size { fail :damaged }
  at - size
}

fn read_label(bytes: [u8]) -> Label fails Unreadable {
  Label {
    first: checked_time(Int.wrap(bytes.load_le64(0))),
    last: checked_time(Int.wrap(bytes.load_le64(8))),
    rows: RowCount.of(bytes.load_le16(16)) else fail :damaged,
    readings: bytes.load_le16(18),
    size: bytes.load_le32(20),
    checksum: bytes.load_le32(24),
  }
}
