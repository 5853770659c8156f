// Where things are in a store's file. It starts with a header, whose numbers have their lowest byte
// first:
//
//   7 bytes   "SPELLS", and then the format's version
//   4 bytes   the interval in seconds
//   8 bytes   where the last batch ends
//   4 bytes   the CRC-32 of all the batches' directories
//   4 bytes   the CRC-32 of the above
//
// Then come the batches, oldest first. A batch is some pages (page.stet) and their directory, which
// has each page's label and then 4 bytes that count them. A label has its page's CRC-32, so the
// header vouches for every byte up to its end. Any after that are from an add that never finished.
//
// While an add changes the header, a spare copy follows the last batch, in case that write is torn.

import crc
import ./page { Label, RowCount, Unreadable, checked_time }
import ./record { Interval }
import ./source { Source, part_of }

pub const magic = "SPELLS"
pub const header_size = 27
const version = 2
const label_size = 28
const count_size = 4

pub data Header { interval: Interval, end: Size = header_size, checksum: u32 = 0 }

// A page, and where it starts in the file.
pub data Entry { label: Label, at: Size }

pub type Layout {
  pub readonly header: Header,
  pub readonly entries: List<Entry>,
  pub readonly batch_count: Size,
  batches: ProofOnly<List<Batch>>,
}
  claim are_in_order(@entries)
  // The entries are those in the directories, whose checksum is the header's,
  claim @entries == @batches.flat_map(batch => batch.entries)
  claim crc.crc32_of(0, @batches.flat_map(batch => batch.directory)) == @header.checksum
  // and every byte from the header up to its end is in a page or in a directory.
  claim fill(@batches, header_size, @header.end)

type Batch { start: Size, entries: List<Entry>, directory_at: Size, directory: List<u8> }
  claim @directory.size == label_size * @entries.size + count_size
  claim every number, entry in @entries { is_label(entry.label, @directory, label_size * number) }
  claim follow_on(@entries, @start, @directory_at)

// Whether the pages lie end to end.
spec fn follow_on(entries: [Entry], start: Int, end: Int) -> Bool {
  start == (entries.first()?.at else end) and every i in 0..entries.size {
    entries[i].at + entries[i].label.size == (entries.get(i + 1)?.at else end)
  }
}

spec fn fill(batches: [Batch], start: Int, end: Int) -> Bool {
  start == (batches.first()?.start else end) and every i in 0..batches.size {
    batches[i].directory_at + batches[i].directory.size == (batches.get(i + 1)?.start else end)
  }
}

spec fn is_label(label: Label, directory: [u8], at: Int) -> Bool {
  0 <= at <= directory.size - label_size
    and label.first == Int.wrap(directory.load_le64(at))
    and label.last == Int.wrap(directory.load_le64(at + 8))
    and label.rows == directory.load_le16(at + 16)
    and label.readings == directory.load_le16(at + 18)
    and label.size == directory.load_le32(at + 20)
    and label.checksum == directory.load_le32(at + 24)
}

pub spec fn Layout.has_directories_of(self, file: [u8]) -> Bool { are_in(@batches, file) }

spec fn are_in(batches: [Batch], file: [u8]) -> Bool {
  every batch in batches {
    batch.directory == part_of(file, batch.directory_at, batch.directory.size)
  }
}

// Whether the file starts with this header and its right checksum, or has it as its spare.
pub spec fn Header.is_of(self, file: [u8]) -> Bool {
  @is_start_of(file) or (file.size == @end + header_size and @is_start_of(file[@end..]))
}

pub spec fn Header.is_start_of(self, bytes: [u8]) -> Bool {
  bytes.size >= header_size
    and bytes[6] == version
    and bytes.load_le32(7) == @interval
    and bytes.load_le64(11) == @end
    and bytes.load_le32(19) == @checksum
    and bytes.load_le32(23) == crc.crc32_of(0, bytes[..23])
}

pub spec fn are_in_order(entries: [Entry]) -> Bool {
  every i in 1..entries.size { entries[i - 1].label.last < entries[i].label.first }
}

pub proof fn parts_are_in_order(parts: [[Entry]]) {
  require are_in_order(parts.flat_map(part => part)), every part in parts { part.size > 0 }
  decreases parts.size
  claim every i in 1..parts.size {
    parts[i - 1][parts[i - 1].size - 1].label.last < parts[i][0].label.first
  }

  if parts.size > 1 {
    earlier = parts[..parts.size - 1]
    parts_are_in_order(earlier)
  }
}

pub fn Header.bytes(self) -> List<u8> {
  var out = concat([magic, [version]])
  out.put_le32(u32(@interval))
  out.put_le_i64(@end)
  out.put_le32(@checksum)
  out.put_le32(crc.crc32(0, out))
  out
}

// Returns none if a store has no sound header, as one of version 1 hasn't.
pub fn Header.read(start: [u8]) -> Header? fails Unreadable {
  claim if succeeds and result is some(header) { header.is_start_of(start) }

  if not start.starts_with(magic) { fail :not_a_store }
  if start.size < header_size or start[6] == 1 { return none }
  if start.load_le32(23) != crc.crc32(0, start[..23]) { return none }
  if start[6] != version { fail :unknown_version }
  Header {
    interval: Interval.of(start.load_le32(7)) else fail :damaged,
    end: Size.of(start.load_le64(11)) else fail :damaged,
    checksum: start.load_le32(19),
  }
}

// Reads the spare header from the last bytes of a file, if it has one.
pub fn Header.read_spare(last_bytes: [u8], file_size: Int) -> Header? {
  header = try (Header.read(last_bytes) catch _ { none })
  if header.end + header_size == file_size { header } else { none }
}

// Takes in a new batch at the end, and returns the directory that has to follow its pages.
pub fn Header.add_batch(edit self, labels: [Label]) -> List<u8> {
  if labels.is_empty() { return [] }

  var directory = List<u8>()
  for label in labels {
    directory.put_le_i64(label.first)
    directory.put_le_i64(label.last)
    directory.put_le16(u16(label.rows))
    directory.put_le16(label.readings)
    directory.put_le32(label.size)
    directory.put_le32(label.checksum)
    @end += label.size
  }

  directory.put_le32(u32(labels.size))
  @end += directory.size
  @checksum = crc.crc32(@checksum, directory)
  directory
}

// Follows the directories back from the end.
pub fn Layout.read(header: Header, file: Source) -> Layout {
  claim if succeeds { result.header == header }
  claim every contents: List<u8> {
    if succeeds and file.holds(contents) { result.has_directories_of(contents) }
  }

  var batches = List<Batch>(), at = header.end
  while at != header_size {
    invariant at == (batches.last()?.start else header.end)

    count = file.bytes(step_back(at, count_size), count_size).load_le32(0)
    size = label_size * Int(count) + count_size
    directory_at = step_back(at, size)
    batch = Batch.of(file.bytes(directory_at, size), count, directory_at)
    at = batch.start
    batches.push(batch)
  }

  batches.reverse()
  Layout.of(header, batches)
}

fn Layout.of(header: Header, batches: [Batch]) -> Layout fails Unreadable {
  proved require fill(batches, header_size, header.end)
  claim if succeeds { result.header == header and result.batches == batches }

  var entries = List<Entry>(), checksum = u32(0)
  for done, batch in batches {
    invariant checksum == crc.crc32_of(0, batches[..done].flat_map(each => each.directory))

    entries.extend(batch.entries)
    checksum = crc.crc32(checksum, batch.directory)
  }

  is_in_order = every i in 1..entries.size { entries[i - 1].label.last < entries[i].label.first }
  if checksum != header.checksum or not is_in_order { fail :damaged }
  Layout { header, entries, batch_count: batches.size, batches: proof_only(batches) }
}

fn Batch.of(take directory: List<u8>, count: u32, directory_at: Size) -> Batch fails Unreadable {
  proved require directory.size == label_size * count + count_size
  claim if succeeds {
    result.directory == old directory and result.directory_at == directory_at
  }

  labels = List.filled_by(count, number => read_label(directory, label_size * number))
  start = step_back(directory_at, Size.of(labels.sum(label => Int(label.size))) else fail :damaged)
  var entries = List<Entry>(), at = start
  entries.reserve(count)
  for number, label in labels {
    invariant entries.size == number, every i in 0..number { entries[i].label == labels[i] }
    invariant at == start + labels[..number].sum(each => Int(each.size))
    invariant follow_on(entries, start, at)

    entries.push(Entry { label, at })
    at += label.size
  }

  Batch { start, entries, directory_at, directory }
}

fn step_back(at: Size, size: Size) -> Size fails Unreadable {
  if at - size < header_size { fail :damaged }
  at - size
}

fn read_label(directory: [u8], at: Size) -> Label fails Unreadable {
  claim if succeeds { is_label(result, directory, at) }

  first = checked_time(Int.wrap(directory.load_le64(at)))
  last = checked_time(Int.wrap(directory.load_le64(at + 8)))
  if first > last { fail :damaged }
  Label {
    first,
    last,
    rows: RowCount.of(directory.load_le16(at + 16)) else fail :damaged,
    readings: directory.load_le16(at + 18),
    size: directory.load_le32(at + 20),
    checksum: directory.load_le32(at + 24),
  }
}
