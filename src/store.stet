// Reads a store a page at a time, on every core. layout.stet describes the file.

import cores
import io
import ./layout { Entry, Header, Layout, header_size }
import ./legacy
import ./page { Packed, Page, Unreadable }
import ./record { Interval, Row }
import ./source { Source, part_of }

// A core takes about this much at a time, so a smaller store starts no other core.
const share_size = 400_000

pub type Store {
  pub readonly layout: Layout,
  pub readonly file_size: Size,
  largest_page: Size,
  source: Source,
}

// Passes `add` the file of a store that has just these pages.
pub fn write<E>(pages: [Packed], interval: Interval, add: fn([u8]) fails E) {
  var header = Header { interval }
  directory = header.add_batch(pages.map(packed => packed.label))
  add(header.bytes())
  for packed in pages { add(packed.bytes) }
  add(directory)
}

pub fn encode(pages: [Packed], interval: Interval) -> List<u8> {
  var out = List<u8>()
  write(pages, interval, bytes => out.extend(bytes))
  out
}

// Only the header and the directories are checked here. `scan` checks the rest.
pub fn Store.open(path: Path) -> Store {
  claim never uses files except [files.read, io.File.lock]
  claim every contents: List<u8> {
    if succeeds and io.holds(path.display(), contents) { result.is_checked(contents) }
  }

  Store.of_file(io.open(path)) catch Unreadable(:damaged) {
    // An add may have been writing the header, so look again once it has finished.
    file = io.open(path)
    if file.stat().kind is not :file { fail Unreadable.damaged }
    file.lock(shared: true)
    Store.of_file(file)
  }
}

// Whether the layout is the one in this file, and its header and directories have the right
// checksums. A file of version 1 has one checksum for all of it.
spec fn Store.is_checked(self, file: [u8]) -> Bool {
  (@layout.header.is_of(file) and @layout.has_directories_of(file)) or legacy.is_intact(file)
}

// Returns none if the store can't be opened, for whatever reason, which adding to it will find.
pub fn peek_interval(path: Path) -> Interval? {
  Store.open(path).interval() catch _ { none }
}

pub fn Store.of_file(take file: io.File) -> Store {
  claim never uses files except [files.read]
  claim if succeeds { result.keeps_file_open() }
  claim every contents: List<u8> {
    if succeeds and io.holds(old file.name, contents) { result.is_checked(contents) }
  }

  stat = file.stat()
  if stat.kind is :file and file.read_exact(0, header_size) is some(start) {
    if Header.read(start) is some(header) {
      if header.end > stat.size { fail Unreadable.damaged }
      return Store.of(header, :file(file), header.end)
    }
  }

  Store.of_bytes(file.read_all(), file)
}

pub fn Store.of_bytes(take bytes: List<u8>, take origin: io.File? = none) -> Store {
  claim if succeeds { result.is_checked(old bytes) }

  file_size = bytes.size
  if (Header.read(bytes) else Header.read_spare(bytes.last_items(header_size), file_size))
      is some(header) {
    if header.end > file_size { fail Unreadable.damaged }
    return Store.of(header, :memory(bytes, origin), header.end)
  }

  (pages, interval) = legacy.read_as_pages(bytes.take())
  converted = encode(pages, interval)
  header = Header.read(converted) else panic("it has just been written")
  Store.of(header, :memory(converted, origin), file_size)
}

fn Store.of(header: Header, take bytes: Source, file_size: Size) -> Store {
  claim if succeeds { result.layout.header == header }
  claim every contents: List<u8> {
    if succeeds and (old bytes).holds(contents) { result.layout.has_directories_of(contents) }
  }

  found = Layout.read(header, bytes)
  largest_page = found.entries.max_by(entry => entry.label.size)?.label.size else 0
  Store { layout: found, file_size, largest_page, source: bytes }
}

pub spec fn Store.holds(self, contents: [u8]) -> Bool { @source.holds(contents) }

// The pages that a file with these contents has at the entries.
pub spec fn pages_in(contents: [u8], entries: [Entry]) -> [Packed] {
  claim result.size == entries.size
  claim every i in 0..entries.size { result[i] == page_in(contents, entries[i]) }

  entries.map(entry => page_in(contents, entry))
}

pub spec fn page_in(contents: [u8], entry: Entry) -> Packed {
  Packed { label: entry.label, bytes: part_of(contents, entry.at, entry.label.size) }
}

pub spec fn Store.rows_in(self, contents: [u8], entries: [Entry]) -> [Row] {
  page.rows_of(pages_in(contents, entries), @layout.header.interval)
}

pub proof fn rows_are_within(history: Store, contents: [u8], entries: [Entry]) {
  require layout.are_in_order(entries)
  claim record.is_rising(history.rows_in(contents, entries))
  claim every row in history.rows_in(contents, entries) {
    entries.size > 0 and entries[0].label.first <= row.time <= entries[entries.size - 1].label.last
  }

  page.rows_rise(pages_in(contents, entries), history.layout.header.interval)
}

// A lock ends when its file is closed, so this says whether one lasts as long as the store.
pub spec fn Store.keeps_file_open(self) -> Bool { @source is :file(_) | :memory(_, some(_)) }

// Returns none if the store isn't being read straight from its file.
pub fn Store.file(self) -> read io.File? {
  if @source is :file(file) { file } else { none }
}

pub fn Store.interval(self) -> Interval { @layout.header.interval }

pub fn Store.row_count(self) -> Size { @layout.entries.sum(entry => Int(entry.label.rows)) }

pub fn Store.reading_count(self) -> Size { @layout.entries.sum(entry => Int(entry.label.readings)) }

// Cuts the pages into runs, for a core to take one at a time.
pub fn Store.shares(self) -> List<[Entry]> {
  claim result.flat_map(share => share) == @layout.entries
  claim every share in result { share.size > 0 and layout.are_in_order(share) }
  claim every i in 1..result.size {
    result[i - 1][result[i - 1].size - 1].label.last < result[i][0].label.first
  }

  entries = @layout.entries
  share_pages = max(entries.size.ceil_div(@layout.header.end.ceil_div(share_size)), 1)
  shares = entries.chunks(share_pages).list()
  proof layout.parts_are_in_order(shares)
  shares
}

// Checks every page, whether or not `add` needs it, so that any damage refuses the store. The pages
// are shared out in runs, and each run is added to its own copy of `empty`.
pub fn Store.scan<T: Copy + Owned>(
  self,
  empty: T,
  add: pure fn(edit T, Page) fails Unreadable,
) -> List<T> {
  cores.map(@shares(), share => {
    var total = copy empty
    @each_page(share, opened => add(edit total, opened))
    total
  })
}

pub fn Store.check_pages(self) {
  _ = @scan(true, (edit _, _) => {})
}

pub fn Store.each_page(self, entries: [Entry], visit: fn(Page) fails Unreadable) {
  var buffer = @page_buffer()
  for entry in entries {
    @load(entry, edit buffer)
    visit(Page.open(buffer[..entry.label.size], entry.label, @interval()))
  }
}

// It's the same size for any entries, so that a core reuses its memory for each share.
pub fn Store.page_buffer(self) -> List<u8> { List.filled(@largest_page, u8(0)) }

// Reads a page's bytes into the start of the buffer.
pub fn Store.load(self, entry: Entry, edit buffer: [u8]) {
  claim every contents: List<u8> {
    if succeeds and @holds(contents) {
      entry.label.size <= buffer.size
        and buffer[..entry.label.size] == part_of(contents, entry.at, entry.label.size)
    }
  }

  @source.read(entry.at, edit buffer[..entry.label.size])
}

pub fn Store.rows(self, entries: [Entry]) -> List<Row> {
  claim every contents: List<u8> {
    if succeeds and @holds(contents) { result == @rows_in(contents, entries) }
  }

  var rows = List<Row>(), buffer = @page_buffer()
  for done, entry in entries {
    invariant every contents: List<u8> {
      if @holds(contents) { rows == @rows_in(contents, entries[..done]) }
    }

    @load(entry, edit buffer)
    Page.open(buffer[..entry.label.size], entry.label, @interval()).add_rows_to(edit rows)
  }

  rows
}

pub fn Store.packed(self, entries: [Entry]) -> List<Packed> {
  claim every contents: List<u8> {
    if succeeds and @holds(contents) { result == pages_in(contents, entries) }
  }

  var pages = List<Packed>()
  for entry in entries {
    pages.push(Packed { label: entry.label, bytes: @source.bytes(entry.at, entry.label.size) })
  }

  pages
}
