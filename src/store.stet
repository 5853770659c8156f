// Reads a store a page at a time, on every core. layout.stet describes the file.

import cores
import io
import ./layout { Entry, Header, Layout, header_size }
import ./legacy
import ./page { Packed, Page, Unreadable }
import ./record { Interval, Row }

// A core takes about this much at a time, and a store that's no larger isn't worth starting one
// for.
const share_size = 400_000

// The bytes are in memory if they came through a pipe, or were converted from version 1.
type Source = file(io.File) | memory(List<u8>)

pub type Store { pub readonly layout: Layout, pub readonly file_size: Size, source: Source }

// Returns the file of a store that has just these pages.
pub fn encode(pages: [Packed], interval: Interval) -> List<u8> {
  var header = Header { interval }
  directory = header.add_batch(pages.map(packed => packed.label))
  var out = header.bytes()
  out.reserve_exact(header.end - header_size)
  for packed in pages { out.extend(packed.bytes) }
  out.extend(directory)
  out
}

// Only the header and the directories are checked here. `scan` checks the rest.
pub fn Store.open(path: Path) -> Store { Store.of_file(io.open(path)) }

pub fn Store.of_file(take file: io.File) -> Store {
  stat = file.stat()
  if stat.kind is :file and file.read_exact(0, header_size) is some(start) {
    if Header.read(start) is some(header) {
      if header.end > stat.size { fail Unreadable.damaged }
      return Store.of(header, :file(file), stat.size)
    }
  }

  Store.of_bytes(file.read_all())
}

pub fn Store.of_bytes(take bytes: List<u8>) -> Store {
  file_size = bytes.size
  if Header.read(bytes) is none {
    (pages, interval) = legacy.read_as_pages(bytes.take())
    bytes = encode(pages, interval)
  }

  header = Header.read(bytes) else panic("it had a header, or has just been given one")
  if header.end > bytes.size { fail Unreadable.damaged }
  Store.of(header, :memory(bytes), file_size)
}

fn Store.of(header: Header, take source: Source, file_size: Size) -> Store {
  found = Layout.read(header, (start, end) => {
    var bytes = List.filled(end - start, u8(0))
    source.read(start, edit bytes)
    bytes
  })

  Store { layout: found, file_size, source }
}

fn Source.read(self, at: Size, edit into: [u8]) {
  match self {
    :memory(bytes) => into.copy_from(bytes[at..at + into.size])
    :file(file) => if file.read_at(at, edit into) < into.size { fail Unreadable.damaged }
  }
}

pub fn Store.interval(self) -> Interval { @layout.header.interval }

pub fn Store.row_count(self) -> Size { @layout.entries.sum(entry => Int(entry.label.rows)) }

pub fn Store.reading_count(self) -> Size { @layout.entries.sum(entry => Int(entry.label.readings)) }

// Checks every page, whether or not `add` needs it, so that any damage refuses the store. The pages
// are shared out in runs, and each run is added to its own copy of `empty`.
pub fn Store.scan<T: Copy + Owned>(
  self,
  empty: T,
  add: pure fn(edit T, Page) fails Unreadable,
) -> List<T> {
  entries = @layout.entries
  share_pages = max(entries.size.ceil_div(@layout.header.end.ceil_div(share_size)), 1)
  cores.map(entries.chunks(share_pages).list(), share => {
    var total = copy empty
    @each_page(share, opened => add(edit total, opened))
    total
  })
}

pub fn Store.check_rows(self) { _ = @scan(true, (edit _, opened) => opened.check_rows()) }

pub fn Store.each_page(self, entries: [Entry], visit: fn(Page) fails Unreadable) {
  var buffer = List.filled(entries.max_by(entry => entry.label.size)?.label.size else 0, u8(0))
  for entry in entries {
    @source.read(entry.at, edit buffer[..entry.label.size])
    visit(Page.open(buffer[..entry.label.size], entry.label, @interval()))
  }
}

pub fn Store.rows(self, entries: [Entry]) -> List<Row> {
  var rows = List<Row>()
  @each_page(entries, opened => opened.add_rows_to(edit rows))
  rows
}
