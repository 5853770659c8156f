// Changes a store's file so that a power cut leaves either the old rows or the new ones.
//
// New pages usually go after the last batch, where nothing reads them until they're synced and the
// header is changed. Any other change replaces the whole file. So bytes that a header has vouched
// for never change, and a search needn't hold a lock.

import file_details
import io
import ./layout { Header }
import ./page { Packed, max_rows }
import ./record { Interval, Row }
import ./store { Store }

// The pages take the place of the store's from start up to end.
pub data Splice { start: Size, end: Size, pages: List<Packed> }

// The rows that the store will have, if its file has these contents now.
pub spec fn Splice.rows(self, history: Store, contents: [u8]) -> [Row] {
  require @start <= @end <= history.layout.entries.size

  history.rows_in(contents, history.layout.entries[..@start])
    + page.rows_of(@pages, history.layout.header.interval)
    + history.rows_in(contents, history.layout.entries[@end..])
}

// Waits for this run's turn to change the file, or returns none if it's missing.
pub fn open_in_turn(path: Path) -> io.File? {
  loop {
    file = io.open_to_write(path, create: false) catch io.Error { reason: :missing, .. } {
      return none
    }

    file.lock()

    // The run before this one may have replaced it.
    if io.stat(path) is some(named) and named.is_same_file(file.stat()) { return file }
  }
}

data AlreadyMade {}

// Returns false if another run has made the store first.
pub fn create(path: Path, pages: [Packed], interval: Interval) -> Bool {
  io.update(path, saved => {
    if saved is not none { fail AlreadyMade {} }
    store.encode(pages, interval)
  }) catch AlreadyMade(_) {
    return false
  }

  true
}

// Makes the splice, and adds the later pages at the end. The store has to come from `open_in_turn`.
pub fn apply(path: Path, history: Store, take splice: Splice, later: [Packed]) {
  proved require splice.start <= splice.end <= history.layout.entries.size
  proved require history.keeps_file_open()  // Or this run's turn would be over.

  // Either every stored page stays and the new ones follow, or the file is replaced by all the
  // rows.
  claim if succeeds { append returned _ or rewrite returned _ }
  claim before append(_, _, header, pages) {
    header == history.layout.header
      and (old splice).start == history.layout.entries.size
      and pages == (old splice).pages + later
  }

  claim before rewrite(_, pages, interval) {
    interval == history.interval() and every contents: List<u8> {
      if history.holds(contents) {
        page.rows_of(pages, interval)
          == (old splice).rows(history, contents) + page.rows_of(later, interval)
      }
    }
  }

  entries = history.layout.entries
  is_unchanged = splice.pages.is_empty() and later.is_empty()
  can_append = splice.start == entries.size and (is_unchanged or has_room_for_batch(history))
  if can_append and history.file() is some(file) and is_only_name(path, file) {
    return append(path, file, history.layout.header, splice.pages + later)
  }

  rewrite(path, all_pages(history, splice, later), history.interval())
}

fn all_pages(history: Store, take splice: Splice, later: [Packed]) -> List<Packed> {
  spec interval = history.layout.header.interval
  proved require splice.start <= splice.end <= history.layout.entries.size
  claim every contents: List<u8> {
    if succeeds and history.holds(contents) {
      page.rows_of(result, interval)
        == (old splice).rows(history, contents) + page.rows_of(later, interval)
    }
  }

  entries = history.layout.entries
  var pages = history.packed(entries[..splice.start])
  pages.append(take splice.pages)
  pages.append(history.packed(entries[splice.end..]))
  pages.extend(later)
  join_small_pages(pages, history.interval())
}

// A hard link may be a backup, which should keep its old contents. And a symbolic link's folder
// isn't the one that has to be synced.
fn is_only_name(path: Path, file: io.File) -> Bool {
  file_details.metadata_of(file).links == 1 and io.stat_no_follow(path)?.kind is some(:file)
}

// Each batch is likely to end in a small page, and too many of those would waste space and time.
fn has_room_for_batch(history: Store) -> Bool {
  2 * max_rows * history.layout.batch_count <= history.row_count()
}

fn append(path: Path, file: io.File, was: Header, pages: [Packed]) {
  // Nothing between the header and its end is written over or cut off.
  claim before io.File.write_at(_, at, bytes) {
    at >= was.end or (at == 0 and bytes.size == layout.header_size)
  }

  claim before io.File.resize(_, size) { size >= was.end }

  // A spare header is only cut off once the real one has been committed.
  claim before io.File.resize(_, size) { last commit(_, header) returned _ and header.end == size }

  // The header only changes once a batch has been written after the old end, and synced.
  claim before io.File.write_at(_, at, bytes) {
    at >= was.end
      or bytes == was.bytes()
      or ((any io.File.write_at(_, start, _) returned _ { start == was.end })
        and after io.File.write_at(_, _, _) returned _ { io.File.sync returned _ })
  }

  // When it succeeds, a header has been written, and nothing is left unsynced.
  claim if succeeds {
    (last io.File.write_at(_, at, _) returned _ and at == 0)
      and after io.File.write_at(_, _, _) returned _ { io.File.sync returned _ }
  }

  // An unfinished add's bytes may end in the only sound header, so that's put in place first.
  if file.size() > was.end {
    commit(file, was)
    file.resize(was.end)
  }

  var header = was, batch = List<u8>()
  if not pages.is_empty() {
    for packed in pages { batch.extend(packed.bytes) }
    batch.extend(header.add_batch(pages.map(packed => packed.label)))
    batch.extend(header.bytes())  // This is the spare.
    file.write_at(was.end, batch)
    file.sync()
  }

  // This is needed even with no new pages, in case an earlier run stopped before its syncs.
  commit(file, header)
  io.sync_parent(path)
  file.resize(header.end)
}

fn commit(file: io.File, header: Header) {
  file.write_at(0, header.bytes())
  file.sync()
}

fn rewrite(path: Path, pages: [Packed], interval: Interval) {
  io.save_with(
    path,
    add => store.write(pages, interval, add),
  ) catch io.Error { reason: :busy, .. } {
    // Another run set out to make the store, and holds its name until it sees that it's too late.
    // An update waits for that. It's only the second choice, as it has both files in memory.
    io.update(path, _ => store.encode(pages, interval))
  }
}

fn join_small_pages(take pages: List<Packed>, interval: Interval) -> List<Packed> {
  claim if succeeds {
    page.rows_of(result, interval) == page.rows_of(old pages, interval)
  }

  var joined = List<Packed>(), waiting = List<Row>()
  for done, packed in take pages {
    invariant page.rows_of(joined, interval) + waiting
      == page.rows_of((old pages)[..done], interval)

    if 2 * packed.label.rows < max_rows {
      packed.add_rows_to(edit waiting, interval)
    } else {
      joined.append(page.pack_all(waiting.take(), interval))
      joined.push(packed)
    }
  }

  joined.append(page.pack_all(waiting, interval))
  joined
}
