// Reads a whole log. A long one is packed into pages as it's read, and a long file on every core.

import cores
import io
import zone { Zone }
import ./logs { BadLine }
import ./page { Label, Packed, max_rows }
import ./record { Interval, Row, Time }
import ./spacing

const max_shares = 32
const byte_order_mark = "\u{feff}"

pub data Settings {
  missing_marks: List<Text>,
  local: Zone,
  interval: Interval?,        // What the store is expected to have. Without one, nothing is packed.
  is_finished: Bool = false,  // If it isn't, a last line with no ending is left out.
  share_size: Size = 1 << 20,
  page_rows: page.RowCount = max_rows,
}

// A log's rows, and what was noticed as they were read.
pub data Log {
  body: Body,
  suitable_steps: Int,    // At least this many rows follow another by a step that suits.
  unfinished_line: Int?,  // The number of a last line that was left out, since it had no ending.
}

// A log stays packed only if its rows are in order, and their usual spacing suits the interval.
pub type Body = packed(List<Packed>, Interval) | loose(List<Row>)

pub spec fn Log.rows(self) -> [Row] {
  match @body {
    :packed(pages, interval) => page.rows_of(pages, interval)
    :loose(rows) => rows
  }
}

// Packed pages may be saved with no merge, so they have to be in order already.
pub spec fn Log.is_sound(self) -> Bool {
  match @body {
    :packed(pages, _) => page.are_in_order(pages)
    :loose(_) => true
  }
}

type Piece = packed(Packed) | loose(List<Row>)

spec fn pages_of(pieces: [Piece]) -> [Packed] {
  pieces.flat_map(piece => if piece is :packed(packed) { [packed] } else { [] })
}

spec fn are_packed(pieces: [Piece]) -> Bool {
  every piece in pieces { piece is :packed(_) }
}

spec fn rows_of(pieces: [Piece], interval: Interval?) -> [Row] {
  pieces.flat_map(piece => match piece {
    :packed(packed) => page.rows_in(packed.bytes, packed.label, interval else 1)
    :loose(rows) => rows
  })
}

// Some of a log's lines. The number of a bad or unfinished line counts from the first of them.
data Share {
  pieces: List<Piece> = [],
  line_count: Int = 0,
  suitable_steps: Int = 0,
  bad: BadLine? = none,
  unfinished_line: Int? = none,
}

// Reads standard input if there's no path.
pub fn read(path: Path?, settings: Settings) -> Log {
  claim if succeeds { result.is_sound() }

  file = if path is some(name) {
    io.open(name)
  } else {
    io.open_stdin() else return join([read_share(io.stdin(), Int.max_value(), settings)], settings)
  }

  bounds = share_bounds(file, settings)
  if bounds.size < 2 {
    return join([read_share(file.into_reader(), Int.max_value(), settings)], settings)
  }

  join(cores.map(bounds, bound => read_between(file, bound, settings)), settings)
}

data CantStayPacked {}

data Progress { tally: Tally = Tally {}, size: Size = 0 }

// What's kept of a log whose pages have been written out.
pub data Streamed { labels: List<Label>, unfinished_line: Int? }

// Passes each page to `write`, with the size of those before it. Gives up and returns none if the
// log can't stay packed.
pub fn stream(
  file: io.File,
  settings: Settings,
  write: concurrent fn(Size, [u8]) fails io.Error,
) -> Streamed? {
  // The pages are in order and don't overlap, so a merge would have left their rows as they are.
  claim if succeeds and result is some(streamed) { are_in_order(streamed.labels) }

  done = cores.fold(
    share_bounds(file, settings),
    :in_order,
    Progress {},
    bounds => read_between(file, bounds, settings),
    (edit progress, take share) => {
      progress.tally.add(share)
      if not progress.tally.is_packed_in_order { fail CantStayPacked {} }
      for piece in share.pieces {
        :packed(packed) = piece else panic("the tally says that they're all packed")
        write(progress.size, packed.bytes)
        progress.size += packed.bytes.size
      }
    },
  ) catch CantStayPacked(_) {
    return none
  }

  if not done.tally.can_stay_packed() { return none }
  Streamed { labels: done.tally.labels, unfinished_line: done.tally.unfinished_line }
}

// A share has the lines that begin from start up to end, in a file that had this size.
data Bounds { start: Size, end: Size, size: Size }

fn share_bounds(file: io.File, settings: Settings) -> List<Bounds> {
  stat = file.stat()
  if stat.kind is not :file { return [] }

  // Where the clocks go back, a line's time depends on the lines above it.
  has_one_offset = record.offset_end(record.first_time, settings.local) == record.last_time
  size = Size(stat.size)
  count = if has_one_offset { (size / settings.share_size).clamp(1, max_shares) } else { 1 }

  // Only the first share looks for a header, so it has to reach the line where one could be.
  least = if count > 1 { first_line_end(file, size) } else { 0 }
  ends = List.filled_by(count, i => max(size * (i + 1) / count, least))
  List.filled_by(count, i => Bounds {
    start: if i == 0 { 0 } else { ends[i - 1] },
    end: ends[i],
    size,
  })
}

// Where the first line that isn't empty ends.
fn first_line_end(file: io.File, size: Size) -> Size {
  var input = file.reader(0, size)
  while input.read_line() is some(line) {
    if not line.trim().is_empty() { break }
  }

  input.position()
}

fn read_between(file: io.File, bounds: Bounds, settings: Settings) -> Share {
  at = max(bounds.start - 1, 0)
  var input = file.reader(at, bounds.size - at)
  if bounds.start > 0 { _ = input.read_until('\n') }
  read_share(input, bounds.end, settings)
}

fn read_share(take input: io.Reader, end: Int, settings: Settings) -> Share {
  var share = Share {}
  var reader = logs.Reader.new(
    settings.missing_marks,
    settings.local,
    settings.interval,
    is_at_start: input.position() == 0,
  )
  while input.position() < end and read_line(edit input) is some(line) {
    if not (line.has_ending or settings.is_finished) {
      share.unfinished_line = reader.leave_out(line.text) catch bad { return Share { bad } }
      break
    }

    reader.add_line(line.text) catch bad { return Share { bad } }
    input.skip(
      reader.add_similar_lines(input.buffered().first_items(max(end - input.position(), 0)))
    )
    while reader.rows.size >= settings.page_rows {
      share.add(reader.rows[..settings.page_rows], settings.interval)
      reader.drop_rows(settings.page_rows)
    }
  }

  // A log of less than a page is likely to be merged with stored rows, so it's left unpacked.
  is_short = share.pieces.is_empty() and end == Int.max_value()
  if not reader.rows.is_empty() {
    share.add(reader.rows, if is_short { none } else { settings.interval })
  }

  share.line_count = reader.line_number
  share
}

data Line { text: List<u8>, has_ending: Bool }

// Like `input.read_line`, but also says whether the line had an ending.
fn read_line(edit input: io.Reader) -> Line? {
  start = input.position()
  var text = try input.read_until('\n')
  has_ending = input.position() > start + text.size
  if has_ending and text.ends_with("\r") { text.truncate(text.size - 1) }
  if start == 0 and text.starts_with(byte_order_mark) { text.remove_range(0, byte_order_mark.size) }
  Line { text, has_ending }
}

simd fn Share.add(edit self, rows: [Row], expected: Interval?) {
  claim rows_of(@pieces, expected) == rows_of(old @pieces, expected) + rows

  if expected is some(interval) and record.is_in_order(rows) {
    @suitable_steps += spacing.count_suitable_steps(rows, interval)
    @pieces.push(:packed(page.pack(rows, interval)))
  } else {
    @pieces.push(:loose(rows))
  }
}

// What's known of a log from its shares so far.
type Tally {
  is_packed_in_order: Bool = true,
  labels: List<Label> = [],
  line_count: Int = 0,
  unfinished_line: Int? = none,
  row_count: Int = 0,
  suitable_steps: Int = 0,
}
  claim are_in_order(@labels)

spec fn are_in_order(labels: [Label]) -> Bool {
  every i in 1..labels.size { labels[i - 1].last < labels[i].first }
}

spec fn Tally.has_labels_of(self, pieces: [Piece]) -> Bool {
  are_packed(pieces) and @labels == pages_of(pieces).map(packed => packed.label)
}

fn Tally.add(edit self, share: Share) fails BadLine {
  claim if succeeds and @is_packed_in_order {
    old @is_packed_in_order
      and are_packed(share.pieces)
      and @labels == old @labels + pages_of(share.pieces).map(packed => packed.label)
  }

  if share.bad is some(bad) {
    fail BadLine { ..bad, line_number: @line_count + bad.line_number }
  }

  if share.unfinished_line is some(number) { @unfinished_line = @line_count + number }
  @line_count += share.line_count
  @suitable_steps += share.suitable_steps
  for done, piece in share.pieces {
    invariant if @is_packed_in_order {
      old @is_packed_in_order
        and are_packed(share.pieces[..done])
        and @labels == old @labels + pages_of(share.pieces[..done]).map(packed => packed.label)
    }

    if piece is :packed(packed)
        and not (@labels.last() is some(latest) and latest.last >= packed.label.first) {
      @labels.push(packed.label)
      @row_count += packed.label.rows
    } else {
      @is_packed_in_order = false
    }
  }
}

fn Tally.can_stay_packed(self) -> Bool {
  @is_packed_in_order and spacing.mostly_suit(@suitable_steps, @row_count)
}

fn join(take shares: List<Share>, settings: Settings) -> Log {
  spec all = (old shares).flat_map(share => share.pieces)
  claim if succeeds {
    result.is_sound() and result.rows() == rows_of(all, settings.interval)
  }

  var tally = Tally {}, pieces = List<Piece>()
  for done, share in take shares {
    invariant pieces == (old shares)[..done].flat_map(each => each.pieces)
    invariant if tally.is_packed_in_order { tally.has_labels_of(pieces) }

    tally.add(share)
    pieces.append(take share.pieces)
  }

  Tally { suitable_steps, unfinished_line, .. } = tally
  if settings.interval is some(interval) and tally.can_stay_packed() {
    pages = into_pages(pieces, proof_only(interval))
    return Log { body: :packed(pages, interval), suitable_steps, unfinished_line }
  }

  var rows = List<Row>()
  for done, piece in take pieces {
    invariant rows == rows_of(all[..done], settings.interval)

    match take piece {
      :packed(packed) =>
        packed.add_rows_to(edit rows, settings.interval else panic("it was packed"))
      :loose(more) => rows.append(more)
    }
  }

  Log { body: :loose(rows), suitable_steps, unfinished_line }
}

fn into_pages(take pieces: List<Piece>, interval: ProofOnly<Interval>) -> List<Packed> {
  claim result == pages_of(old pieces)
  claim page.rows_of(result, interval) == rows_of(old pieces, interval)

  var pages = List<Packed>()
  for piece in take pieces {
    :packed(packed) = take piece else panic("the tally says that they're all packed")
    pages.push(packed)
  }

  pages
}

// A log that's been cut where a store ends. The early rows have to be merged with the store's, but
// the later pages, which are of this interval, can be saved as they are.
pub data Split {
  early: List<Row>,
  later: [Packed],
  interval: Interval,
  suits_interval: Bool,  // If true, the spacing suits it whichever early rows are already stored.
}

// Every row up to the time is among the early ones.
pub fn Log.split_after(self, time: Time?, interval: Interval) -> Split {
  claim if succeeds {
    result.early + page.rows_of(result.later, interval) == @rows()
  }

  claim if succeeds and @is_sound() and result.later.size > 0 {
    record.is_rising(@rows())
      and page.are_in_order(result.later)
      and (if time is some(limit) {
        limit < result.later[0].label.first
      } else {
        result.early.is_empty()
      })
  }

  match @body {
    :loose(rows) => Split { early: rows, later: [], interval, suits_interval: false }
    :packed(pages, own) => {
      count = pages.partition_point(
        packed => own != interval or (time is some(limit) and packed.label.first <= limit)
      )
      var early = List<Row>()
      for done, packed in pages[..count] {
        invariant early == page.rows_of(pages[..done], own)

        packed.add_rows_to(edit early, own)
      }

      // The later rows are all new. They outvote the rest if most of them would suit even with all
      // of the log's unsuitable steps counted against them.
      later = pages[count..]
      later_rows = later.sum(packed => Int(packed.label.rows))
      suits_interval = spacing.mostly_suit(@suitable_steps - early.size, later_rows)

      proof if page.are_in_order(pages) { page.rows_rise(pages, own) }
      Split { early, later, interval, suits_interval }
    }
  }
}

// `stored` has to include every stored row that the early ones overlap.
pub fn Split.spacing_mismatch(take self, stored: [Row]) -> spacing.Mismatch? {
  if @suits_interval { return none }

  var rows = @early.take()
  for packed in @later { packed.add_rows_to(edit rows, @interval) }
  spacing.mismatch(rows, stored, @interval)
}
