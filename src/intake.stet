// Reads a whole log. A long one is packed into pages as it's read, and a long file on every core.

import cores
import io
import zone { Zone }
import ./logs { BadLine }
import ./page { Label, Packed, max_rows }
import ./record { Interval, Row, Time }

const max_shares = 32

pub data Settings {
  missing_marks: List<Text>,
  local: Zone,
  interval: Interval?,  // What the store is expected to have. Without one, nothing is packed.
  share_size: Size = 1 << 20,
  page_rows: page.RowCount = max_rows,
}

// A log stays packed only if its rows are in order, and their usual spacing suits the interval.
pub type Log = packed(List<Packed>, Interval) | loose(List<Row>)

type Piece = packed(Packed) | loose(List<Row>)

// Some of a log's lines. The number of a bad line counts from the first of them.
data Share {
  pieces: List<Piece> = [],
  line_count: Int = 0,
  suitable_steps: Int = 0,
  bad: BadLine? = none,
}

// Reads standard input if there's no path.
pub fn read(path: Path?, settings: Settings) -> Log {
  file = if path is some(name) {
    io.open(name)
  } else {
    io.open_stdin() else return join([read_share(io.stdin(), Int.max_value(), settings)], settings)
  }

  bounds = share_bounds(file, settings)
  if bounds.size < 2 {
    return join([read_share(file.into_reader(), Int.max_value(), settings)], settings)
  }

  join(cores.map(bounds, bound => read_between(file, bound, settings)), settings)
}

data CantStayPacked {}

data Progress { tally: Tally = Tally {}, labels: List<Label> = [], size: Size = 0 }

// Passes each page to `write`, with the size of those before it, and returns their labels. Gives up
// and returns none if the log can't stay packed.
pub fn stream(
  file: io.File,
  settings: Settings,
  write: concurrent fn(Size, [u8]) fails io.Error,
) -> List<Label>? {
  done = cores.fold(
    share_bounds(file, settings),
    :in_order,
    Progress {},
    bounds => read_between(file, bounds, settings),
    (edit progress, take share) => {
      progress.tally.add(share)
      if not progress.tally.is_packed_in_order { fail CantStayPacked {} }
      for piece in share.pieces {
        :packed(packed) = piece else panic("the tally says that they're all packed")
        write(progress.size, packed.bytes)
        progress.size += packed.bytes.size
        progress.labels.push(packed.label)
      }
    },
  ) catch CantStayPacked(_) {
    return none
  }

  if done.tally.can_stay_packed() { done.labels } else { none }
}

// A share has the lines that begin from start up to end, in a file that had this size.
data Bounds { start: Size, end: Size, size: Size }

fn share_bounds(file: io.File, settings: Settings) -> List<Bounds> {
  stat = file.stat()
  if stat.kind is not :file { return [] }

  // Where the clocks go back, a line's time depends on the lines above it.
  has_one_offset = record.offset_end(record.first_time, settings.local) == record.last_time
  size = Size(stat.size)
  count = if has_one_offset { (size / settings.share_size).clamp(1, max_shares) } else { 1 }
  List.filled_by(count, i => Bounds { start: size * i / count, end: size * (i + 1) / count, size })
}

fn read_between(file: io.File, bounds: Bounds, settings: Settings) -> Share {
  at = max(bounds.start - 1, 0)
  var input = file.reader(at, bounds.size - at)
  if bounds.start > 0 { _ = input.read_until('\n') }
  read_share(input, bounds.end, settings)
}

fn read_share(take input: io.Reader, end: Int, settings: Settings) -> Share {
  var share = Share {}
  var reader =
    logs.Reader.new(settings.missing_marks, settings.local, is_at_start: input.position() == 0)
  while input.position() < end and input.read_line() is some(line) {
    reader.add_line(line) catch bad { return Share { bad } }
    input.skip(
      reader.add_similar_lines(input.buffered().first_items(max(end - input.position(), 0)))
    )
    while reader.rows.size >= settings.page_rows {
      share.add(reader.rows[..settings.page_rows], settings.interval)
      reader.drop_rows(settings.page_rows)
    }
  }

  // A log of less than a page is likely to be merged with stored rows, so it's left unpacked.
  is_short = share.pieces.is_empty() and end == Int.max_value()
  if not reader.rows.is_empty() {
    share.add(reader.rows, if is_short { none } else { settings.interval })
  }

  share.line_count = reader.line_number
  share
}

simd fn Share.add(edit self, rows: [Row], expected: Interval?) {
  if expected is some(interval) and record.is_in_order(rows) {
    @suitable_steps += record.count_suitable_steps(rows, interval)
    @pieces.push(:packed(page.pack(rows, interval)))
  } else {
    @pieces.push(:loose(rows))
  }
}

// What's known of a log from its shares so far.
type Tally {
  is_packed_in_order: Bool = true,
  latest: Time? = none,
  line_count: Int = 0,
  row_count: Int = 0,
  suitable_steps: Int = 0,
}

fn Tally.add(edit self, share: Share) fails BadLine {
  if share.bad is some(bad) {
    fail BadLine { ..bad, line_number: @line_count + bad.line_number }
  }

  @line_count += share.line_count
  @suitable_steps += share.suitable_steps
  for piece in share.pieces {
    if piece is :packed(packed) and not (@latest is some(latest) and latest >= packed.label.first) {
      @latest = packed.label.last
      @row_count += packed.label.rows
    } else {
      @is_packed_in_order = false
    }
  }
}

// If most of the steps suit the interval, so does the median one.
fn Tally.can_stay_packed(self) -> Bool { @is_packed_in_order and 2 * @suitable_steps > @row_count }

fn join(take shares: List<Share>, settings: Settings) -> Log {
  var tally = Tally {}
  for share in shares { tally.add(share) }

  var pages = List<Packed>(), rows = List<Row>()
  for share in take shares {
    for piece in take share.pieces {
      match take piece {
        :packed(packed) if tally.can_stay_packed() => pages.push(packed)
        :packed(packed) =>
          packed.add_rows_to(edit rows, settings.interval else panic("it was packed"))
        :loose(more) => rows.append(more)
      }
    }
  }

  if settings.interval is some(interval) and tally.can_stay_packed() {
    :packed(pages, interval)
  } else {
    :loose(rows)
  }
}

// Returns rows and then pages of that interval, which together are the log. Every row up to the
// time is among the former.
pub fn Log.split_after(self, time: Time?, interval: Interval) -> (List<Row>, [Packed]) {
  match self {
    :loose(rows) => (rows, [])
    :packed(pages, own) => {
      count = pages.partition_point(
        packed => own != interval or (time is some(limit) and packed.label.first <= limit)
      )
      var rows = List<Row>()
      for packed in pages[..count] { packed.add_rows_to(edit rows, own) }
      (rows, pages[count..])
    }
  }
}

pub fn Log.unexpected_spacing(self, interval: Interval) -> Size? {
  if self is :loose(rows) { return record.unexpected_spacing(rows, interval) }
  record.unexpected_spacing(@split_after(none, interval).0, interval)
}
