import random
import system { FakeDisk }
import ./calendars { berlin, zone_of }
import ./merge
import ./record { Degrees, Temperature }
import ./samples { GoodLog, csv_of, settings_with, wandering_rows }
import ./spacing

with Fs, Disk, FileInfo, FileControl = FakeDisk.new()

type ShareSize = Int where 1 <= it <= 2000
type PageRows = Int where 1 <= it <= 70
type Flaw = sound | repeated_row | header | empty_line | bad_line | late_mark

fn plain_read(text: [u8]) -> List<Row> fails BadLine {
  var reader = logs.Reader.new([], Zone.new_utc())
  for line in text.lines() { reader.add_line(line) }
  reader.rows
}

test "a log reads the same however it's shared out" (
  share_size: ShareSize,
  page_rows: PageRows,
  flaw: Flaw,
  place: u8,
) {
  var lines = wandering_rows(1, 60, 20).map(row => csv_of([row]))
  at = place % 60
  match flaw {
    :sound => {}
    :repeated_row => lines.insert(at, lines[at])
    :header => lines.insert(at % 2 * at, logs.header.bytes)
    :empty_line => lines.insert(at, "\r\n".bytes)
    :late_mark => lines[max(at, 1)] = concat([[0xef, 0xbb, 0xbf], lines[max(at, 1)]])
    :bad_line => lines.insert(at, "2026,1,2\n".bytes)
  }

  Fs.files["log"] = lines.flatten()
  settings = settings_with(share_size, page_rows)

  expected = plain_read(lines.flatten()) catch bad {
    _ = read("log", settings) catch BadLine(found) {
      expect found == bad
      return
    }

    panic("the bad line was missed")
  }

  for guess in [60, 600] {
    log = read("log", Settings { ..settings, interval: guess })
    for interval in [60, 600] {
      split = log.split_after(1000, interval)
      var later = List<Row>()
      for packed in split.later { packed.add_rows_to(edit later, interval) }
      expect split.early + later == expected and later.all(row => row.time > 1000)
      expect later.is_empty() or record.is_in_order(expected)
      expect split.spacing_mismatch([]) == spacing.mismatch(expected, [], interval)
    }
  }
}

test "wherever a good log is cut off, and however it's shared out, it has its complete lines" (
  seed: u32,
  share_size: ShareSize,
  page_rows: PageRows,
) {
  good = GoodLog.new(seed, 5)
  bytes = good.bytes()
  settings = settings_with(share_size % 200 + 1, page_rows)

  for size in 0..=bytes.size {
    Fs.files["log"] = bytes[..size]
    log = read("log", settings)
    expect (log.split_after(record.last_time, 60).early, log.unfinished_line) == good.cut(size)
  }
}

test "a header is refused just if a line above it isn't empty, however they're shared out" (
  seed: u32,
  share_size: ShareSize,
) {
  good = GoodLog.new(seed, 3)
  settings = settings_with(share_size % 20 + 1)

  first = good.lines.find_where(line => not line.text.trim().is_empty()) else panic("it has rows")
  for index in first + 1..=good.lines.size {
    var doubled = copy good
    doubled.lines.insert(index, samples.Line { text: logs.header.bytes })
    Fs.files["log"] = doubled.bytes()
    expect refused_line(settings) == index + 1
  }

  Fs.files["log"] = good.bytes()
  expect refused_line(settings) is none
}

fn refused_line(settings: Settings) -> Int? {
  _ = read("log", settings) catch BadLine(bad) { return bad.line_number }
  none
}

type HighByte = u8 where it >= 128

test "bytes that aren't UTF-8 refuse a reading's line, even the first" (
  seed: u32,
  share_size: ShareSize,
  byte: HighByte,
) {
  var rng = random.new(seed)
  good = GoodLog.new(seed, 3)
  settings = settings_with(share_size)
  for index, line in good.lines {
    if line.row is none { continue }
    for start in 0..line.text.trim_end().size {
      // A byte in each cell may leave neither a time nor a number, as in a header.
      var spoiled = copy good
      edit text = spoiled.lines[index].text
      text.insert(text.trim_end().size - rng.below(2), byte)
      text.insert(start, byte)
      Fs.files["log"] = spoiled.bytes()
      expect refused_line(settings) == index + 1
    }
  }
}

test "a log is streamed, line for line, unless it has a row out of order" (
  share_size: ShareSize,
  page_rows: PageRows,
  repeated: u8?,
) {
  var rows = wandering_rows(1, 60, 1000)
  if repeated is some(place) { rows.insert(place % 60, rows[place % 60]) }
  Fs.files["log"] = csv_of(rows)
  settings = settings_with(share_size + 200, page_rows + 3)

  out = io.open_to_write("out")
  written = stream(io.open("log"), settings, (at, bytes) => out.write_at(at, bytes))
  expect (written is none) == (repeated is not none)

  var unread = Fs.files["out"][..], streamed = List<Row>()
  labels = written?.labels else return
  for label in labels {
    Packed { label, bytes: unread[..label.size] }.add_rows_to(edit streamed, 60)
    unread = unread[label.size..]
  }

  expect streamed == rows and unread.is_empty()
}

test "the hour that comes twice is read the same, wherever a share would begin" (
  share_size: ShareSize,
) {
  var text = ""
  for hour in ["01", "02", "02", "03"] {
    for minute in ["00", "15", "30", "45"] { text.add("2026-10-25 {hour}:{minute},7\n") }
  }

  Fs.files["log"] = text.bytes
  settings = settings_with(share_size % 200 + 1, interval: none, local: zone_of(berlin))

  rows = read("log", settings).split_after(none, 900).early
  expect rows.size == 16 and record.is_steady(rows, 900)
}

// A logger on local time, whose clocks go back by an hour or by half of one.
data Night { local: Zone, interval: Interval, rows: List<Row> }

// The logger may run a little late. Its readings all differ, and at least two come before the hour
// that's repeated.
fn Night.new(minutes: Int, edit rng: random.Rng) -> Night {
  rules = [berlin, "LHST-10:30LHDT-11,M10.1.0,M4.1.0"]
  local = zone_of(rules[rng.below(2)])
  july = 1_782_864_000
  change = record.offset_end(july, local) + 1
  is_summer = local.offset_at(Moment.from_seconds(july)).dst
  back = if is_summer { change } else { record.offset_end(Time(change), local) + 1 }

  interval = Interval(60 * minutes)
  reach = 3 * interval + 3600
  start = back - reach + rng.below(interval) * rng.below(2)
  lateness = min(interval / 4, 300) * rng.below(2)
  rows = List.filled_by(2 * reach / interval + 1, i => Row {
    time: Time(start + interval * i + rng.below(lateness + 1)),
    temperature: Temperature(Degrees.units(i)),
  })

  Night { local, interval, rows }
}

// What would be stored of a log that has these rows without their offsets, or none if it's refused.
fn Night.stored(self, written: [Row], page_rows: PageRows) -> List<Row>? {
  Fs.files["log"] = written.flat_map(row => {
    line = csv_of([row], @local)
    concat([line[..19], line[25..]])
  })

  settings = settings_with(page_rows: page_rows, interval: @interval, local: @local)
  log = read("log", settings) catch BadLine(_) { return none }
  merge.merged(log.split_after(record.last_time, @interval).early) catch _ { none }
}

fn Night.clock_stands_still(self, seconds: Time) -> Bool {
  now = Moment.from_seconds(seconds)
  next = Moment.from_seconds(seconds + @interval)
  @local.offset_at(now).seconds - @local.offset_at(next).seconds == @interval
}

const usual_minutes = [1, 10, 20, 30, 45, 60, 90, 120, 180, 1440]

test "a steady logger keeps its true times when the clocks go back, wherever its log ends" (
  seed: u32,
  page_rows: PageRows,
) {
  var rng = random.new(seed)
  night = Night.new(each(usual_minutes), edit rng)
  rows = night.rows[..1 + rng.below(night.rows.size)]
  expect night.stored(night.rows[1..], page_rows) == night.rows[1..]
  expect night.stored(rows, page_rows) == rows

  // A store's interval may be longer than its logger's.
  expect Night { ..night, interval: Interval(6 * night.interval) }.stored(rows, page_rows) == rows
}

test "a line that's written twice isn't taken for the clocks going back" (seed: u32) {
  var rng = random.new(seed)
  night = Night.new(each(1, 10, 20), edit rng)
  rows = night.rows[..1 + rng.below(night.rows.size)]
  expect night.stored(rows.flat_map(row => [row, row]), 70) == rows
}

type Disorder = newest_first | line_repeated | pasted_twice

test "a disordered night when the clocks go back is refused, or has its true times" (
  seed: u32,
  disorder: Disorder,
  page_rows: PageRows,
) {
  var rng = random.new(seed)
  night = Night.new(each(usual_minutes), edit rng)
  at = rng.below(night.rows.size)

  // If the logger's next reading would show the same time, a repeated line can't be told from it.
  if disorder is :line_repeated and night.clock_stands_still(night.rows[at].time) { return }

  written = match disorder {
    :newest_first => night.rows.reversed()
    :line_repeated => night.rows[..at + 1] + night.rows[at..]
    :pasted_twice => night.rows + night.rows
  }

  if night.stored(written, page_rows) is some(rows) { expect rows == night.rows }
}

test "a packed log's later rows are judged exactly, even if only just half of them suit" {
  (steady, slow) = (each(0..10), each(1..10))
  rows = List.filled_by(30 + steady + slow, i => Row {
    time: 60 * (i + max(i - 29 - steady, 0)),
    temperature: 1,
  })

  Fs.files["log"] = csv_of(rows)
  settings = settings_with(page_rows: 30)
  log = read("log", settings)
  split = log.split_after(rows[29].time, 60)
  expect not split.later.is_empty()
  expect split.spacing_mismatch(rows[..30])?.usual_step == if slow > steady { 120 } else { none }
}
