// Reads a logger's CSV file: a time and a temperature on each line, after an optional header.

import csv
import zone { LocalTime, Zone }
import ./first_line
import ./pattern { Pattern }
import ./record { Degrees, Interval, Row, Temperature, Time, whole_seconds }

pub table Problem | message: Str {
  not_csv         | "it isn't valid CSV in UTF-8"
  wrong_columns   | "expected two columns, a time and a temperature"
  bad_time        | "expected a time such as 2026-01-31 06:30 or 2026-01-31T06:30:00+01:00"
  skipped_time    | "the clocks skipped that time, so the logger isn't on --local time"
  unclear_time    | "the clocks showed that time twice, so give its offset, or put the rows oldest first"
  bad_temperature | "expected a temperature with at most four decimal places (see --missing)"
  out_of_range    | "expected a temperature between -500 and 500 (see --missing)"
}

pub data BadLine { line_number: Int, problem: Problem }

// The usual header, and the one that an export has.
pub const header = "time,temperature\n"

// The seconds by which a steady logger may miss the time that its next reading is due.
const max_drift = 600

pub type Reader {
  pub readonly rows: List<Row> = [],
  pub readonly line_number: Int = 0,
  missing_marks: List<Text>,
  missing_numbers: List<Degrees>,
  local: Zone,
  interval: Interval?,
  splitter: csv.LineReader,
  is_at_start: Bool,  // Whether all of the log's lines so far have been empty.
  latest: Time? = none,
  last_step: Size? = none,  // The seconds by which the rows' times last rose.
  pattern: Pattern? = none,
}

// An empty temperature, or one of the marks, makes a blank row. Times that have no offset are in
// the zone, and the logger's interval helps to place those that its clocks show twice.
pub fn Reader.new(
  take missing_marks: List<Text>,
  take local: Zone,
  interval: Interval? = none,
  is_at_start: Bool = true,
) -> Reader {
  missing_numbers = missing_marks.filter_map(mark => Degrees.read(mark))

  // The CSV reader allows a byte-order mark on its first line, which has to be the file's.
  var splitter = csv.line_reader(',')
  if not is_at_start { _ = splitter.add_line(header) }
  Reader { missing_marks, missing_numbers, local, interval, splitter, is_at_start }
}

pub fn Reader.add_line(edit self, line: [u8]) fails BadLine {
  @line_number += 1
  if line.trim().is_empty() { return }

  @pattern = none  // A bad line may leave a quote open.
  is_first = replace(edit @is_at_start, false)
  found = (if is_first { @read_first_line(line) } else { @read_row(line) }) catch problem {
    fail BadLine { line_number: @line_number, problem }
  }

  if found is some(row) { @add_row(row, line) }
}

// Leaves out a last line that has no ending. Returns its number, unless it's only white space.
pub fn Reader.leave_out(edit self, line: [u8]) -> Int? fails BadLine {
  @line_number += 1
  if line.trim().is_empty() { return none }
  if is_several_lines(line) {
    fail BadLine { line_number: @line_number, problem: :not_csv }
  }

  @line_number
}

// A log whose lines end in a carriage return alone comes as one line, which will never be finished.
// But a carriage return may also be inside quotes, or be the first half of the line's ending.
fn is_several_lines(line: [u8]) -> Bool {
  text = line.utf8_lossy()
  so_far = text.trim_suffix("\r")
  var splitter = csv.line_reader(',')
  so_far.has('\r') and splitter.add_line(so_far) is :invalid(_)
}

// A faster way to add the lines at the start of the text that look like the last one, if any do.
// Returns how many bytes they take.
pub fn Reader.add_similar_lines(edit self, text: [u8]) -> Size {
  (some(usual), some(latest)) = (@pattern, @latest) else return 0
  had = @rows.size
  size = usual.read(text, latest, @missing_numbers, edit @rows)
  @line_number += @rows.size - had
  for at in max(had, @rows.size - 2)..@rows.size { @move_to(@rows[at].time) }
  size
}

pub fn Reader.drop_rows(edit self, count: Size) { @rows.remove_range(0, count) }

// Returns none for a header, which is the only line that may have bytes that aren't UTF-8.
fn Reader.read_first_line(edit self, line: [u8]) -> Row? fails Problem {
  is_utf8 = line.utf8() is not none
  @split(line.utf8_lossy())
  cells = @cells()
  if first_line.is_header(cells.time, cells.temperature, is_utf8) { return none }
  if not is_utf8 { fail :not_csv }
  @parse_row(cells)
}

fn Reader.read_row(edit self, line: [u8]) -> Row fails Problem {
  @split(line)
  @parse_row(@cells())
}

fn Reader.split(edit self, line: [u8]) fails Problem {
  if @splitter.add_line(line) is not :row { fail :not_csv }
}

data Cells { time: Str, temperature: Str }

// The cells of the line that was last split.
fn Reader.cells(self) -> Cells fails Problem {
  [time, temperature] = @splitter.row else fail :wrong_columns
  Cells { time: time.trim(), temperature: temperature.trim() }
}

// The row was read from the line.
fn Reader.add_row(edit self, row: Row, line: [u8]) {
  @rows.push(row)

  // A pattern only reads rising times, so it would be wasted on a file that's newest first.
  is_falling = @latest is some(latest) and row.time < latest
  if not is_falling { @pattern = Pattern.of(line, row.time, @local) }
  @move_to(row.time)
}

fn Reader.move_to(edit self, seconds: Time) {
  if @latest is some(latest) and latest < seconds { @last_step = seconds - latest }
  @latest = seconds
}

fn Reader.parse_row(self, cells: Cells) -> Row fails Problem {
  Row { time: @parse_time(cells.time), temperature: @parse_temperature(cells.temperature) }
}

fn Reader.parse_time(self, text: Str) -> Time fails Problem {
  parsed = zone.parse_iso8601(text) else fail :bad_time
  moment = if parsed.offset is none {
    @resolve(parsed.local_time())
  } else {
    parsed.moment() else fail :bad_time
  }

  Time.of(whole_seconds(moment)) else fail :bad_time
}

fn Reader.resolve(self, written: LocalTime) -> Moment fails Problem {
  match @local.to_moment(written) {
    :unique(moment) => moment
    :ambiguous(first, second) => {
      if @is_second(whole_seconds(first), whole_seconds(second)) { second } else { first }
    }
    :skipped(_, _) => fail :skipped_time
  }
}

// When the clocks go back, a time comes twice. It's the second if the rows have passed the first,
// or if the next reading isn't due until about then. If they've passed both, their order can't say.
fn Reader.is_second(self, first: Int, second: Int) -> Bool fails Problem {
  latest = @latest else return false
  if latest > second { fail :unclear_time }
  interval = @interval else return latest >= first

  // The last step is too long after a gap, and the interval is if the logger reads more often.
  step = min(interval, @last_step else interval)
  shift = second - first
  slack = min(max_drift, shift / 3)

  // Only a logger whose step is the clocks' shift shows one time twice. Any other repeated a line.
  if latest == first {
    return (step - shift).abs() < slack or (interval - shift).abs() < slack
  }

  latest > first or latest + step >= second - slack
}

fn Reader.parse_temperature(self, text: Str) -> Temperature? fails Problem {
  if text.is_empty() or @missing_marks.any(mark => mark == text) { return none }
  degrees = Degrees.read(text) else fail :bad_temperature
  if @missing_numbers.has(degrees) { return none }
  some(Temperature.of(degrees) else fail :out_of_range)
}
