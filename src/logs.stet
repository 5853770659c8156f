// Reads a logger's CSV file: a time and a temperature on each line, after an optional header.

import csv
import time
import zone
import ./record { Degrees, Row, Temperature, Time }

pub table Problem | message: Str {
  not_csv         | "it isn't valid CSV in UTF-8"
  wrong_columns   | "expected two columns, a time and a temperature"
  bad_time        | "expected a time such as 2026-01-31 06:30 or 2026-01-31T06:30:00+01:00"
  bad_temperature | "expected a temperature with at most four decimal places (see --missing)"
  out_of_range    | "expected a temperature between -500 and 500 (see --missing)"
}

pub data BadLine { line_number: Int, problem: Problem }

pub type Reader {
  pub readonly rows: List<Row> = [],
  missing_marks: List<Text>,
  cells: csv.LineReader,
  line_number: Int = 0,
}

// An empty temperature, or one of the marks, makes a blank row.
pub fn Reader.new(take missing_marks: List<Text>) -> Reader {
  Reader { missing_marks, cells: csv.line_reader(',') }
}

pub fn Reader.add_line(edit self, line: [u8]) fails BadLine {
  @line_number += 1
  if line.trim().is_empty() { return }
  @add_row(line) catch problem { fail BadLine { line_number: @line_number, problem } }
}

fn Reader.add_row(edit self, line: [u8]) fails Problem {
  if @cells.add_line(line) is not :row { fail :not_csv }
  [time_cell, temperature_cell] = @cells.row else fail :wrong_columns
  if @line_number == 1 and is_header(time_cell.trim(), temperature_cell.trim()) { return }

  @rows.push(Row {
    time: parse_time(time_cell.trim()),
    temperature: parse_temperature(temperature_cell.trim(), @missing_marks),
  })
}

// Both cells are looked at, so that a first reading with a mistake in it isn't passed over.
fn is_header(first: Str, second: Str) -> Bool {
  first.get(0) is not some('0'..='9') and Degrees.read(second) is none
}

fn parse_time(text: Str) -> Time fails Problem {
  parsed = zone.parse_iso8601(text) else fail :bad_time
  written = parsed.local_time()
  clock_seconds = written.date.at(written.time).ms().floor_div(1000)

  // `parsed.moment()` is no use here: it gives none both for no offset and for a time out of range.
  Time.of(clock_seconds - (parsed.offset else 0)) else fail :bad_time
}

fn parse_temperature(text: Str, missing_marks: [Text]) -> Temperature? fails Problem {
  if text.is_empty() or missing_marks.any(mark => mark == text) { return none }
  degrees = Degrees.read(text) else fail :bad_temperature
  some(Temperature.of(degrees) else fail :out_of_range)
}

pub const header = "time,temperature\n"

// The line that a Reader would read as this row.
pub fn row_line(row: Row) -> Text {
  temperature = row.temperature.map(degrees => temperature_text(degrees)) else ""
  "{time_text(row.time)},{temperature}\n"
}

pub fn time_text(seconds: Time) -> Text {
  time.Timestamp.of(Moment.from_seconds(seconds)).format_fixed(0)
}

pub fn temperature_text(temperature: Temperature) -> Text {
  temperature.text().without_trailing_zeros()
}
