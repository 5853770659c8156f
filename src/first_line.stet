// Decides whether a log's first line is a header, by the rule that README.md gives.

import zone
import ./record { Degrees }

// A header is skipped without a warning, so anything that may be a reading, even one with a
// mistake in each cell, counts as a row. `is_utf8` is whether the line was UTF-8 as it came.
pub fn is_header(first_cell: Str, second_cell: Str, is_utf8: Bool) -> Bool {
  is_row = starts_with_digit(first_cell)
    or Degrees.read(second_cell) is not none
    or (has_digit(first_cell) and starts_with_digit(after_sign_and_point(second_cell)))
    or (not is_utf8 and is_garbled_time(first_cell))

  not is_row
}

fn starts_with_digit(cell: Str) -> Bool { cell.get(0) is some('0'..='9') }

fn has_digit(cell: Str) -> Bool { cell.bytes.any(byte => byte.is_digit()) }

fn after_sign_and_point(cell: Str) -> Str {
  unsigned = cell.strip_prefix("-") else cell.trim_prefix("+")
  unsigned.trim_prefix(".")
}

// Whether it's a time in UTF-16, or one with stray bytes in it.
fn is_garbled_time(cell: Str) -> Bool {
  legible = cell.bytes.filter(byte => byte is ' '..='~').utf8_lossy()
  zone.parse_iso8601(legible.trim()) is not none
}
