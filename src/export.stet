// Prints a store's rows as CSV, which every core helps to format.

import cores
import io
import zone { Zone }
import ./layout { Entry }
import ./logs
import ./page { Page }
import ./printer
import ./record { Row }
import ./store { Store }

pub fn print_rows(history: Store, local: Zone) {
  history.check_pages()
  print(logs.header)
  _ = cores.fold(
    history.layout.entries,
    :in_order,
    true,
    entry => lines_of(history, entry, local),
    (edit _, take lines) => print(lines),
  )
}

fn lines_of(history: Store, entry: Entry, local: Zone) -> List<u8> {
  var lines = List<u8>()
  history.each_page([entry], page => { lines = page_lines(page, local) })
  lines
}

simd fn page_lines(page: Page, local: Zone) -> List<u8> {
  var writer = Writer.new(page.label.rows, local)
  page.each_row(row => writer.add(row))
  writer.finish()
}

// Unlike io.write_stdout, this lets `| head` end the program quietly.
fn print(text: [u8]) {
  Stdout.write(text)
  if Stdout.flush() is :failed(reason) { fail io.Error { path: "standard output", reason } }
}

// A time with its offset, a comma, the longest temperature and a newline.
const max_line_size = 36
const usual_line_size = 27

// Writes the lines that a logs.Reader would read as the same rows.
pub type Writer { calendar: printer.Calendar, buffer: List<u8>, size: Size = 0 }

pub fn Writer.new(expected_rows: Size, local: Zone) -> Writer {
  buffer = List.filled(expected_rows * usual_line_size + max_line_size, u8(0))
  Writer { calendar: printer.Calendar.new(local), buffer }
}

pub inline fn Writer.add(edit self, row: Row) {
  if @size + max_line_size > @buffer.size { @buffer.grow_by(@size / 4 + max_line_size, 0) }

  edit line = @buffer[@size..@size + max_line_size]
  var end = @calendar.put(row.time, edit line, 0)
  line[end] = ','
  end += 1
  if row.temperature is some(degrees) { end = printer.put_temperature(degrees, 0, edit line, end) }
  line[end] = '\n'
  @size += end + 1
}

pub fn Writer.finish(take self) -> List<u8> {
  @buffer.truncate(@size)
  @buffer
}
