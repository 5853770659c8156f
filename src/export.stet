// Prints a store's rows as CSV, which every core helps to format.

import cores
import io
import zone { Zone }
import ./layout { Entry }
import ./logs
import ./page { Page }
import ./store { Store }

pub fn print_rows(history: Store, local: Zone) {
  history.check_pages()
  print(logs.header)
  _ = cores.fold(
    history.layout.entries,
    :in_order,
    true,
    entry => lines_of(history, entry, local),
    (edit _, take lines) => print(lines),
  )
}

fn lines_of(history: Store, entry: Entry, local: Zone) -> List<u8> {
  var lines = List<u8>()
  history.each_page([entry], page => { lines = page_lines(page, local) })
  lines
}

simd fn page_lines(page: Page, local: Zone) -> List<u8> {
  var writer = logs.Writer.new(page.label.rows, local)
  page.each_row(row => writer.add(row))
  writer.finish()
}

// Unlike io.write_stdout, this lets `| head` end the program quietly.
fn print(text: [u8]) {
  Stdout.write(text)
  if Stdout.flush() is :failed(reason) { fail io.Error { path: "standard output", reason } }
}
