import system { FakeDisk }
import ./samples { csv_of, wandering_rows }

with Fs, Disk, FileInfo, FileControl = FakeDisk.new()

type ShareSize = Int where 1 <= it <= 2000
type PageRows = Int where 1 <= it <= 70
type Flaw = sound | repeated_row | header | empty_line | bad_line | late_mark

fn plain_read(text: [u8]) -> List<Row> fails BadLine {
  var reader = logs.Reader.new([], Zone.new_utc())
  for line in text.lines() { reader.add_line(line) }
  reader.rows
}

test "a log reads the same however it's shared out" (
  share_size: ShareSize,
  page_rows: PageRows,
  flaw: Flaw,
  place: u8,
) {
  var lines = wandering_rows(1, 60, 20).map(row => csv_of([row]))
  at = place % 60
  match flaw {
    :sound => {}
    :repeated_row => lines.insert(at, lines[at])
    :header => lines.insert(at % 2 * at, logs.header.bytes)
    :empty_line => lines.insert(at, "\r\n".bytes)
    :late_mark => lines[max(at, 1)] = concat([[0xef, 0xbb, 0xbf], lines[max(at, 1)]])
    :bad_line => lines.insert(at, "2026,1,2\n".bytes)
  }

  Fs.files["log"] = lines.flatten()
  settings = Settings {
    missing_marks: [],
    local: Zone.new_utc(),
    interval: 60,
    share_size,
    page_rows,
  }

  expected = plain_read(lines.flatten()) catch bad {
    _ = read("log", settings) catch BadLine(found) {
      expect found == bad
      return
    }

    panic("the bad line was missed")
  }

  for guess in [60, 600] {
    log = read("log", Settings { ..settings, interval: guess })
    for interval in [60, 600] {
      expect log.unexpected_spacing(interval) == record.unexpected_spacing(expected, interval)
      (early, pages) = log.split_after(1000, interval)
      var later = List<Row>()
      for packed in pages { packed.add_rows_to(edit later, interval) }
      expect early + later == expected and later.all(row => row.time > 1000)
      expect later.is_empty() or record.is_in_order(expected)
    }
  }
}

test "a log is streamed, line for line, unless it has a row out of order" (
  share_size: ShareSize,
  page_rows: PageRows,
  repeated: u8?,
) {
  var rows = wandering_rows(1, 60, 1000)
  if repeated is some(place) { rows.insert(place % 60, rows[place % 60]) }
  Fs.files["log"] = csv_of(rows)
  settings = Settings {
    missing_marks: [],
    local: Zone.new_utc(),
    interval: 60,
    share_size: share_size + 200,
    page_rows: page_rows + 3,
  }

  out = io.open_to_write("out")
  labels = stream(io.open("log"), settings, (at, bytes) => out.write_at(at, bytes))
  expect (labels is none) == (repeated is not none)

  var unread = Fs.files["out"][..], streamed = List<Row>()
  pages = labels else return
  for label in pages {
    Packed { label, bytes: unread[..label.size] }.add_rows_to(edit streamed, 60)
    unread = unread[label.size..]
  }

  expect streamed == rows and unread.is_empty()
}

test "the hour that comes twice is read the same, wherever a share would begin" (
  share_size: ShareSize,
) {
  berlin = zone.parse_posix("CET-1CEST,M3.5.0,M10.5.0/3") else panic("that's a zone")
  var text = ""
  for hour in ["01", "02", "02", "03"] {
    for minute in ["00", "15", "30", "45"] { text.add("2026-10-25 {hour}:{minute},7\n") }
  }

  Fs.files["log"] = text.bytes
  settings = Settings {
    missing_marks: [],
    local: berlin,
    interval: none,
    share_size: share_size % 200 + 1,
  }

  rows = read("log", settings).split_after(none, 900).0
  expect rows.size == 16 and record.is_steady(rows, 900)
}
