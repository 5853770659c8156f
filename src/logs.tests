import random
import ./calendars { berlin, zone_of }
import ./printer
import ./samples { csv_of, pick }

fn parsed(text: Str, local: Zone) -> List<Row> {
  var reader = Reader.new(["NaN", "-127"], local)
  for line in text.lines() { reader.add_line(line) }
  reader.rows
}

test "a header, quotes, spaces, offsets and blank rows" {
  text = """
    Time,"Temperature, C"
    1970-01-01 00:01, 21.0625

    "1970-01-01T01:02:00.9+01:00","-3"
    1970-01-01T00:03:00Z,
    1970-01-01T00:04:00Z,NaN
    1970-01-01T00:05:00Z,-127
    """

  expect parsed(text, Zone.new_utc()) == [
    Row { time: 60, temperature: 21.0625 },
    Row { time: 120, temperature: -3 },
    Row { time: 180, temperature: none },
    Row { time: 240, temperature: none },
    Row { time: 300, temperature: none },
  ]
}

fn problem_in(text: Str) -> (Int, Problem)? {
  _ = parsed(text, zone_of(berlin)) catch e { return (e.line_number, e.problem) }
  none
}

test problem_in {
  "2026-01-31 06:30,\"21"        => (1, :not_csv)
  "2026-01-31 06:30,21,5"        => (1, :wrong_columns)
  "2026-02-30 06:30,21"          => (1, :bad_time)
  "Jan 31 2026,21"               => (1, :bad_time)
  "9999-12-31T23:59:59-01:00,21" => (1, :bad_time)
  "2026-03-29 02:30,21"          => (1, :skipped_time)
  "0000-01-01 00:00,21"          => (1, :bad_time)
  "time,heat\ntime,heat"         => (2, :bad_time)
  "2026-01-31 06:30,warm"        => (1, :bad_temperature)
  "2026-01-31 06:30,4.99999"     => (1, :bad_temperature)
  "time,heat\n\n2026-01-31,-999" => (3, :out_of_range)
}

// Any text that can stand in a cell without quotes.
fn in_cell(text: Str) -> Text {
  text.bytes.filter(byte => byte is not (',' | '"' | '\r' | '\n')).utf8_lossy()
}

test "a line that looks like a reading is as much of a problem first as later" (
  words: [Text; 3],
  day: u8,
  degrees: u8,
) {
  time_cell = "{in_cell(words[0])}{day}{in_cell(words[1])}"
  temperature_cell = "{each("", "-", "+")}{each("", ".")}{degrees}{in_cell(words[2])}"
  for line in [" {time_cell}, {temperature_cell}", "\"{time_cell}\",\"{temperature_cell}\""] {
    expect problem_in(line)?.1 == problem_in(header + line)?.1
  }
}

test "a header may have digits, unless both of its cells look like a reading's" {
  line = each("time,28-0316", "time,-.5 deg", "GMT+1,probe 2", "GMT+1,", "GMT+1,-", "GMT+1,.-5")
  expect parsed(line, Zone.new_utc()).is_empty()
}

test "a row that's written reads back" (row: Row) {
  written = csv_of([row], each(Zone.new_utc(), zone_of(berlin))).utf8_lossy()
  expect parsed(header + written, Zone.new_utc()) == [row]
}

test "a logger on local time has no gap or repeat when the clocks change" {
  (date, hours) =
    each(("2026-03-29", ["00", "01", "03", "04"]), ("2026-10-25", ["01", "02", "02", "03"]))
  rows = parsed(hours.map(hour => "{date} {hour}:30,7").join("\n"), zone_of(berlin))
  expect rows.map(row => row.time - rows[0].time) == [0, 3600, 7200, 10_800]
}

// The minutes from the first of a night's rows to each of them, or none if they're refused.
fn minutes_apart(every_minutes: Int, clocks: Str) -> List<Int>? {
  var reader = Reader.new([], zone_of(berlin), Interval(60 * every_minutes))
  for clock in clocks.words() {
    reader.add_line("2026-10-25 {clock},7") catch _ { return none }
  }

  reader.rows.map(row => (row.time - reader.rows[0].time) / 60)
}

test minutes_apart {
  120, "01:00 02:00 04:00"            => [0, 120, 240]
  90, "00:50 02:20 02:20 02:50"       => [0, 90, 90, 180]
  60, "03:00 02:00"                   => none
  60, "01:00 01:45 02:00 02:00"       => [0, 45, 60, 120]
  10, "00:40 01:50 02:00 02:10"       => [0, 70, 80, 90]
  10, "01:50 02:00 02:10 05:00"       => [0, 10, 20, 250]
  60, "00:50 01:45 02:05 02:40 02:10" => [0, 55, 75, 110, 140]
}

// Carries on past bad lines, and also returns how many bytes were read as similar lines.
fn read_all(
  text: [u8],
  local: Zone,
  is_fast: Bool,
  mark: Str = "85",
) -> (List<Row>, List<BadLine>, Int) {
  var reader = Reader.new(["NaN", Text(mark)], local, 3600)
  var bad = List<BadLine>()
  var at = 0
  var fast_bytes = 0
  while at < text.size {
    line = text[at..].cut('\n').0
    reader.add_line(line.strip_suffix("\r") else line) catch e { bad.push(e) }
    at = min(at + line.size + 1, text.size)
    size = if is_fast { reader.add_similar_lines(text[at..]) } else { 0 }
    at += size
    fast_bytes += size
  }

  (reader.rows, bad, fast_bytes)
}

// A day in one style, whose clock sometimes goes back, with a few bytes overwritten.
fn smudged_day(edit rng: random.Rng) -> List<u8> {
  date = pick("2026-01-31T|2026-03-29 |2026-10-25 |9999-12-31T|0000-01-01T|1969-12-31 ", edit rng)
  suffix = pick("||Z|-01:00|+0530|.250Z| ", edit rng)
  ending = pick("\n|\r\n", edit rng)
  has_seconds = suffix == ".250Z" or rng.below(2) == 0
  odd_cells = "|85|85.0|-0|1.|.5|-|-.5|500|-500|499.9999|1.00001|1e2|+3|0007|1.2.3|-12.0625|1,5"

  var text = List<u8>(), minute = 0
  while minute < 25 * 60 {
    clock = "{(minute / 60).zero_pad(2)}:{(minute % 60).zero_pad(2)}"
    seconds = if has_seconds { ":{rng.below(62).zero_pad(2)}" } else { "" }
    number = Degrees.units((rng.below(6000) - 1000) * 10.pow(rng.below(4))).text()
    cell = if rng.below(5) == 0 {
      pick(odd_cells, edit rng)
    } else {
      number.without_trailing_zeros()
    }

    text.extend("{date}{clock}{seconds}{suffix},{cell}{ending}")
    minute = max(minute + rng.below(25) - 4, 0)
  }

  for _ in 0..20 {
    text[rng.below(text.size)] =
      u8(if rng.below(2) == 0 { rng.below(256) } else { 42 + rng.below(18) })
  }

  text
}

test "similar lines are read just as they would be one at a time" (seed: u32) {
  var rng = random.new(seed)
  text = smudged_day(edit rng) + smudged_day(edit rng)
  for local in [Zone.new_utc(), zone_of(berlin)] {
    (rows, bad, fast_bytes) = read_all(text, local, true)
    expect (rows, bad, 0) == read_all(text, local, false)

    // A quote that's smudged in may make every later line bad.
    expect fast_bytes > 0 or text.first_items(1000).has('"')
  }
}

test "lines after a quote that's never closed aren't read as rows" {
  text = "2026-01-31 12:07,4\n2026-01-31 12:11,\"8\n" + "2026-01-31 12:37,5\n".repeat(3)
  expect read_all(text, Zone.new_utc(), true) == read_all(text, Zone.new_utc(), false)
}

type Spelling = short | padded | signed | exponent

fn spelled(number: Degrees, spelling: Spelling) -> Text {
  match spelling {
    :short => number.text().without_trailing_zeros()
    :padded => number.text()
    :signed => if number < 0 { "{number.text()}0" } else { "+{number.text()}" }
    :exponent => "{number.units}e-4"
  }
}

// It's sometimes too large to be a temperature.
type Tenths = Int where -9999 <= it <= 9999

test "a row is blank just if it has the missing number, however each is spelled" (
  missing: Tenths,
  mark_spelling: Spelling,
  cells: List<(Temperature?, Spelling)>,
) {
  code = Degrees.units(1000 * missing)
  var text = "", expected = List<Row>()
  for index, (reading, spelling) in cells {
    number: Degrees = reading else code
    text.add("{printer.time_text(Time(index), Zone.new_utc())},{spelled(number, spelling)}\n")
    expected.push(Row {
      time: Time(index),
      temperature: if number == code { none } else { reading },
    })
  }

  (rows, bad, _) = read_all(text, Zone.new_utc(), each(false, true), spelled(code, mark_spelling))
  expect rows == expected and bad.is_empty()
}
