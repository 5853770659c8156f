fn parsed(text: Str, local: Zone) -> List<Row> {
  var reader = Reader.new(["NaN", "-127"], local)
  for line in text.lines() { reader.add_line(line) }
  reader.rows
}

test "a header, quotes, spaces, offsets and blank rows" {
  text = """
    Time,"Temperature, C"
    1970-01-01 00:01, 21.0625

    "1970-01-01T01:02:00.9+01:00","-3"
    1970-01-01T00:03:00Z,
    1970-01-01T00:04:00Z,NaN
    1970-01-01T00:05:00Z,-127
    """

  expect parsed(text, Zone.new_utc()) == [
    Row { time: 60, temperature: 21.0625 },
    Row { time: 120, temperature: -3 },
    Row { time: 180, temperature: none },
    Row { time: 240, temperature: none },
    Row { time: 300, temperature: none },
  ]
}

fn problem_in(text: Str) -> (Int, Problem)? {
  _ = parsed(text, berlin()) catch e { return (e.line_number, e.problem) }
  none
}

test problem_in {
  "2026-01-31 06:30,\"21"        => (1, :not_csv)
  "2026-01-31 06:30,21,5"        => (1, :wrong_columns)
  "2026-02-30 06:30,21"          => (1, :bad_time)
  "Jan 31 2026,21"               => (1, :bad_time)
  "9999-12-31T23:59:59-01:00,21" => (1, :bad_time)
  "2026-03-29 02:30,21"          => (1, :skipped_time)
  "0000-01-01 00:00,21"          => (1, :bad_time)
  "time,heat\ntime,heat"         => (2, :bad_time)
  "2026-01-31 06:30,warm"        => (1, :bad_temperature)
  "2026-01-31 06:30,4.99999"     => (1, :bad_temperature)
  "time,heat\n\n2026-01-31,-999" => (3, :out_of_range)
}

test "a row that's written reads back" (row: Row) {
  written = row_line(row, each(Zone.new_utc(), berlin()))
  expect parsed(header + written, Zone.new_utc()) == [row]
}

fn berlin() -> Zone {
  zone.parse_posix("CET-1CEST,M3.5.0,M10.5.0/3") else panic("that's a zone")
}

test "a logger on local time has no gap or repeat when the clocks change" {
  (date, hours) =
    each(("2026-03-29", ["00", "01", "03", "04"]), ("2026-10-25", ["01", "02", "02", "03"]))
  rows = parsed(hours.map(hour => "{date} {hour}:30,7").join("\n"), berlin())
  expect rows.map(row => row.time - rows[0].time) == [0, 3600, 7200, 10_800]
}
