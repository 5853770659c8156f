// These tests, and those in commands/, run the real main on a simulated machine.

import codec
import server/scenarios { CommandResult, read_file, read_file_bytes, run_command, write_file }
import ./calendars { berlin }
import ./samples { GoodLog, csv_of, readings_in, wandering_rows }

// The reading for 04:00 was lost, and the one for 07:00 is blank.
pub const night = """
  time,temperature
  2026-01-31T00:00:00Z,5
  2026-01-31T01:00:00Z,4.5
  2026-01-31T02:00:00Z,-1.25
  2026-01-31T03:00:00Z,2
  2026-01-31T05:00:00Z,1
  2026-01-31T06:00:00Z,3
  2026-01-31T07:00:00Z,
  2026-01-31T08:00:00Z,4
  2026-01-31T09:00:00Z,12
  2026-01-31T10:00:00Z,18

  """

// What version 1 of the program wrote for the night.
pub fn old_house() -> List<u8> {
  hex = "5350454c4c5301901c04080403068098ea970d901c01f003a7c301c41307990ba09188442ab526"
    + "b8aa0a0000000000ca2c0e00000000004cb81375"
  codec.from_hex(hex) else panic("that's hex")
}

// Runs a test's commands on a machine that has only these files.
pub fn with_machine(files: [(Str, [u8])] = [], scene: fn()) {
  scenarios.run(main, autostart: false, files: files, scene)
}

// The store `house` has the night in it.
pub fn with_house(scene: fn()) {
  files: [(Str, [u8])] = [
    ("night.csv", night),
    ("found.csv", "2026-01-31 07:00,3.5\n2026-01-31 04:00,0\n2026-01-31 05:00,1\n"),
    ("later.csv", "2026-01-31 10:00,18\n2026-01-31 11:00,21\n"),
  ]

  with_machine(files, () => {
    expect run_command("add house night.csv --every 1h") == added(9, 9)
    scene()
  })
}

// The store `barn` has all but the last 20 rows, and is just large enough for one add in place.
pub fn with_barn(scene: fn([Row])) {
  rows = wandering_rows(4, 2 * page.max_rows + 20, 5000, 0)
  files: [(Str, [u8])] = [
    ("barn", store.encode(page.pack_all(rows[..rows.size - 20], 60), 60)),
    ("next.csv", csv_of(rows[rows.size - 30..rows.size - 10])),
    ("last.csv", csv_of(rows.last_items(20))),
  ]

  with_machine(files, () => scene(rows))
}

pub fn bytes_of(name: Str) -> List<u8> { read_file_bytes(name) else panic("the file is there") }

pub fn printed(text: Str) -> CommandResult { CommandResult { stdout: "{text}\n" } }

pub fn added(count: Int, total: Int) -> CommandResult {
  noun = if count == 1 { "reading" } else { "readings" }
  printed("added {count} {noun}, {total.with_commas()} in all")
}

fn warned(warning: Str, answer: CommandResult) -> CommandResult {
  CommandResult { ..answer, stderr: "spells: warning: {warning}\n{answer.stderr}" }
}

pub fn left_out(line_number: Int, answer: CommandResult) -> CommandResult {
  advice = "use --finished if the log is complete"
  warned("line {line_number} is unfinished, so it's left out ({advice})", answer)
}

pub fn spaced(step: Str, interval: Str, answer: CommandResult) -> CommandResult {
  warned("these rows are about {step} apart, but gaps are judged by --every {interval}", answer)
}

pub fn refused(message: Str) -> CommandResult {
  CommandResult { exit_code: 1, stderr: "spells: {message}\n" }
}

test "what's added is exported, once" with scenarios {
  with_house(() => {
    expect run_command("export house") == CommandResult { stdout: night }
    expect run_command("add house -", input: night) == added(0, 9)
    expect run_command("add house later.csv") == added(1, 10)
    expect run_command("add house - --missing -127", input: "2026-01-31 12:00,-127\n")
      == added(0, 10)
    expect run_command("export house").stdout
      == night + "2026-01-31T11:00:00Z,21\n2026-01-31T12:00:00Z,\n"
  })
}

test "a log that's out of order and uneven is stored, searched and mended" with scenarios {
  log = """
    time,temperature
    2026-02-01 00:00,2
    2026-01-31 22:00,-9
    2026-02-01T00:00:00+01:00,1
    2026-02-01 01:00,-127.00
    2026-02-01 02:00,3.0625
    2026-02-01 03:29:59,4
    2026-02-01 04:59:59,4.5

    """

  with_machine(() => {
    write_file("log.csv", log)
    expect run_command("add house log.csv --every 1h --missing -127") == added(6, 6)
    range = "--since 2026-02-01 --until '2026-02-01 03:00'"
    expect run_command("find house --below 5 --for 1h {range}") == printed("""
      from                       to                             length    lowest   highest
      2026-01-31T22:00:00Z       2026-02-01T00:00:00Z               2h        -9         2
      2026-02-01T02:00:00Z       2026-02-01T03:29:59Z         1h29m59s    3.0625         4
      """)

    expect run_command("find house --below 5 --since 2026-01-31T22:00:01 --until 2026-01-31T23:00")
      == printed("no spells")
    expect run_command("info house") == printed("""
      readings    6, every 1h
      blank rows  1
      gaps        2
      from        2026-01-31T22:00:00Z
      to          2026-02-01T04:59:59Z
      each tree   8 bytes, 9.14 bits a row
      whole file  180 bytes, 205.71 bits a row
      """)

    expect run_command("add house -", input: "2026-02-01 06:00,7\n2026-01-31 23:00,1.5\n")
      == refused("two readings disagree about 2026-01-31T23:00:00Z: 1 and 1.5")
    expect run_command("add house - --every 2h", input: "2026-02-01 07:00,8\n")
      == refused("the store was made with --every 1h")
    expect run_command("add house -", input: "2026-02-01 01:00,2.50\n2026-02-01 02:00,\n")
      == added(1, 7)
    expect run_command("export house") == printed("""
      time,temperature
      2026-01-31T22:00:00Z,-9
      2026-01-31T23:00:00Z,1
      2026-02-01T00:00:00Z,2
      2026-02-01T01:00:00Z,2.5
      2026-02-01T02:00:00Z,3.0625
      2026-02-01T03:29:59Z,4
      2026-02-01T04:59:59Z,4.5
      """)
  })
}

test "rows that don't suit the interval are added with a warning" with scenarios {
  with_house(() => {
    expect run_command("add shed night.csv --every 1d") == spaced("1h", "1d", added(9, 9))
  })
}

test "an add may warn of both an unfinished line and its rows' spacing" with scenarios {
  log = "2026-01-31 12:00,7\n2026-01-31 14:00,8\n2026-01-31 1"
  with_house(() => {
    expect run_command("add house -", input: log) == left_out(3, spaced("2h", "1h", added(2, 11)))
  })
}

fn lines_at(clocks: Str, degrees: Str) -> Text {
  clocks.words().map(clock => "2026-01-31 {clock},{degrees}\n").join("")
}

test "a growing log's spacing is judged by its new rows" with scenarios {
  mild = lines_at("00:00 00:10 00:20 00:30 00:40 00:50", "9")
  frost = lines_at("01:00 01:30 02:00 02:30 03:00", "-2")
  (thaw, back) = (lines_at("03:20", "-1"), lines_at("03:30", "0.5"))
  with_machine(() => {
    expect run_command("add house - --every 10m", input: logs.header + mild) == added(6, 6)
    expect run_command("add house -", input: logs.header + mild + frost)
      == spaced("30m", "10m", added(5, 11))
    expect run_command("add house -", input: logs.header + mild + frost + thaw)
      == spaced("20m", "10m", added(1, 12))
    expect run_command("add house -", input: logs.header + frost + thaw + back) == added(1, 13)
  })
}

test "info describes a store, even an empty one" with scenarios {
  with_house(() => {
    expect run_command("info house") == printed("""
      readings    9, every 1h
      blank rows  1
      gaps        2
      from        2026-01-31T00:00:00Z
      to          2026-01-31T10:00:00Z
      each tree   8 bytes, 6.40 bits a row
      whole file  166 bytes, 132.80 bits a row
      """)

    expect run_command("add shed - --every 5m") == added(0, 0)
    expect run_command("info shed") == printed("readings    0, every 5m\nblank rows  0")
    expect run_command("find shed --below 5") == printed("no spells")
  })
}

test "a store of version 1 is searched, exported and added to" with scenarios {
  with_house(() => {
    write_file("old", old_house())
    expect run_command("find old --below 5") == run_command("find house --below 5")
    expect run_command("totals old --below 5 --by day")
      == run_command("totals house --below 5 --by day")
    expect run_command("export old").stdout == night
    expect run_command("info old").stdout.ends_with("whole file  59 bytes, 47.20 bits a row\n")
    expect run_command("add old later.csv") == run_command("add house later.csv")
    expect run_command("export old") == run_command("export house")
  })
}

test "the machine's time zone is used only when it's asked for" with scenarios {
  with_house(() => {
    expect run_command("TZ=JST-9 add shed - --every 1h --local", input: "2026-01-31 09:00,3\n")
      == added(1, 1)
    expect run_command("TZ=JST-9 export shed")
      == printed("time,temperature\n2026-01-31T00:00:00Z,3")

    command = each("export shed", "info shed", "find shed --below 5")
    expect run_command("TZ=JST-9 {command} --local").stdout.contains("2026-01-31T09:00:00+09:00")
  })
}

test "a log that's newest first needs offsets in the hour that comes twice" with scenarios {
  log = """
    2026-10-25 03:00,4
    2026-10-25 02:00,3
    2026-10-25 02:00,3
    2026-10-25 01:00,2

    """

  with_house(() => {
    expect run_command("TZ={berlin} add house - --local", input: log) == refused(
      "line 2: the clocks showed that time twice, so give its offset, or put the rows oldest first"
    )
  })
}

test "an hourly logger that drifts has no gap when the clocks go back" with scenarios {
  log = """
    2026-10-25 01:00:01,2
    2026-10-25 02:00:02,1
    2026-10-25 02:00:03,3
    2026-10-25 03:00:04,4

    """

  with_house(() => {
    name = each("house", "old")
    write_file("old", old_house())
    expect run_command("TZ={berlin} add {name} - --local", input: log) == added(4, 13)
    expect run_command("find {name} --below 5 --for 3h") == printed("""
      from                       to                             length    lowest   highest
      2026-10-24T23:00:01Z       2026-10-25T02:00:04Z             3h3s         1         4
      """)
  })
}

test "half a number isn't stored, so the log can be added again when it's whole" with scenarios {
  log = "time,temperature\n2026-01-31 00:00,21.25\n2026-01-31 01:00,21\n2026-01-31 02:00,2"
  with_machine(() => {
    write_file("log.csv", log)
    expect run_command("add house log.csv --every 1h") == left_out(4, added(2, 2))
    expect run_command("add house -", input: log + "1.5\n2026-01-31 03:00,22\n") == added(2, 4)
    expect run_command("find house --below 5") == printed("no spells")
    expect run_command("add house -", input: "2026-01-31 04:00,20\r\n2026-01-31 0")
      == left_out(2, added(1, 5))
    expect run_command("add house - --finished", input: "2026-01-31 05:00,19.5") == added(1, 6)
    expect run_command("export house") == printed("""
      time,temperature
      2026-01-31T00:00:00Z,21.25
      2026-01-31T01:00:00Z,21
      2026-01-31T02:00:00Z,21.5
      2026-01-31T03:00:00Z,22
      2026-01-31T04:00:00Z,20
      2026-01-31T05:00:00Z,19.5
      """)
  })
}

test "a log that's cut off adds its complete lines, warns of the rest, and can be added whole" (
  seed: u32,
  place: u16,
) with scenarios {
  good = GoodLog.new(seed, 8)
  log = good.bytes()
  size = Int(place) % (log.size + 1)
  (rows, unfinished) = good.cut(size)
  (first, all) = (readings_in(rows), readings_in(good.rows()))
  command = "add shed {each("log.csv", "-")} --every 1m"

  with_machine(() => {
    // The second time, the store is already there.
    write_file("log.csv", log[..size])
    for answer in [added(first, first), added(0, first)] {
      expect run_command(command, input: log[..size])
        == if unfinished is some(number) { left_out(number, answer) } else { answer }
      expect run_command("export shed").stdout.bytes == concat([logs.header, csv_of(rows)])
    }

    write_file("log.csv", log)
    expect run_command(command, input: log) == added(all - first, all)
    expect run_command("export shed").stdout.bytes == concat([logs.header, csv_of(good.rows())])
  })
}

test "with --finished, a last line with no ending is read like any other" with scenarios {
  with_house(() => {
    write_file("log.csv", "2026-01-31 11:00,17\n2026-01-31 12:00,16")
    expect run_command("add shed log.csv --every 1h --finished") == added(2, 2)
    expect run_command("add house log.csv --finished") == added(2, 11)
    expect run_command("add house - --finished", input: "2026-01-31 13:00,15\n2026-01-31 1")
      == refused("line 2: expected two columns, a time and a temperature")
    expect run_command("add house - --finished", input: "2026-01-31 13:00,15\r")
      == refused("line 1: it isn't valid CSV in UTF-8")
  })
}

test "an unfinished line is left out whatever it holds" (half: List<u8>) with scenarios {
  line = half.filter(byte => byte is not ('\r' | '\n'))
  with_house(() => {
    expect run_command("add house -", input: concat(["2026-01-31 11:00,17\n", line]))
      == if line.trim().is_empty() { added(1, 10) } else { left_out(2, added(1, 10)) }
  })
}

test "lines that end in a carriage return alone aren't taken for one unfinished line"
    with scenarios {
  log = each(
    "time,temperature\r2026-01-31 11:00,17\r2026-01-31 12:00,16\r",
    "2026-01-31 11:00,17\r2026-01-31 12:00,16",
    "time,rain (\")\r2026-01-31 11:00,17\r2026-01-31 12:00,16\r",
    "\"2026-01-31 11:00\",\"17\"\r\"2026-01-31 12:00\",\"16\"\r",
  )

  with_house(() => {
    write_file("log.csv", log)
    command = each("add house -", "add house - --finished", "add shed log.csv --every 1h")
    expect run_command(command, input: log) == refused("line 1: it isn't valid CSV in UTF-8")
  })
}

test "a header needn't be UTF-8, but a reading must be" with scenarios {
  header = concat(["time,temperature (", [0xb0], "C)\r\n"])
  marked = concat(["2026-01-31 12:00,16", [0xb0], "\r\n"])
  with_house(() => {
    expect run_command("add house -", input: concat([header, "2026-01-31 11:00,17\r\n"]))
      == added(1, 10)
    expect run_command("add house -", input: marked)
      == refused("line 1: it isn't valid CSV in UTF-8")
    expect run_command("add house -", input: header + each(marked, header))
      == refused("line 2: it isn't valid CSV in UTF-8")
  })
}

test "a reading in UTF-16, or among stray bytes, isn't taken for a header" with scenarios {
  line = each(
    concat([[0xfe, 0xff], "2026-01-31 11:00,17\n".bytes.flat_map(byte => [0, byte])]),
    concat([[0xef, 0xb0, 0xbb, 0xbf], "2026-01-31 11:00,17", [0xb0], "\n"]),
  )

  with_house(() => {
    expect run_command("add house -", input: line) == refused("line 1: it isn't valid CSV in UTF-8")
  })
}

test "a first reading with a mistake in each cell is refused, and a header with digits isn't"
    with scenarios {
  bad_time = logs.Problem.bad_time.message
  with_machine(() => {
    for (log, answer) in [
      ("Sat 31 Jan 06:00,21.5C\n", refused("line 1: {bad_time}")),
      ("\nJan 31 2026,-.5 deg\n2026-01-31 04:00,3\n", refused("line 2: {bad_time}")),
      ("time,28-0316a2797cff\n2026-01-31 03:40,1\n", added(1, 1)),
      ("Time (GMT+00:00),Temp (°C) #2\n2026-01-31 03:50,2\n", added(1, 2)),
    ] {
      expect run_command("add house - --every 10m", input: log) == answer
    }
  })
}

test "the header may follow empty lines, but there's only one" with scenarios {
  log = "\n\r\ntime,temperature\n2026-01-31 11:00,18\n"
  bad_time = logs.Problem.bad_time.message
  with_house(() => {
    expect run_command("add house -", input: log) == added(1, 10)
    expect run_command("add house -", input: log + log) == refused("line 7: {bad_time}")
    expect run_command("add house -", input: "\ntime,heat\n" + log) == refused("line 5: {bad_time}")
  })
}

test "an add that's refused changes nothing" with scenarios {
  with_house(() => {
    before = bytes_of("house")
    expect run_command("add house -", input: "2026-02-01 00:00,7\n2026-01-31 01:00,9\n")
      == refused("two readings disagree about 2026-01-31T01:00:00Z: 4.5 and 9")
    expect run_command("add house -", input: "2026-02-01 00:00,7\n2026-02-01 01:00\n")
      == refused("line 2: expected two columns, a time and a temperature")
    expect run_command("add house later.csv --every 2h")
      == refused("the store was made with --every 1h")
    expect bytes_of("house") == before

    expect run_command("add night.csv later.csv --every 1h")
      == refused("can't use the store: it isn't a store of temperatures")
    expect read_file("night.csv") == night

    expect run_command("add shed night.csv")
      == refused("a new store needs --every, as in --every 10m")
    expect run_command("add shed night.csv --every {each("0s", "1500ms", "200y")}").exit_code == 2
    expect run_command("export shed") == refused("\"shed\": no such file or folder")
  })
}

test "later rows go after the old bytes, until there are too many batches" with scenarios {
  with_barn(rows => {
    before = bytes_of("barn")
    write_file("barn", before + List.filled(999, u8(7)))  // As an add that was cut off leaves it.
    expect run_command("add barn next.csv") == added(10, readings_in(rows) - 10)
    expect bytes_of("barn")[27..].starts_with(before[27..])
      and bytes_of("barn").size < before.size + 999
    expect Store.of_bytes(bytes_of("barn")).layout.batch_count == 2

    expect run_command("add barn last.csv") == added(10, readings_in(rows))
    expect bytes_of("barn") == store.encode(page.pack_all(rows, 60), 60)
    expect run_command("export barn").stdout.bytes == concat([logs.header, csv_of(rows)])

    gaps = record.stretches(rows, 60).count(stretch => not stretch.is_blank) - 1
    expect run_command("info barn").stdout.contains("gaps        {gaps}\n")
  })
}
