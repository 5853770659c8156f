// How `add` reads a log's lines: unfinished ones, headers, and times that the clocks show twice.

import server/scenarios { run_command, write_file }
import ../calendars { berlin }
import ../logs
import ../main { added, left_out, old_house, printed, refused, with_house, with_machine }
import ../samples { GoodLog, csv_of, readings_in }

test "half a number isn't stored, so the log can be added again when it's whole" with scenarios {
  log = "time,temperature\n2026-01-31 00:00,21.25\n2026-01-31 01:00,21\n2026-01-31 02:00,2"
  with_machine(() => {
    write_file("log.csv", log)
    expect run_command("add house log.csv --every 1h") == left_out(4, added(2, 2))
    expect run_command("add house -", input: log + "1.5\n2026-01-31 03:00,22\n") == added(2, 4)
    expect run_command("find house --below 5") == printed("no spells")
    expect run_command("add house -", input: "2026-01-31 04:00,20\r\n2026-01-31 0")
      == left_out(2, added(1, 5))
    expect run_command("add house - --finished", input: "2026-01-31 05:00,19.5") == added(1, 6)
    expect run_command("export house") == printed("""
      time,temperature
      2026-01-31T00:00:00Z,21.25
      2026-01-31T01:00:00Z,21
      2026-01-31T02:00:00Z,21.5
      2026-01-31T03:00:00Z,22
      2026-01-31T04:00:00Z,20
      2026-01-31T05:00:00Z,19.5
      """)
  })
}

test "a log that's cut off adds its complete lines, warns of the rest, and can be added whole" (
  seed: u32,
  place: u16,
) with scenarios {
  good = GoodLog.new(seed, 8)
  log = good.bytes()
  size = Int(place) % (log.size + 1)
  (rows, unfinished) = good.cut(size)
  (first, all) = (readings_in(rows), readings_in(good.rows()))
  command = "add shed {each("log.csv", "-")} --every 1m"

  with_machine(() => {
    // The second time, the store is already there.
    write_file("log.csv", log[..size])
    for answer in [added(first, first), added(0, first)] {
      expect run_command(command, input: log[..size])
        == if unfinished is some(number) { left_out(number, answer) } else { answer }
      expect run_command("export shed").stdout.bytes == concat([logs.header, csv_of(rows)])
    }

    write_file("log.csv", log)
    expect run_command(command, input: log) == added(all - first, all)
    expect run_command("export shed").stdout.bytes == concat([logs.header, csv_of(good.rows())])
  })
}

test "with --finished, a last line with no ending is read like any other" with scenarios {
  with_house(() => {
    write_file("log.csv", "2026-01-31 11:00,17\n2026-01-31 12:00,16")
    expect run_command("add shed log.csv --every 1h --finished") == added(2, 2)
    expect run_command("add house log.csv --finished") == added(2, 11)
    expect run_command("add house - --finished", input: "2026-01-31 13:00,15\n2026-01-31 1")
      == refused("line 2: expected two columns, a time and a temperature")
    expect run_command("add house - --finished", input: "2026-01-31 13:00,15\r")
      == refused("line 1: it isn't valid CSV in UTF-8")
  })
}

test "an unfinished line is left out whatever it holds" (half: List<u8>) with scenarios {
  line = half.filter(byte => byte is not ('\r' | '\n'))
  with_house(() => {
    expect run_command("add house -", input: concat(["2026-01-31 11:00,17\n", line]))
      == if line.trim().is_empty() { added(1, 10) } else { left_out(2, added(1, 10)) }
  })
}

test "lines that end in a carriage return alone aren't taken for one unfinished line"
    with scenarios {
  log = each(
    "time,temperature\r2026-01-31 11:00,17\r2026-01-31 12:00,16\r",
    "2026-01-31 11:00,17\r2026-01-31 12:00,16",
    "time,rain (\")\r2026-01-31 11:00,17\r2026-01-31 12:00,16\r",
    "\"2026-01-31 11:00\",\"17\"\r\"2026-01-31 12:00\",\"16\"\r",
  )

  with_house(() => {
    write_file("log.csv", log)
    command = each("add house -", "add house - --finished", "add shed log.csv --every 1h")
    expect run_command(command, input: log) == refused("line 1: it isn't valid CSV in UTF-8")
  })
}

test "a header needn't be UTF-8, but a reading must be" with scenarios {
  header = concat(["time,temperature (", [0xb0], "C)\r\n"])
  marked = concat(["2026-01-31 12:00,16", [0xb0], "\r\n"])
  with_house(() => {
    expect run_command("add house -", input: concat([header, "2026-01-31 11:00,17\r\n"]))
      == added(1, 10)
    expect run_command("add house -", input: marked)
      == refused("line 1: it isn't valid CSV in UTF-8")
    expect run_command("add house -", input: header + each(marked, header))
      == refused("line 2: it isn't valid CSV in UTF-8")
  })
}

test "a reading in UTF-16, or among stray bytes, isn't taken for a header" with scenarios {
  line = each(
    concat([[0xfe, 0xff], "2026-01-31 11:00,17\n".bytes.flat_map(byte => [0, byte])]),
    concat([[0xef, 0xb0, 0xbb, 0xbf], "2026-01-31 11:00,17", [0xb0], "\n"]),
  )

  with_house(() => {
    expect run_command("add house -", input: line) == refused("line 1: it isn't valid CSV in UTF-8")
  })
}

test "a first reading with a mistake in each cell is refused, and a header with digits isn't"
    with scenarios {
  bad_time = logs.Problem.bad_time.message
  with_machine(() => {
    for (log, answer) in [
      ("Sat 31 Jan 06:00,21.5C\n", refused("line 1: {bad_time}")),
      ("\nJan 31 2026,-.5 deg\n2026-01-31 04:00,3\n", refused("line 2: {bad_time}")),
      ("time,28-0316a2797cff\n2026-01-31 03:40,1\n", added(1, 1)),
      ("Time (GMT+00:00),Temp (°C) #2\n2026-01-31 03:50,2\n", added(1, 2)),
    ] {
      expect run_command("add house - --every 10m", input: log) == answer
    }
  })
}

test "the header may follow empty lines, but there's only one" with scenarios {
  log = "\n\r\ntime,temperature\n2026-01-31 11:00,18\n"
  bad_time = logs.Problem.bad_time.message
  with_house(() => {
    expect run_command("add house -", input: log) == added(1, 10)
    expect run_command("add house -", input: log + log) == refused("line 7: {bad_time}")
    expect run_command("add house -", input: "\ntime,heat\n" + log) == refused("line 5: {bad_time}")
  })
}

test "a log that's newest first needs offsets in the hour that comes twice" with scenarios {
  log = """
    2026-10-25 03:00,4
    2026-10-25 02:00,3
    2026-10-25 02:00,3
    2026-10-25 01:00,2

    """

  with_house(() => {
    expect run_command("TZ={berlin} add house - --local", input: log) == refused(
      "line 2: the clocks showed that time twice, so give its offset, or put the rows oldest first"
    )
  })
}

test "an hourly logger that drifts has no gap when the clocks go back" with scenarios {
  log = """
    2026-10-25 01:00:01,2
    2026-10-25 02:00:02,1
    2026-10-25 02:00:03,3
    2026-10-25 03:00:04,4

    """

  with_house(() => {
    name = each("house", "old")
    write_file("old", old_house())
    expect run_command("TZ={berlin} add {name} - --local", input: log) == added(4, 13)
    expect run_command("find {name} --below 5 --for 3h") == printed("""
      from                       to                             length    lowest   highest
      2026-10-24T23:00:01Z       2026-10-25T02:00:04Z             3h3s         1         4
      """)
  })
}
