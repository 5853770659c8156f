// What `add` stores, warns of and refuses, and what `info` and `export` then show.

import server/scenarios { CommandResult, read_file, run_command, write_file }
import ../logs
import ../main {
  added, bytes_of, left_out, night, old_house, printed, refused, spaced, with_barn, with_house,
  with_machine,
}
import ../page
import ../record
import ../samples { csv_of, readings_in }
import ../store { Store }

fn lines_at(clocks: Str, degrees: Str) -> Text {
  clocks.words().map(clock => "2026-01-31 {clock},{degrees}\n").join("")
}

test "what's added is exported, once" with scenarios {
  with_house(() => {
    expect run_command("export house") == CommandResult { stdout: night }
    expect run_command("add house -", input: night) == added(0, 9)
    expect run_command("add house later.csv") == added(1, 10)
    expect run_command("add house - --missing -127", input: "2026-01-31 12:00,-127\n")
      == added(0, 10)
    expect run_command("export house").stdout
      == night + "2026-01-31T11:00:00Z,21\n2026-01-31T12:00:00Z,\n"
  })
}

test "a log that's out of order and uneven is stored, searched and mended" with scenarios {
  log = """
    time,temperature
    2026-02-01 00:00,2
    2026-01-31 22:00,-9
    2026-02-01T00:00:00+01:00,1
    2026-02-01 01:00,-127.00
    2026-02-01 02:00,3.0625
    2026-02-01 03:29:59,4
    2026-02-01 04:59:59,4.5

    """

  with_machine(() => {
    write_file("log.csv", log)
    expect run_command("add house log.csv --every 1h --missing -127") == added(6, 6)
    range = "--since 2026-02-01 --until '2026-02-01 03:00'"
    expect run_command("find house --below 5 --for 1h {range}") == printed("""
      from                       to                             length    lowest   highest
      2026-01-31T22:00:00Z       2026-02-01T00:00:00Z               2h        -9         2
      2026-02-01T02:00:00Z       2026-02-01T03:29:59Z         1h29m59s    3.0625         4
      """)

    expect run_command("find house --below 5 --since 2026-01-31T22:00:01 --until 2026-01-31T23:00")
      == printed("no spells")
    expect run_command("info house") == printed("""
      readings    6, every 1h
      blank rows  1
      gaps        2
      from        2026-01-31T22:00:00Z
      to          2026-02-01T04:59:59Z
      each tree   8 bytes, 9.14 bits a row
      whole file  180 bytes, 205.71 bits a row
      """)

    expect run_command("add house -", input: "2026-02-01 06:00,7\n2026-01-31 23:00,1.5\n")
      == refused("two readings disagree about 2026-01-31T23:00:00Z: 1 and 1.5")
    expect run_command("add house - --every 2h", input: "2026-02-01 07:00,8\n")
      == refused("the store was made with --every 1h")
    expect run_command("add house -", input: "2026-02-01 01:00,2.50\n2026-02-01 02:00,\n")
      == added(1, 7)
    expect run_command("export house") == printed("""
      time,temperature
      2026-01-31T22:00:00Z,-9
      2026-01-31T23:00:00Z,1
      2026-02-01T00:00:00Z,2
      2026-02-01T01:00:00Z,2.5
      2026-02-01T02:00:00Z,3.0625
      2026-02-01T03:29:59Z,4
      2026-02-01T04:59:59Z,4.5
      """)
  })
}

test "later rows go after the old bytes, until there are too many batches" with scenarios {
  with_barn(rows => {
    before = bytes_of("barn")
    write_file("barn", before + List.filled(999, u8(7)))  // As an add that was cut off leaves it.
    expect run_command("add barn next.csv") == added(10, readings_in(rows) - 10)
    expect bytes_of("barn")[27..].starts_with(before[27..])
      and bytes_of("barn").size < before.size + 999
    expect Store.of_bytes(bytes_of("barn")).layout.batch_count == 2

    expect run_command("add barn last.csv") == added(10, readings_in(rows))
    expect bytes_of("barn") == store.encode(page.pack_all(rows, 60), 60)
    expect run_command("export barn").stdout.bytes == concat([logs.header, csv_of(rows)])

    gaps = record.stretches(rows, 60).count(stretch => not stretch.is_blank) - 1
    expect run_command("info barn").stdout.contains("gaps        {gaps}\n")
  })
}

test "an add that's refused changes nothing" with scenarios {
  with_house(() => {
    before = bytes_of("house")
    expect run_command("add house -", input: "2026-02-01 00:00,7\n2026-01-31 01:00,9\n")
      == refused("two readings disagree about 2026-01-31T01:00:00Z: 4.5 and 9")
    expect run_command("add house -", input: "2026-02-01 00:00,7\n2026-02-01 01:00\n")
      == refused("line 2: expected two columns, a time and a temperature")
    expect run_command("add house later.csv --every 2h")
      == refused("the store was made with --every 1h")
    expect bytes_of("house") == before

    expect run_command("add night.csv later.csv --every 1h")
      == refused("can't use the store: it isn't a store of temperatures")
    expect read_file("night.csv") == night

    expect run_command("add shed night.csv")
      == refused("a new store needs --every, as in --every 10m")
    expect run_command("add shed night.csv --every {each("0s", "1500ms", "200y")}").exit_code == 2
    expect run_command("export shed") == refused("\"shed\": no such file or folder")
  })
}

test "rows that don't suit the interval are added with a warning" with scenarios {
  with_house(() => {
    expect run_command("add shed night.csv --every 1d") == spaced("1h", "1d", added(9, 9))
  })
}

test "a growing log's spacing is judged by its new rows" with scenarios {
  mild = lines_at("00:00 00:10 00:20 00:30 00:40 00:50", "9")
  frost = lines_at("01:00 01:30 02:00 02:30 03:00", "-2")
  (thaw, back) = (lines_at("03:20", "-1"), lines_at("03:30", "0.5"))
  with_machine(() => {
    expect run_command("add house - --every 10m", input: logs.header + mild) == added(6, 6)
    expect run_command("add house -", input: logs.header + mild + frost)
      == spaced("30m", "10m", added(5, 11))
    expect run_command("add house -", input: logs.header + mild + frost + thaw)
      == spaced("20m", "10m", added(1, 12))
    expect run_command("add house -", input: logs.header + frost + thaw + back) == added(1, 13)
  })
}

test "an add may warn of both an unfinished line and its rows' spacing" with scenarios {
  log = "2026-01-31 12:00,7\n2026-01-31 14:00,8\n2026-01-31 1"
  with_house(() => {
    expect run_command("add house -", input: log) == left_out(3, spaced("2h", "1h", added(2, 11)))
  })
}

test "info describes a store, even an empty one" with scenarios {
  with_house(() => {
    expect run_command("info house") == printed("""
      readings    9, every 1h
      blank rows  1
      gaps        2
      from        2026-01-31T00:00:00Z
      to          2026-01-31T10:00:00Z
      each tree   8 bytes, 6.40 bits a row
      whole file  166 bytes, 132.80 bits a row
      """)

    expect run_command("add shed - --every 5m") == added(0, 0)
    expect run_command("info shed") == printed("readings    0, every 5m\nblank rows  0")
    expect run_command("find shed --below 5") == printed("no spells")
  })
}

test "a store of version 1 is searched, exported and added to" with scenarios {
  with_house(() => {
    write_file("old", old_house())
    expect run_command("find old --below 5") == run_command("find house --below 5")
    expect run_command("totals old --below 5 --by day")
      == run_command("totals house --below 5 --by day")
    expect run_command("export old").stdout == night
    expect run_command("info old").stdout.ends_with("whole file  59 bytes, 47.20 bits a row\n")
    expect run_command("add old later.csv") == run_command("add house later.csv")
    expect run_command("export old") == run_command("export house")
  })
}

test "the machine's time zone is used only when it's asked for" with scenarios {
  with_house(() => {
    expect run_command("TZ=JST-9 add shed - --every 1h --local", input: "2026-01-31 09:00,3\n")
      == added(1, 1)
    expect run_command("TZ=JST-9 export shed")
      == printed("time,temperature\n2026-01-31T00:00:00Z,3")

    command = each("export shed", "info shed", "find shed --below 5")
    expect run_command("TZ=JST-9 {command} --local").stdout.contains("2026-01-31T09:00:00+09:00")
  })
}
