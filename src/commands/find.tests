// The `find` command: thresholds, lengths and ranges.

import server/scenarios { run_command }
import ../calendars { berlin }
import ../main { added, printed, with_house, with_machine }

const two_nights = """
  time,temperature
  2026-01-30 20:00,3
  2026-01-30 21:00,2
  2026-01-30 22:00,6
  2026-01-30 23:00,7
  2026-01-31 00:00,4.5
  2026-01-31 01:00,-1.25
  2026-01-31 02:00,2
  2026-01-31 03:00,8
  2026-01-31 04:00,9.5
  2026-01-31 05:00,1
  2026-01-31 06:00,
  2026-01-31 07:00,3
  2026-01-31 08:00,4
  2026-01-31 09:00,12
  2026-01-31 23:00,6
  2026-02-01 00:00,0.5
  2026-02-01 01:00,-2
  2026-02-01 02:00,5

  """

// The length of each spell that a search of the house lists.
fn lengths(options: Str) -> List<Text> {
  found = run_command("find house {options}")
  expect found.exit_code == 0
  found.stdout.lines()[1..].map(line => Text(line.words().list()[2]))
}

fn expect_wrong(command: Str, option: Str) {
  answer = run_command(command)
  expect answer.exit_code == 2 and answer.stdout == "" and answer.stderr.contains(option)
}

test "a lost reading and a blank one each end a spell" with scenarios {
  with_house(() => {
    expect run_command("find house --below 5") == printed("""
      from                       to                             length    lowest   highest
      2026-01-31T01:00:00Z       2026-01-31T03:00:00Z               2h     -1.25       4.5
      2026-01-31T05:00:00Z       2026-01-31T06:00:00Z               1h         1         3
      2026-01-31T08:00:00Z       2026-01-31T08:00:00Z               0s         4         4
      """)
  })
}

test "thresholds and lengths" with scenarios {
  with_house(() => {
    expect lengths("--below 5.0001") == ["3h", "1h", "0s"]
    expect lengths("--below -1") == ["0s"]
    expect lengths("--above 4") == ["1h", "1h"]
    expect lengths("--below 5 --for 1h") == ["2h", "1h"]
    expect lengths("--below 5 --for 1h1ms") == ["2h"]
    expect run_command("find house --above 18") == printed("no spells")

    wrong = each("", "--below 5 --above 1", "--below cold", "--below 5 --for=-1h")
    expect run_command("find house {wrong}").exit_code == 2
  })
}

test "readings that turn up later close their gaps" with scenarios {
  with_house(() => {
    expect run_command("add house found.csv") == added(2, 11)
    expect lengths("--below 5") == ["7h"]
  })
}

test "a logger's code for no reading isn't a cold spell, with any number of places" with scenarios {
  log = "2026-01-31 11:00,-127.00\n2026-01-31 12:00,-127.00\n"
  with_house(() => {
    expect run_command("add house - --missing -127", input: log) == added(0, 9)
    expect run_command("find house --below -5") == printed("no spells")
  })
}

test "spells are found between two times, or on one side of one" with scenarios {
  with_machine(() => {
    expect run_command("add house - --every 1h", input: two_nights) == added(17, 17)
    expect run_command("find house --below 5 --since 2026-01-31 --until 2026-02-01") == printed("""
      from                       to                             length    lowest   highest
      2026-01-31T00:00:00Z       2026-01-31T02:00:00Z               2h     -1.25       4.5
      2026-01-31T05:00:00Z       2026-01-31T05:00:00Z               0s         1         1
      2026-01-31T07:00:00Z       2026-01-31T08:00:00Z               1h         3         4
      """)

    expect run_command("find house --below 5 --for 1h --since '2026-01-31 03:30'") == printed("""
      from                       to                             length    lowest   highest
      2026-01-31T07:00:00Z       2026-01-31T08:00:00Z               1h         3         4
      2026-02-01T00:00:00Z       2026-02-01T01:00:00Z               1h        -2       0.5
      """)

    expect run_command("find house --above 5 --until 2026-01-31T11:00:00+02:00") == printed("""
      from                       to                             length    lowest   highest
      2026-01-30T22:00:00Z       2026-01-30T23:00:00Z               1h         6         7
      2026-01-31T03:00:00Z       2026-01-31T04:00:00Z               1h         8       9.5
      """)

    expect run_command("find house --below 5 --since 2026-03-01 --until 2026-04-01")
      == printed("no spells")
  })
}

test "a spell that crosses an end of the range is listed whole, and judged whole" with scenarios {
  with_house(() => {
    for options in [
      "--since 2026-01-31T03:00 --until 2026-01-31T05:00",
      "--since 2026-01-31T02:00 --until 2026-01-31T02:00:01",
      "--since 2026-01-31T03:00 --for 2h",
      "--until 2026-01-31T01:00:01 --for 2h",
    ] {
      expect run_command("find house --below 5 {options}") == printed("""
        from                       to                             length    lowest   highest
        2026-01-31T01:00:00Z       2026-01-31T03:00:00Z               2h     -1.25       4.5
        """)
    }
  })
}

test "a spell with no reading in the range isn't listed" with scenarios {
  with_house(() => {
    for options in [
      "--until 2026-01-31T01:00",
      "--since 2026-01-31T08:00:01",
      "--since 2026-01-31T03:00:01 --until 2026-01-31T05:00",
      "--since 2026-01-31T01:00:01 --until 2026-01-31T02:00",
      "--until 0000-01-01",
    ] {
      expect run_command("find house --below 5 {options}") == printed("no spells")
    }
  })
}

test "a range that takes in the whole store changes nothing" with scenarios {
  with_house(() => {
    command = "find house {each("--below 6", "--above 3 --for 1h")}"
    for options in [
      "--since 2026-01-31",
      "--until 2026-01-31T10:00:01",
      "--since 0000-01-01 --until 9999-12-31",
    ] {
      expect run_command("{command} {options}") == run_command(command)
    }
  })
}

test "a bad range is a wrong command line, even if there's no store" with scenarios {
  with_house(() => {
    command = "find {each("house", "shed")} --below 5"
    expect_wrong("{command} --since 2026-01-31 --until 2026-01-31T01:00:00+01:00", "--since")
    expect_wrong("{command} --since 2026-02-01 --until 2026-01-31", "--since")
    expect_wrong("{command} --until 2026-02-30", "--until")
    expect_wrong("{command} --since yesterday", "--since")
    expect_wrong("TZ={berlin} {command} --local --since 2026-03-29T02:30", "--since")
    expect_wrong("TZ={berlin} {command} --local --until 2026-03-29T02:30", "--until")
  })
}

test "only find takes a range" with scenarios {
  option = each("--since", "--until")
  with_house(() => {
    for command in [
      "totals house --below 5 --by day",
      "add house -",
      "info house",
      "export house",
    ] {
      expect_wrong("{command} {option} 2026-01-31", option)
    }
  })
}

test "with --local, a range follows the machine's clocks" with scenarios {
  log = """
    2026-10-24T22:00Z,1
    2026-10-25T00:30Z,2
    2026-10-25T01:30Z,3
    2026-10-25T02:30Z,4
    2026-10-25T23:00Z,5

    """

  with_machine(() => {
    // The readings are too far apart to share a spell.
    expect run_command("add house - --every 1m", input: log).exit_code == 0
    for (options, lowest) in [
      ("--local --since 2026-10-25 --until 2026-10-26", "1234"),
      ("--since 2026-10-25 --until 2026-10-26", "2345"),
      ("--local --since 2026-10-25T02:30", "2345"),
      ("--local --until 2026-10-25T02:30", "1"),
      ("--local --since 2026-10-25T02:30+01:00", "345"),
      ("--since 2026-10-25T02:30", "45"),
      ("--since 2026-03-29T02:30", "12345"),
    ] {
      found = run_command("TZ={berlin} find house --below 9 {options}")
      expect found.stdout.lines()[1..].map(line => line.words().list()[3]).join("") == lowest
    }
  })
}
