// The `totals` command.

import server/scenarios { run_command }
import ../calendars { berlin }
import ../main { added, bytes_of, printed, with_house, with_machine }
import ../record { Row }
import ../samples { csv_of }

const three_nights = """
  time,temperature
  2026-01-30 21:00,8
  2026-01-30 22:00,4
  2026-01-30 23:00,3
  2026-01-31 00:00,2
  2026-01-31 01:00,1
  2026-01-31 02:00,5
  2026-01-31 03:00,4.5
  2026-01-31 04:00,
  2026-01-31 05:00,3
  2026-01-31 06:10:30,2
  2026-01-31 22:00,1
  2026-01-31 23:00,0
  2026-02-01 00:00,-1
  2026-02-01 01:00,9
  2026-02-03 12:00,20
  2026-02-03 13:00,21

  """

const three_winters = """
  time,temperature
  2023-10-30 12:00,6
  2023-10-31 12:00,5
  2023-11-01 12:00,4
  2023-11-02 12:00,9
  2024-02-28 12:00,8
  2024-02-29 12:00,3
  2024-03-01 12:00,2
  2024-03-02 12:00,1
  2026-02-27 12:00,6
  2026-02-28 12:00,6.5
  2026-03-01 12:00,7

  """

const csv_heading = "period,spells,readings,time,recorded,first,last"

// Adds a cold reading for each of 73 hours to a new store.
fn add_cold_days(name: Str, start: Int) {
  rows = List.filled_by(73, hour => Row { time: start + 3600 * hour, temperature: 1 })
  expect run_command("add {name} - --every 1h", input: csv_of(rows)) == added(73, 73)
}

test "spells are totaled by day and by month" with scenarios {
  with_machine(() => {
    expect run_command("add house - --every 1h", input: three_nights) == added(15, 15)
    before = bytes_of("house")
    expect run_command("totals house --below 5 --by day") == printed("""
      period        spells  readings         time     recorded  first                      last
      2026-01-30         1         2           2h           3h  2026-01-30T22:00:00Z       2026-01-30T23:00:00Z
      2026-01-31         4         7     4h10m30s     6h10m30s  2026-01-31T00:00:00Z       2026-01-31T23:00:00Z
      2026-02-01         1         1           0s           1h  2026-02-01T00:00:00Z       2026-02-01T00:00:00Z
      2026-02-02         0         0           0s           0s  -                          -
      2026-02-03         0         0           0s           1h  -                          -
      """)

    expect run_command("totals house --below 5 --for 2h --by month --csv") == printed("""
      period,spells,readings,time,recorded,first,last
      2026-01,2,6,18000,33030,2026-01-30T22:00:00Z,2026-01-31T23:00:00Z
      2026-02,1,1,0,7200,2026-02-01T00:00:00Z,2026-02-01T00:00:00Z
      """)

    expect bytes_of("house") == before
  })
}

test "spells are totaled by year and by season" with scenarios {
  with_machine(() => {
    expect run_command("add house - --every 24h", input: three_winters) == added(11, 11)
    expect run_command("totals house --below 7 --season 11-01..02-29") == printed("""
      period        spells  readings         time     recorded  first                      last
      2023-11-01         2         2          24h          72h  2023-11-01T12:00:00Z       2024-02-29T12:00:00Z
      2024-11-01         0         0           0s           0s  -                          -
      2025-11-01         1         2          24h          36h  2026-02-27T12:00:00Z       2026-02-28T12:00:00Z
      """)

    expect run_command("totals house --above 5 --by year") == printed("""
      period        spells  readings         time     recorded  first                      last
      2023               2         2           0s          72h  2023-10-30T12:00:00Z       2023-11-02T12:00:00Z
      2024               1         1           0s          72h  2024-02-28T12:00:00Z       2024-02-28T12:00:00Z
      2025               0         0           0s           0s  -                          -
      2026               1         3          48h          48h  2026-02-27T12:00:00Z       2026-03-01T12:00:00Z
      """)

    expect run_command("totals house --below 7 --for 48h --season 03-01..03-01 --csv")
      == printed("""
        period,spells,readings,time,recorded,first,last
        2024-03-01,1,1,86400,86400,2024-03-01T12:00:00Z,2024-03-01T12:00:00Z
        2025-03-01,0,0,0,0,,
        2026-03-01,0,0,0,43200,,
        """)
  })
}

test "totals need one threshold, and one kind of period" with scenarios {
  with_house(() => {
    for wrong in [
      "--below 7",
      "--below 7 --by day --season 11-01..02-29",
      "--below 7 --by week",
      "--below 7 --season 11-31..02-29",
      "--below 7 --season 02-29..03-01",
      "--below 7 --season 11-1..2-29",
      "--by day",
      "--below 7 --above 1 --by day",
      "--below 7 --for=-1h --by day",
    ] {
      answer = run_command("totals house {wrong}")
      expect answer.exit_code == 2 and answer.stdout == ""
    }
  })
}

test "totals cover blank rows too, and are just a heading if there's no period" with scenarios {
  with_house(() => {
    expect run_command("totals house --below 5 --season 06-01..08-31") == printed(
      "period        spells  readings         time     recorded  first                      last"
    )
    expect run_command("add shed - --every 1h") == added(0, 0)
    expect run_command("totals shed --below 5 --by day --csv") == printed(csv_heading)

    expect run_command("add shed -", input: "2025-12-31 23:00,\n2026-01-01 00:00,\n") == added(0, 0)
    expect run_command("totals shed --below 5 --by year --csv")
      == printed("{csv_heading}\n2025,0,0,0,0,,\n2026,0,0,0,0,,")
  })
}

test "with --local, a day has 23 or 25 hours when the clocks change" with scenarios {
  with_machine(() => {
    add_cold_days("spring", 1_774_652_400)
    expect run_command("TZ={berlin} totals spring --below 5 --by day --local") == printed("""
      period        spells  readings         time     recorded  first                      last
      2026-03-28         1        24          24h          24h  2026-03-28T00:00:00+01:00  2026-03-28T23:00:00+01:00
      2026-03-29         1        23          23h          23h  2026-03-29T00:00:00+01:00  2026-03-29T23:00:00+02:00
      2026-03-30         1        24          24h          24h  2026-03-30T00:00:00+02:00  2026-03-30T23:00:00+02:00
      2026-03-31         1         2           1h           1h  2026-03-31T00:00:00+02:00  2026-03-31T01:00:00+02:00
      """)

    add_cold_days("autumn", 1_792_792_800)
    command = "TZ={berlin} totals autumn --below 5 --season 10-25..10-25 --csv"
    expect run_command("{command} --local").stdout.lines()[1..]
      == ["2026-10-25,1,25,90000,90000,2026-10-25T00:00:00+02:00,2026-10-25T23:00:00+01:00"]
    expect run_command(command).stdout.lines()[1..]
      == ["2026-10-25,1,24,86400,86400,2026-10-25T00:00:00Z,2026-10-25T23:00:00Z"]
  })
}
