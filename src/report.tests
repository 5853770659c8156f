import ./calendars { zone_of }
import ./periods { Date, Period }
import ./totals { Readings }

fn printed(lists: [List<Spell>]) -> List<u8> {
  var out = List<u8>()
  print_spells(lists, Zone.new_utc(), bytes => out.extend(bytes))
  out
}

test "more spells than the buffer holds are each printed once, in order" {
  spells = List.filled_by(1000, i => Spell { from: 600 * i, to: 601 * i, lowest: -1.5, highest: 4 })
  lines = spells.flat_map(spell => printed([[spell]])[heading.size..])
  expect lines.size > 2 * buffer_size
  expect printed([spells[..700], [], spells[700..]]) == concat([heading, lines])
}

test "the widest totals fill their columns, and leave nothing behind for the next line" {
  period = Period { first_day: Date { year: 2024, month: 1, day: 1 }, start: 0, end: 31_622_400 }
  totals = [
    Total {
      period,
      spells: 15_811_200,
      readings: Readings { count: 31_622_400, first: 0, last: 31_622_399 },
      time: 31_622_399,
      recorded: 31_622_399,
    },
    Total { period, spells: 0, readings: Readings {}, time: 0, recorded: 0 },
  ]

  tokyo = zone_of("JST-9")
  var out = List<u8>()
  for style in Style.all {
    print_totals(totals, :by(:year), style, tokyo, bytes => out.extend(bytes))
  }

  expect out.utf8_lossy() == """
    period        spells  readings         time     recorded  first                      last
    2024        15811200  31622400  8783h59m59s  8783h59m59s  1970-01-01T09:00:00+09:00  1971-01-02T08:59:59+09:00
    2024               0         0           0s           0s  -                          -
    period,spells,readings,time,recorded,first,last
    2024,15811200,31622400,31622399,31622399,1970-01-01T09:00:00+09:00,1971-01-02T08:59:59+09:00
    2024,0,0,0,0,,

    """
}
