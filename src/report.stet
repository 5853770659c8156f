// What the commands print for a person to read.

import zone { Zone }
import ./merge { Conflict }
import ./parens
import ./printer { Calendar, length_text, temperature_text, time_text, time_width }
import ./record { Interval, Row }
import ./search { Spell }
import ./store { Store }

const heading =
  "from                       to                             length    lowest   highest\n"

const buffer_size = 32 * 1024

// More than the longest line of the table, with what's overwritten after it.
const line_room = 128

pub simd fn print_spells<E>(store: Store, spells: [Spell], local: Zone, print: fn([u8]) fails E) {
  if spells.is_empty() { return print("no spells\n") }

  var calendar = Calendar.new(local), out = List.filled(buffer_size, u8(0)), at: Size = heading.size
  out[..at].copy_from(heading)
  for spell in spells {
    if at + line_room > out.size {
      print(out[..at])
      at = 0
    }

    from = store.time(spell.start)
    to = store.time(spell.end - 1)
    mildest = store.temperature(spell.mildest)
    peak = store.temperature(spell.peak)

    edit line = out[at..at + line_room]
    _ = calendar.put(from, edit line, 0)
    _ = calendar.put(to, edit line, time_width)
    var end = printer.put_length(to - from, 10, edit line, 2 * time_width)
    for degrees in [min(mildest, peak), max(mildest, peak)] {
      line[end..end + 2].fill(' ')
      end = printer.put_temperature(degrees, 8, edit line, end + 2)
    }

    line[end] = '\n'
    at += end + 1
  }

  print(out[..at])
}

pub fn description(file: [u8], local: Zone) -> Text {
  store = Store.open(file)
  rows = store.times.size
  unbroken = store.stretches.filter(stretch => not stretch.is_blank)
  readings = unbroken.sum(stretch => stretch.end - stretch.start)
  var lines: List<Text> = [
    "readings    {readings.with_commas()}, every {length_text(store.interval)}",
    "blank rows  {(rows - readings).with_commas()}",
  ]

  if unbroken.is_empty() { return lines.join("\n") }
  lines.push("gaps        {(unbroken.size - 1).with_commas()}")
  lines.push("from        {time_text(store.time(0), local)}")
  lines.push("to          {time_text(store.time(rows - 1), local)}")
  lines.push("each tree   {size_text(parens.byte_size(rows), rows)}")
  lines.push("whole file  {size_text(file.size, rows)}")
  lines.join("\n")
}

fn size_text(bytes: Size, rows: Size) -> Text {
  "{bytes.with_commas()} bytes, {(8.0 * F64(bytes) / F64(rows)).to_fixed(2)} bits a row"
}

pub fn spacing_warning(rows: [Row], interval: Interval) -> Text? {
  spacing = length_text(try record.unexpected_spacing(rows, interval))
  "these rows are about {spacing} apart, but gaps are judged by --every {length_text(interval)}"
}

pub fn conflict_message(conflict: Conflict, local: Zone) -> Text {
  readings = "{temperature_text(conflict.first)} and {temperature_text(conflict.second)}"
  "two readings disagree about {time_text(conflict.time, local)}: {readings}"
}
