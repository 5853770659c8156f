// What the commands print for a person to read.

import zone { Zone }
import ./logs { temperature_text, time_text }
import ./merge { Conflict }
import ./parens
import ./record { Interval, Row }
import ./search { Spell }
import ./store { Store }

pub fn spell_heading() -> Text { table_line("from", "to", "length", "lowest", "highest") }

pub fn spell_line(store: Store, spell: Spell, local: Zone) -> Text {
  from = store.time(spell.start)
  to = store.time(spell.end - 1)
  mildest = store.temperature(spell.mildest)
  peak = store.temperature(spell.peak)
  table_line(
    time_text(from, local),
    time_text(to, local),
    length_text(to - from),
    temperature_text(min(mildest, peak)),
    temperature_text(max(mildest, peak)),
  )
}

fn table_line(from: Str, to: Str, length: Str, lowest: Str, highest: Str) -> Text {
  times = "{from.pad_end(25)}  {to.pad_end(25)}"
  "{times}  {length.pad_start(10)}  {lowest.pad_start(8)}  {highest.pad_start(8)}\n"
}

pub fn description(file: [u8], local: Zone) -> Text {
  store = Store.open(file)
  rows = store.times.size
  unbroken = store.stretches.filter(stretch => not stretch.is_blank)
  readings = unbroken.sum(stretch => stretch.end - stretch.start)
  var lines: List<Text> = [
    "readings    {readings.with_commas()}, every {length_text(store.interval)}",
    "blank rows  {(rows - readings).with_commas()}",
  ]

  if unbroken.is_empty() { return lines.join("\n") }
  lines.push("gaps        {(unbroken.size - 1).with_commas()}")
  lines.push("from        {time_text(store.time(0), local)}")
  lines.push("to          {time_text(store.time(rows - 1), local)}")
  lines.push("each tree   {size_text(parens.byte_size(rows), rows)}")
  lines.push("whole file  {size_text(file.size, rows)}")
  lines.join("\n")
}

fn size_text(bytes: Size, rows: Size) -> Text {
  "{bytes.with_commas()} bytes, {(8.0 * F64(bytes) / F64(rows)).to_fixed(2)} bits a row"
}

pub fn spacing_warning(rows: [Row], interval: Interval) -> Text? {
  spacing = length_text(try record.unexpected_spacing(rows, interval))
  "these rows are about {spacing} apart, but gaps are judged by --every {length_text(interval)}"
}

pub fn conflict_message(conflict: Conflict, local: Zone) -> Text {
  readings = "{temperature_text(conflict.first)} and {temperature_text(conflict.second)}"
  "two readings disagree about {time_text(conflict.time, local)}: {readings}"
}

// Writes a length of time as the options accept it, such as 2d3h15m.
pub fn length_text(seconds: Size) -> Text {
  if seconds == 0 { return "0s" }

  var text = "", left = seconds
  for (unit, letter) in [(86_400, "d"), (3600, "h"), (60, "m"), (1, "s")] {
    if left >= unit { text.add("{left / unit}{letter}") }
    left %= unit
  }

  text
}

test length_text {
  0       => "0s"
  600     => "10m"
  3601    => "1h1s"
  184_500 => "2d3h15m"
}
