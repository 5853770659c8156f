// What the commands print for a person to read.

import zone { Zone }
import ./adding { Outcome }
import ./merge { Conflict }
import ./parens
import ./periods { Scheme }
import ./printer { Calendar, length_text, temperature_text, time_text, time_width }
import ./record { Time }
import ./spacing { Mismatch }
import ./spells { Spell }
import ./store { Store }
import ./totals { Total }

const heading =
  "from                       to                             length    lowest   highest\n"

const buffer_size = 32 * 1024

// More than the longest line of either table, with what's overwritten after it.
const line_room = 128

pub simd fn print_spells<E>(lists: [List<Spell>], local: Zone, print: fn([u8]) fails E) {
  if lists.all(spells => spells.is_empty()) { return print("no spells\n") }

  var calendar = Calendar.new(local), out = List.filled(buffer_size, u8(0)), at: Size = heading.size
  out[..at].copy_from(heading)
  for spells in lists {
    for spell in spells {
      if at + line_room > out.size {
        print(out[..at])
        at = 0
      }

      at += put_spell(spell, edit calendar, edit out[at..at + line_room])
    }
  }

  print(out[..at])
}

// Returns the line's size.
inline fn put_spell(spell: Spell, edit calendar: Calendar, edit line: [u8]) -> Size {
  _ = calendar.put(spell.from, edit line, 0)
  _ = calendar.put(spell.to, edit line, time_width)
  var end = printer.put_length(spell.to - spell.from, 10, edit line, 2 * time_width)
  for degrees in [spell.lowest, spell.highest] {
    line[end..end + 2].fill(' ')
    end = printer.put_temperature(degrees, 8, edit line, end + 2)
  }

  line[end] = '\n'
  end + 1
}

pub type Style = aligned | csv

table totals_heading(style: Style) -> Str {
  :aligned => "period        spells  readings         time     recorded  first                      last\n"
  :csv     => "period,spells,readings,time,recorded,first,last\n"
}

pub fn print_totals<E>(
  totals: [Total],
  scheme: Scheme,
  style: Style,
  local: Zone,
  print: fn([u8]) fails E,
) {
  print(totals_heading(style))
  var calendar = Calendar.new(local), line = [u8(0); line_room]
  for total in totals {
    name = scheme.name_of(total.period)
    end = match style {
      :aligned => put_aligned(name, total, edit calendar, edit line)
      :csv => put_csv(name, total, edit calendar, edit line)
    }

    line[end] = '\n'
    print(line[..end + 1])
  }
}

fn put_aligned(name: Str, total: Total, edit calendar: Calendar, edit line: [u8]) -> Size {
  line[..10].fill(' ')
  var end = max(printer.put_text(name, edit line, 0), 10)
  for count in [total.spells, total.readings.count] {
    line[end..end + 2].fill(' ')
    end = printer.put_count(count, 8, edit line, end + 2)
  }

  for seconds in [total.time, total.recorded] {
    line[end..end + 2].fill(' ')
    end = printer.put_hours(seconds, 11, edit line, end + 2)
  }

  line[end..end + 2 + time_width].fill(' ')
  _ = put_time(total.readings.first, "-", edit calendar, edit line, end + 2)
  put_time(total.readings.last, "-", edit calendar, edit line, end + 2 + time_width)
}

fn put_csv(name: Str, total: Total, edit calendar: Calendar, edit line: [u8]) -> Size {
  var end = printer.put_text(name, edit line, 0)
  for number in [total.spells, total.readings.count, total.time, total.recorded] {
    line[end] = ','
    end = printer.put_count(number, 0, edit line, end + 1)
  }

  for seconds in [total.readings.first, total.readings.last] {
    line[end] = ','
    end = put_time(seconds, "", edit calendar, edit line, end + 1)
  }

  end
}

fn put_time(time: Time?, missing: Str, edit calendar: Calendar, edit line: [u8], at: Size) -> Size {
  if time is some(seconds) { return calendar.put(seconds, edit line, at) }
  printer.put_text(missing, edit line, at)
}

// `unbroken` is how many unbroken stretches of readings the store has.
pub fn description(store: Store, unbroken: Int, local: Zone) -> Text {
  entries = store.layout.entries
  rows = store.row_count()
  readings = store.reading_count()
  var lines: List<Text> = [
    "readings    {readings.with_commas()}, every {length_text(store.interval())}",
    "blank rows  {(rows - readings).with_commas()}",
  ]

  if unbroken == 0 { return lines.join("\n") }
  tree_size = entries.sum(entry => parens.byte_size(entry.label.rows))
  lines.push("gaps        {(unbroken - 1).with_commas()}")
  lines.push("from        {time_text(entries[0].label.first, local)}")
  lines.push("to          {time_text(entries[entries.size - 1].label.last, local)}")
  lines.push("each tree   {size_text(tree_size, rows)}")
  lines.push("whole file  {size_text(store.file_size, rows)}")
  lines.join("\n")
}

fn size_text(bytes: Size, rows: Size) -> Text {
  "{bytes.with_commas()} bytes, {(8.0 * F64(bytes) / F64(rows)).to_fixed(2)} bits a row"
}

pub fn added_message(outcome: Outcome) -> Text {
  "added {outcome.added.with_noun("reading", "readings")}, {outcome.total.with_commas()} in all"
}

pub fn warnings(outcome: Outcome) -> List<Text> {
  var lines = List<Text>()
  if outcome.unfinished_line is some(number) { lines.push(unfinished_warning(number)) }
  if outcome.mismatch is some(mismatch) { lines.push(spacing_warning(mismatch)) }
  lines
}

fn spacing_warning(mismatch: Mismatch) -> Text {
  (step, interval) = (length_text(mismatch.usual_step), length_text(mismatch.interval))
  "these rows are about {step} apart, but gaps are judged by --every {interval}"
}

fn unfinished_warning(line_number: Int) -> Text {
  "line {line_number} is unfinished, so it's left out (use --finished if the log is complete)"
}

pub fn conflict_message(conflict: Conflict, local: Zone) -> Text {
  readings = "{temperature_text(conflict.first)} and {temperature_text(conflict.second)}"
  "two readings disagree about {time_text(conflict.time, local)}: {readings}"
}
