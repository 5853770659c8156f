# Notes

## Rules that must always hold
1. Every reading in a spell that I'm shown meets my threshold.
2. A spell is as long as it can be: the reading on each side fails the threshold, or is missing.
3. A gap always ends a spell, so missing hours never count as warm or cold.
4. I'm shown every spell that lasts as long as I asked, and has a reading in my range if I gave one,
   once and in order, and no other. So a range that takes in the whole store leaves out no spell,
   and I never see one that's over before `--since`, or that starts at `--until` or later.
5. A reading that I've stored is never lost or changed, even if the power fails while I add more.
   That includes every one that an `add` reports as added, whatever other adds ran meanwhile, and
   whatever form the store was in.
6. A damaged store is refused, whatever range I search, and never gives me wrong spells.
7. Each tree takes two bits for each reading.
8. Wherever a good log is cut off, an `add` without `--finished` stores exactly the rows of its
   complete lines, and the whole log can be added afterwards.
9. A line that has a reading is never dropped without a warning or a refusal, unless it's a bad
   first line that passes for a header by the rule in README.md.
10. By day, month or year, the `time` column of `totals` adds up exactly to the lengths of the
    spells that `find` lists, and `readings` to their readings.
11. A period's `time` is never more than its `recorded`, which never includes any part of a gap.
12. An `add` is never refused just because others are running.
13. Rows that the store already has never outvote the new ones in the spacing warning.

## Other rules

### Reading a log
- A CSV line has exactly two columns, so that a decimal comma isn't misread. Empty lines are
  skipped, but count in line numbers. Only a header may have bytes that aren't UTF-8.
- Lines that end in a carriage return alone are refused, even with `--finished`. A last line that
  stops between its CR and its LF is just unfinished.
- An unfinished last line that's only white space gets no warning.
- A temperature is in any one unit, lies strictly between -500 and 500, and has at most four decimal
  places. Anything else is refused and not rounded, unless `--missing` names it.
- A number that `--missing` names is missing however it's written, so `-127` covers `-127.00`. Any
  other mark has to match exactly.
- Times are kept in whole seconds, and a fraction is dropped. A date alone means its midnight.
- With `--local`, a time that the clocks skipped is refused.
- With `--local`, a time that comes twice is the first, unless the row above has passed that, or the
  logger's next reading isn't due until ten minutes or less before the second. It's refused if the
  row above is later than both, as in a file that's newest first.

### Adding
- One bad line, or two different temperatures for one time, refuses the whole `add`.
- A reading replaces a blank row of the same time, and a blank row never replaces a reading.
- A store keeps the interval that it was made with, since a longer one would close old gaps. To
  change it, or to correct a reading, export the rows to a new store.
- For the spacing warning, a row is new if the store had no row at its time, not even a blank one.
  With the log's rows in order of time, each time once, each new row but the log's first has a step
  from the log's row before it. The usual spacing is the middle step by length, or the shorter of
  two middles. With no steps there's no warning. An `add` that warns still saves.
- `add` never changes a copy of the store that was made by a hard link.

### Finding
- A spell runs from its first reading to its last, so that no time is counted that the sensor didn't
  see. Three hourly readings make a spell of 2h, and one makes 0s.
- A spell's "depth" is the threshold that all of its readings pass. A reading of exactly the
  threshold doesn't meet it: 5.0 is neither below 5 nor above 5.
- A search that finds nothing prints `no spells` and exits with 0.
- `--since` and `--until` drop a fraction of a second, as a log's times do, before they're compared.
- With `--local`, a date alone in `--since` or `--until` is the start of that day, even if the clocks
  skip its midnight. If they skip the whole date, it's the start of the next. A time of day that
  comes twice is the first, and one that they skip, even `00:00`, is a wrong command line.

### Totals
- A period has a line if it includes any moment from the store's first row to its last, even if
  those are blank. If no period does, `totals` prints just the heading and exits with 0.
- A period includes its start, and not its end. A spell that ends just as a period starts counts
  there, with one reading and no time. One that only passes through counts too, with no readings.
- With `--local`, a day starts when the clocks first show its date, and lasts until the next one
  starts, even if they go back over midnight. A date that they skip has no line.
- A season that ends on `02-28` leaves out a leap day. One can't start on `02-29`.
- A period can start just outside the years 0 to 9999, and is then named like `-0001-11-01` or
  `10000-01`.

### Damage
- Damage is bytes that fail a checksum, or parts of a store that contradict each other.
- Trees that don't match a page's readings only refuse a search that they'd mislead. `export`
  doesn't use them, so it can still move the rows to a new store.
