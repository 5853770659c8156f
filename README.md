# spells

When did the greenhouse stay below 5 degrees for hours on end? `spells` is a command that answers
such questions from your temperature logger's readings. You add the logger's CSV files to a store,
which is one small file that can hold years of them. Then you can list or total the unbroken cold
or warm spells, for whatever temperature this year's crop cares about. A gap in the readings always
ends a spell, so missing hours never count as warm or cold.

## A first run
From this folder, build the program, add one night's readings to a new store, and ask when it stayed
below 5 degrees for an hour or more:

    stet build -o tmp/spells

    tmp/spells add tmp/house - --every 1h <<END
    time,temperature
    2026-01-31 00:00,6
    2026-01-31 01:00,4.5
    2026-01-31 02:00,-1.25
    2026-01-31 03:00,2
    2026-01-31 05:00,1
    2026-01-31 06:00,3
    2026-01-31 07:00,9
    END

    tmp/spells find tmp/house --below 5 --for 1h

The reading for 04:00 is missing, so that night has two cold spells:

    from                       to                             length    lowest   highest
    2026-01-31T01:00:00Z       2026-01-31T03:00:00Z               2h     -1.25       4.5
    2026-01-31T05:00:00Z       2026-01-31T06:00:00Z               1h         1         3

To add them up:

    tmp/spells totals tmp/house --below 5 --by day

    period        spells  readings         time     recorded  first                      last
    2026-01-31         2         5           3h           5h  2026-01-31T01:00:00Z       2026-01-31T06:00:00Z

## Commands
| Command | What it does |
|-|-|
| `add STORE CSV` | Adds `time,temperature` rows from a file, or from standard input for `-`. They may be in any order, and may repeat stored ones. A new store needs `--every`, the logger's interval. `--missing NaN` names what the logger writes for no reading. `--finished` says that the log is complete |
| `find STORE` | Lists the spells `--below` or `--above` a temperature. With `--for 4h`, only those that last that long from their first reading to their last. With `--since` or `--until`, only those that have a reading in that range |
| `totals STORE` | Totals the spells that `find` would list, `--by day`, `month` or `year`, or for a `--season 11-01..02-29` of each year. `--csv` prints CSV, with lengths in seconds |
| `info STORE` | Says what the store holds, and in how many bits |
| `export STORE` | Prints the rows as CSV |

A gap is a row with no temperature, or a wait of one and a half intervals or more. Times are printed
in UTC, and read as UTC unless they have an offset. With `--local`, the machine's time zone is used
for both. The exit code is 1 if a command is refused, and 2 for a wrong command line.

### Finding spells in a range
To see one month's spells:

    tmp/spells find tmp/house --below 5 --since 2026-01-01 --until 2026-02-01

A reading at exactly `--since` is in the range, and one at exactly `--until` isn't. You can give
either alone. Each takes a time in any form that a log may have, such as `"2026-07-14 06:00"`, and a
date alone means the start of that day. A spell that crosses an end of the range isn't cut there: it's
listed with its real start, end, lowest and highest, and `--for` judges it whole.

### Reading the totals
`totals` has a line for each period from the store's first row to its last. `spells` counts those
with any moment in the period, so one spell can count in several, and `--for` judges it whole.
`readings` and `time` are the part of them that's in the period, and `first` and `last` are the
times of those readings. `recorded` is how much of the period the sensor covered with no gap, so you
can tell a mild month from one when it was off. A season includes both of its dates and is named by
the first, and one that ends on `02-29` runs to the end of February in every year. With `--local`,
days follow the machine's clocks, and may have 23 or 25 hours.

### Adding logs
You can add from a log that's still being written. A last line with no line ending (LF or CRLF) may
be half a number, so it's left out with a warning, and a later `add` picks it up. If the log is
complete, `--finished` reads that line too. You're also warned if the usual spacing of the rows that
are new to the store doesn't suit its interval. Adds may run at once, and each waits its turn.

A stored reading can't be corrected, so take care with `--local` and no offsets. The hour that comes
twice in autumn is worked out from the rows above it. They should be oldest first, start before that
hour, and have no gap in it. A log that starts or has a gap there, or an hourly one that has a line
twice there, may be stored an hour out with no warning. So may the log of a logger that's late or
restarted there.

A log's first line that isn't empty is skipped as a header, unless one of these makes it a row:
- Its first cell begins with a digit.
- Its second cell is a number.
- Its first cell has a digit anywhere, and its second begins with a digit, after any `+` or `-` and
  any decimal point.
- It isn't UTF-8, and its first cell is a time once all but printable ASCII is left out.

So `Sat 31 Jan 06:00,21.5C` is refused, as on any other line, and `time,28-0316a2797cff` is a header.
A bad first line that escapes this rule, such as `Saturday,21.5C`, is skipped without a warning.

### Looking after a store
To combine two stores, export one and add it to the other:

    tmp/spells export tmp/shed | tmp/spells add tmp/house -

Don't join the files, as with `cat`. Bytes after a store's end are ignored, so only the first store
would be read, and the next `add` would remove the second.

An `add` that's killed while it rewrites the store can leave a hidden `.STORE.*.saving~` file beside
it. No reading is lost.

## How it works
A store is cut into pages of up to 16,384 rows, which is eleven days at one a minute. A page has the
packed times and temperatures, and two Cartesian trees, each written as one pair of parentheses for
each reading. One has the coldest reading of each branch at its root, and the other the warmest. If
a branch's warmest reading is below the threshold, the whole branch is a cold spell. If not, the
search splits it there, trims each side to where a spell could be, and skips a side that's too
short. Pages are searched on every core, and spells that run from one into the next are joined.
src/layout.stet and src/page.stet describe the file, and src/search.stet the search.
A search in a range reads every page too, and then keeps the spells that have a reading in it.
`totals` runs the same search, and notes each page's readings and gaps as it goes (src/totals.stet).

Every command checks the whole store against its checksums, and each page's gaps against its times.
An `add` of later rows usually writes only those, and any other rewrites the store. A store from
version 1, which had no pages, is converted each time it's read (60 ms for ten years) until an `add`
saves it in the new form.

Ten years of readings, one a minute to a hundredth of a degree, take about 8 MB where their CSV takes
140 MB. On four cores, with the times from bench/load.py:

| Command | Time | Memory |
|-|-|-|
| Adding them to a new store, from a file that's in order | 80 ms | 11 MB |
| Adding one more day | 4 ms | 4 MB |
| A search, of them all or in a range | 3 to 4 ms on average | 3 to 4 MB |
| Totals by month | 3 to 4 ms on average | 4 to 6 MB |
| Totals by day, which is 3,652 lines | 5 to 6 ms on average | 4 to 6 MB |
| An export to a file | 70 ms | 14 MB |

A log that's out of order is sorted in memory, which at that size takes 0.7 s and 270 MB. If the
logger's clock drifts, every row's time has to be checked, and a search takes about 5 ms. If it runs
late and often loses readings, that's about 9 ms, and totals take about 13 ms.

## What's proved
A proof covers every input, where a test covers only those that it tries. The proofs start once your
log and your options have been read, and stop before anything is printed. The rules' numbers are
those in NOTES.md, and src/rules.stet says what a spell is in plain rows.

**Searching (rules 1 to 4).** Unless it refuses the store or crashes, a search finds exactly the
spells that you asked for in the rows of all the store's pages. That holds whatever the trees say,
and however the rows are divided among pages and cores, down to the packed bits of the temperatures
and times.
- Every reading in a spell meets the threshold, and there's no gap or blank row inside it.
- It can't be made longer at either end.
- Its times, and its lowest and highest readings, are right.
- Every spell that lasts as long as you asked and has a reading in the range is listed, once and in
  order, and no other. So none is over before the range, or starts at its end or later.
- A range that has every row leaves out no spell, and an end that you don't give leaves out no row.

**Totals (part of rule 10).** The search that `totals` runs has the same proof. Given those spells
and the periods, each period gets exactly the number of spells that touch it, and the seconds of
them that lie in it. If the periods follow on from before the first spell to after the last, those
seconds add up to the spells' lengths.

**Adding (part of rule 5).** These proofs suppose that nothing else writes the file meanwhile.
- The usual first `add`, from a named file that's in order, takes a fast path. Its pages are in
  order and don't overlap.
- The pages that any other `add` sets out to save hold all of the store's rows and all those read
  from the log, in order. No reading is lost or changed, and none is made up.
- If an `add` is refused because two readings disagree, they really do.
- When an `add` appends to the file, it never writes over or cuts off a stored page, or the directory
  that lists it. It syncs what it appended before it changes the header, and all its writes are
  synced when it succeeds.
- Whatever form a store is in, an `add` keeps the file that it read open until it has saved, as its
  lock needs.

**Damage (part of rule 6).**
- A store only opens if its header and its directories have the right checksums, or for version 1,
  the whole file has. After an `add` that was cut off, the header may be the spare one that it left.
  The pages and directories fill the store up to the end that the header gives.
- A search only succeeds if every page has the checksum that its directory gives.
- Whatever its bytes are, a page that opens has its rows in order, split at every gap and nowhere
  else.
- No bytes can crash the code that finds a page's blocks of packed numbers.

A checksum can't catch every change. Someone who alters a reading and puts the checksums right has
made another sound store, whose spells you'd be shown.

**Size (rule 7).** In each page, the parentheses of each kind of tree take two bits a row, rounded up
to eight bytes. Blank rows count too. That leaves out a byte or two for where a tree's root is, which
is stored again after every gap.

## What's checked on every call
- Each page is read back as it's packed, and has to give exactly the rows that went into it. If it
  didn't, the `add` would stop with the store unchanged. The code that packs it isn't proved, and
  the proofs about adding rest on this check.
- The parentheses that a search walks pair up, and the readings that they give as a spell's lowest
  and highest really are. If not, the store is refused as damaged.
- A period's `time` is no more than its `recorded` (rule 11). If it were, `totals` would stop before
  printing anything.

## What's only tested
These are tested, but not proved. A module's tests are beside it in src/, those of whole commands
are in src/commands/, and the scripts in test/ run the built program. `stet prove --thorough` checks
the proofs, and `stet test --thorough --scripts` runs all the tests.

**Reading and printing**
- CSV is read correctly, however its lines are shared among cores. So are time zones and options,
  such as a threshold, a length, or a time after `--since` or `--until`.
- A log that's cut off gives just its complete lines, and no reading is dropped silently unless it
  passes for a header (rules 8 and 9). Generated logs are cut at every byte.
- Everything is printed correctly, with each number of `totals` in its own column.

**Searching and totals**
- A sound store is never refused, and a search never crashes. The search is compared with a plain
  scan on every six-minute record of three temperatures, on generated records and ranges, and on ten
  years of readings.
- The parentheses are the readings' Cartesian trees, and they're searched correctly. A slip there
  could refuse a sound store or crash a search, but couldn't give a wrong spell.
- Each period of `totals` starts and ends when it should.
- The `readings`, `first` and `last` of `totals` are right, and `recorded` has no part of a gap
  (rules 10 and 11). They're compared with a plain count on every six-row record around one
  midnight, on generated records in several zones, and on ten years of readings.

**Adding**
- The pages of a first `add` on the fast path have every row of the log.
- The file ends up holding the pages that an `add` set out to save, each in its place, with a header
  and directories that lead to them all and read back as they were written.
- A store of version 1 is converted to the same rows.
- A power cut or a failing disk loses nothing (rule 5).
- An `add` takes a lock that keeps others out, so adds that run at once all succeed and keep all
  their readings (rules 5 and 12). Four are run in many simulated orders on each form of store, and
  on a missing one, and six are run for real.
- The spacing warning goes by the new rows (rule 13). It's tried on generated logs that overlap the
  store.

**Damage**
- `add`, `info` and `export` check every page, as a search does.
- No bytes can crash the code that reads a store. That's only proved of the part that finds a page's
  blocks.
