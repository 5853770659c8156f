# spells

Stores a greenhouse's temperature history as succinct Cartesian trees, and finds unbroken warm or
cold spells for any threshold.

    stet build -o tmp/spells

    tmp/spells add tmp/house - --every 1h <<END
    time,temperature
    2026-01-31 00:00,6
    2026-01-31 01:00,4.5
    2026-01-31 02:00,-1.25
    2026-01-31 03:00,2
    2026-01-31 05:00,1
    2026-01-31 06:00,3
    2026-01-31 07:00,9
    END

    tmp/spells find tmp/house --below 5 --for 1h

The reading for 04:00 is missing, so that night has two cold spells:

    from                       to                             length    lowest   highest
    2026-01-31T01:00:00Z       2026-01-31T03:00:00Z               2h     -1.25       4.5
    2026-01-31T05:00:00Z       2026-01-31T06:00:00Z               1h         1         3

| Command | What it does |
|-|-|
| `add STORE CSV` | Adds `time,temperature` rows from a file, or from standard input for `-`. They may be in any order, and may repeat stored ones. A new store needs `--every`, the logger's interval. `--missing NaN` names what the logger writes for no reading |
| `find STORE` | Lists the spells `--below` or `--above` a temperature. With `--for 4h`, only those that last that long from their first reading to their last |
| `info STORE` | Says what the store holds, and in how many bits |
| `export STORE` | Prints the rows as CSV |

A gap is a row with no temperature, or a wait of one and a half intervals or more. Times are printed
in UTC, and read as UTC unless they have an offset. With `--local`, the machine's time zone is used
for both. The exit code is 1 if a command is refused, and 2 for a wrong command line.

## How it works
A store has the packed times and temperatures, and two Cartesian trees, each written as one pair of
parentheses for each reading. One has the coldest reading of each branch at its root, and the other
the warmest. If a branch's warmest reading is below the threshold, the whole branch is a cold spell.
The search skips a branch that's too short, or whose coldest reading isn't cold enough.
src/store.stet describes the file, and src/search.stet the search.

Ten years of readings, one a minute to a hundredth of a degree, take 8.5 MB where their CSV takes
135 MB. Adding them takes about 1.5 s and 260 MB of memory, and a search takes 10 to 80 ms. Each
`add` rewrites the store, which takes 0.4 s at that size.

## What's proved
- A spell that the search returns is as long as it can be, lasts as long as you asked, and lies
  within one of the store's unbroken stretches of readings. This is about the numbers as they're
  unpacked, and holds whatever the trees say.
- Rows are split into those stretches at every gap, and readings are split nowhere else.
- When rows are merged, each reading is kept unchanged, none is made up, and they end up in order.
- No input can crash the reading of a packed column's headers.

**Checked on every call:** that each reading in a spell meets the threshold, and that the store's
checksum is right. If either fails, the store is refused as damaged.

**Only tested:**
- That no spell is left out or repeated, that they come in order, and that their lowest and highest
  readings are right. The search is compared with a plain scan on every six-minute record of three
  temperatures, on generated records, and on ten years of readings.
- That a store reads back the rows and stretches that went into it, at two bits a row for each tree.
- That a merge is refused only when two readings disagree.
- That a power cut, a failing disk or a second `add` at the same time loses nothing.
- Reading CSV, time zones, options and all that's printed.
