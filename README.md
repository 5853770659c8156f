# spells

Stores a greenhouse's temperature history as succinct Cartesian trees, and finds unbroken warm or
cold spells for any threshold.

    stet build -o tmp/spells

    tmp/spells add tmp/house - --every 1h <<END
    time,temperature
    2026-01-31 00:00,6
    2026-01-31 01:00,4.5
    2026-01-31 02:00,-1.25
    2026-01-31 03:00,2
    2026-01-31 05:00,1
    2026-01-31 06:00,3
    2026-01-31 07:00,9
    END

    tmp/spells find tmp/house --below 5 --for 1h

The reading for 04:00 is missing, so that night has two cold spells:

    from                       to                             length    lowest   highest
    2026-01-31T01:00:00Z       2026-01-31T03:00:00Z               2h     -1.25       4.5
    2026-01-31T05:00:00Z       2026-01-31T06:00:00Z               1h         1         3

| Command | What it does |
|-|-|
| `add STORE CSV` | Adds `time,temperature` rows from a file, or from standard input for `-`. They may be in any order, and may repeat stored ones. A new store needs `--every`, the logger's interval. `--missing NaN` names what the logger writes for no reading |
| `find STORE` | Lists the spells `--below` or `--above` a temperature. With `--for 4h`, only those that last that long from their first reading to their last |
| `info STORE` | Says what the store holds, and in how many bits |
| `export STORE` | Prints the rows as CSV |

A gap is a row with no temperature, or a wait of one and a half intervals or more. Times are printed
in UTC, and read as UTC unless they have an offset. With `--local`, the machine's time zone is used
for both. The exit code is 1 if a command is refused, and 2 for a wrong command line.

## How it works
A store is cut into pages of up to 16,384 rows, which is eleven days at one a minute. A page has the
packed times and temperatures, and two Cartesian trees, each written as one pair of parentheses for
each reading. One has the coldest reading of each branch at its root, and the other the warmest. If
a branch's warmest reading is below the threshold, the whole branch is a cold spell. If not, the
search splits it there, trims each side to where a spell could be, and skips a side that's too
short. Pages are searched on every core, and spells that run from one into the next are joined.
src/layout.stet and src/page.stet describe the file, and src/search.stet the search.

Every command checks the whole store against its checksums. An `add` of later rows usually writes
only those, and any other rewrites the store. A store from version 1, which had no pages, is
converted each time it's read (60 ms for ten years) until an `add` saves it in the new form.

Ten years of readings, one a minute to a hundredth of a degree, take about 8 MB where their CSV takes
140 MB. On four cores, with the times from bench/load.py:

| Command | Time | Memory |
|-|-|-|
| Adding them to a new store, from a file that's in order | 80 ms | 11 MB |
| Adding one more day | 4 ms | 4 MB |
| A search | 3 to 4 ms on average | 3 to 4 MB |
| An export to a file | 70 ms | 14 MB |

A log that's out of order is sorted in memory, which at that size takes 0.7 s and 270 MB.

## What's proved
- A spell that the search returns lasts as long as you asked.
- The part of a spell that's found in a page lies within one of that page's unbroken stretches of
  readings, whatever the trees say. Joining those parts between pages is only tested.
- A page's rows are split into those stretches at every gap, and its readings nowhere else.
- When rows are merged, each reading is kept unchanged, none is made up, and they end up in order.
  Choosing which rows need merging, and keeping the rest, is only tested.
- No input can crash the reading of the headers of a packed column or of packed temperatures.

**Checked on every call:** that each reading in a spell meets the threshold, and that the store's
checksums are right. If either fails, the store is refused as damaged. A page's trees are checked to
be balanced before they're walked.

**Only tested:**
- That each spell is as long as it can be, and that comparing 64 packed readings with a threshold
  agrees with unpacking each. Two `tested` claims in src/search.stet cover these within a page.
- That no spell is left out or repeated, that they come in order, and that their lowest and highest
  readings are right. The search is compared with a plain scan on every six-minute record of three
  temperatures, on generated records, and on ten years of readings.
- That a store, or one of version 1, reads back the rows and stretches that went into it, at two
  bits a row for each tree.
- That a merge is refused only when two readings disagree.
- That a power cut, a failing disk or a second `add` at the same time loses nothing.
- Reading CSV, time zones, options and all that's printed.
