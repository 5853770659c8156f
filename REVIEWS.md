# Reviews

## 2027-01-08, of 0a42d54
One small bug: a warning that isn't given. I saw no lost reading and no panic.

### Bug: no warning of a changed spacing, when a growing log is added again
    printf '2026-01-31 00:%s,9\n' 00 10 20 30 40 50 > log.csv
    spells add house log.csv --every 10m
    printf '2026-01-31 %s,-2\n' 01:00 01:30 02:00 02:30 03:00 >> log.csv
    spells add house log.csv

- **Right answer:** the second `add` saves the five rows, and warns that they're 30m apart. NOTES.md
  says that `add` warns "if the new rows' usual spacing doesn't suit the store's interval", and
  README.md invites you to add one log again as it grows. The same five rows do get the warning if
  they're added alone.
- **What it did:** it printed `added 5 readings, 11 in all`, with no warning, and exited with 0. Each
  new step is a gap, so `find house --below 0 --for 1h` says `no spells` of two hours of frost, and
  nothing has told the gardener why. It was the same with all of January at 10m and then all of
  February at 30m.

### For the owner to decide
These are as README.md or NOTES.md describes them, but could hurt a user. I saw each one.
1. **A spell isn't cut at `--since` or `--until`** (the open question in NOTES.md). With hourly
   readings of -9, 1 and 2 from 22:00 on 31 January, `--below 5 --for 2h --since 2026-02-01` lists a
   2h spell with a lowest of -9. February has one reading of it, which is 2. The ticket asks to
   search "just the readings" in the range, and `totals` gives a month only its own part.
2. **With `--local`, the hour that comes twice can be stored an hour out,** with no warning and no way
   to correct it. README.md names a log that starts there, has a gap there or repeats a line. It
   also happens with none of those, if the logger is late or was restarted. In London on 2026-10-25:
   - With `--every 1h`, take `00:00`, `01:00`, `01:15` and `02:15`, where the third is 15 minutes
     late. It's stored as 00:15Z and not 01:15Z, which makes a gap and ends a spell.
   - With `--every 2h`, take rows from 16:00 the day before until `00:00`, a restart at `00:10`,
     and then `01:10` and `03:10`. `01:10` is stored as 00:10Z and not 01:10Z, with the same effect.
3. **After `cat a b > c` of two stores,** `c` reads as just `a`, and the next `add` erases `b`'s
   bytes. No command warns of it.
4. **A first line with a bad time and a bad temperature is taken for a header,** despite rule 9. So
   `echo 'Sat 31 Jan 06:00,21.5C' | spells add house -` says `added 0 readings` and exits with 0. A
   script that adds one such line at a time would never see an error.

Not documented, but it loses nothing: when six `add`s made one new store at once, some were refused
with `it's busy` and exit code 1, about one in fifteen. Two at once never were, nor six on a store
that already existed.

### What I tried
- About 2,200 generated stores of up to 150,000 rows, against a separate model of `add`, `export`,
  `find`, `totals` and the gaps in `info`. They had 16 time zones, drift, gaps, blank rows, ties,
  overlapping and reversed logs, and ranges that end on a reading or at a page's edge. All agreed.
- About 3,900 stores with extreme times, intervals and temperatures. Each exported exactly, and was
  refused once a bit was flipped or it was cut short.
- Odd forms of time, number and length, the years 0 and 9999, and ten years of sawtooth and of
  alternating readings. No command took more than 1.4 s.
- Symbolic and hard links, pipes, a store as its own log, a full standard output, about 36,000
  rounds of `add`s at once, and 400 `add`s that were sent SIGKILL at a random moment.
- Not tried: a real power cut, stores of version 1, and stores with forged checksums.

## 2027-01-08, of 1778cd8
A second review, of what the first didn't try. One bug, which loses readings without warning. I saw
no panic and no wrong spell.

### Bug: two `add`s at once lose readings, if the store is of version 1 or has a torn header
This store has one reading, and was written by version 1 of the program (ffb5204):

    echo U1BFTExTAZAcAQKAmOqXDQEAoP4KAQACAAAAAAAAAAIAAAAAAAAANjVw0w== | base64 -d > house
    echo '2026-01-31 01:00,1' > a.csv
    echo '2026-01-31 02:00,2' > b.csv
    spells add house a.csv & spells add house b.csv; wait
    spells export house

- **Right answer:** three rows, for 00:00, 01:00 and 02:00. Rule 5 says that a stored reading is
  never lost, and README.md says that "a second `add` at the same time loses nothing".
- **What it did:** both printed `added 1 reading, 2 in all` and exited with 0, and the export had
  only one of the two new readings. That happened in 147 of 200 tries. With the same store in
  today's form it happened in none, nor did it with version 1 of the program.
- **With ten years of readings** in a store of version 1, two `add`s of a day each lost one of the
  days in 18 of 20 tries, and in 14 of 20 if they started 30 ms apart.

The same happens after a power cut has torn a store's header, so that it's read by its spare. Making
`house` like this lost a reading in 155 of 200 tries:

    echo '2026-01-31 00:00,9' | spells add whole - --every 1h
    (head -c 23 whole; head -c 4 /dev/zero; tail -c +28 whole; head -c 27 whole) > house

Either store is only at risk until one `add` has finished. So `spells add house /dev/null`, run by
itself, avoids the bug.

### For the owner to decide
Nothing new. The four points of the review above still stand, and so does its bug, since the code
hasn't changed.

### What I tried
- 400 stores of up to 40,000 rows, made by version 1 of the program. Both versions gave the same
  rows, spells and gaps, and an `add` of earlier or later rows kept them all.
- Six kinds of `add`, at each of 286 calls on their files in all: killed there, given a disk error or
  a full disk there, or held there while an `export` and another `add` ran. Only the bug above lost
  anything. A rewrite that's stopped can leave a hidden `.house.*.saving~` beside the store, which an
  `add` that appends doesn't remove.
- 857 files that a power cut could leave during an append, built by hand. Each had the old rows or
  the new ones, and took another `add`.
- 24,000 stores of both versions, with bytes changed and their checksums put right. Nothing panicked
  or hung. `find` and `export` both accepted 8,339, and then the spells were those of the rows.
- A log that grew to a million rows in pieces that ended anywhere, while two loops added it and a
  third ran `totals`. Every answer was consistent, and the store ended with every reading.
- 110 million rows, standard input that's partly read or closed, dangling and looping links, odd
  file names, a store's mode and owner, 12 settings of `TZ`, and the rarer forms of ISO 8601.
- Not tried: a real power cut, a network file system, and a user who isn't root.
