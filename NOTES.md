# Notes

## Open questions
- **How long is a spell?** It's taken to run from its first reading to its last, so that no time is
  counted that the sensor didn't see. Three hourly readings make a spell of 2h, and one makes 0s.
- **What is a gap?** A row with no temperature, or two rows that are one and a half intervals or
  more apart. So one lost reading is a gap, and a logger that runs a little late isn't.
- **Does a reading of exactly the threshold meet it?** No: 5.0 is neither below 5 nor above 5.
- **What is a spell's "depth"?** It's taken to be the threshold that all of its readings pass.

## Rules that must always hold
1. Every reading in a spell that I'm shown meets my threshold.
2. A spell is as long as it can be: the reading on each side fails the threshold, or is missing.
3. A gap always ends a spell, so missing hours never count as warm or cold.
4. I'm shown every spell that lasts as long as I asked, once and in order, and no shorter one.
5. A reading that I've stored is never lost or changed, even if the power fails while I add more.
6. A damaged store is refused, and never gives me wrong spells.
7. Each tree takes two bits for each reading.
