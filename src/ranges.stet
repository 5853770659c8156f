// The range of time that a search is limited to.

import ./record

// The seconds from `since` up to `until`. Unless they're given, it has every time that a row can.
pub data Range { since: Int = record.first_time, until: Int = record.last_time + 1 }

pub fn Range.has(self, seconds: Int) -> Bool { @since <= seconds < @until }

// Whether the time from `first` to `last` is neither over before the range, nor starts after it.
pub fn Range.overlaps(self, first: Int, last: Int) -> Bool { @since <= last and first < @until }
