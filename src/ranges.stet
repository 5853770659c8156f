// The range of time that a search is limited to.

import zone { ParsedTime, Zone }
import ./record { Time, whole_seconds }

// The seconds from `since` up to `until`. Unless they're given, it has every time that a row can.
pub data Range { since: Int = record.first_time, until: Int = record.last_time + 1 }

// One end of a range as it was written, before a time zone places it.
pub type Bound { written: Text, parsed: ParsedTime }

pub table BadRange | message: LogLine {
  skipped_since    | "--since is a time that the clocks skipped"
  skipped_until    | "--until is a time that the clocks skipped"
  out_of_order     | "--since must be earlier than --until"
}

pub fn Range.has(self, seconds: Int) -> Bool { @since <= seconds < @until }

// Whether the time from `first` to `last` is neither over before the range, nor starts after it.
pub fn Range.overlaps(self, first: Int, last: Int) -> Bool { @since <= last and first < @until }

pub Bound is Shown {
  fn text(self) -> Text { @written }
}

pub Bound is FromText {
  misfit = "must be a time such as 2026-01-31, 2026-01-31 06:30 or 2026-01-31T06:30:00+01:00"

  fn read(text: Str) -> Bound? {
    written = text.trim()
    Bound { written, parsed: try zone.parse_iso8601(written) }
  }
}

// A bound that has no offset is in the zone.
pub fn between(since: Bound?, until: Bound?, local: Zone) -> Range fails BadRange {
  // An end that isn't given leaves out no row.
  claim every seconds: Time {
    if succeeds {
      (since is not none or result.since <= seconds)
        and (until is not none or seconds < result.until)
    }
  }

  var range = Range {}
  if since is some(bound) { range.since = bound.seconds(local) else fail :skipped_since }
  if until is some(bound) { range.until = bound.seconds(local) else fail :skipped_until }
  if (since, until) is (some(_), some(_)) and range.since >= range.until { fail :out_of_order }
  range
}

// Returns none for a time of day that the clocks skipped.
fn Bound.seconds(self, local: Zone) -> Int? {
  if @is_date_alone() {
    return local.start_of_day(@parsed.local_time().date).seconds()
  }

  match @parsed.moment_in(local) {
    :unique(first) | :ambiguous(first, _) => whole_seconds(first)
    :skipped(_, _) => none
  }
}

// In every form, one of these comes before a time of day.
fn Bound.is_date_alone(self) -> Bool { not @written.bytes.any(byte => byte is 'T' | 't' | ' ') }
