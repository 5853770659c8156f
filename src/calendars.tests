// Time zones, times and seasons that several modules' tests use.

import time
import zone { Zone }
import ./periods { Scheme, Season }
import ./record { Time }

pub const utc = "UTC0"

// In 2026, its clocks go from 02:00 to 03:00 on 03-29, and from 03:00 to 02:00 on 10-25.
pub const berlin = "CET-1CEST,M3.5.0,M10.5.0/3"

// In 2026, its clocks go from midnight to 01:00 on 03-08, and from 01:00 to midnight on 11-01.
pub const havana = "CST5CDT,M3.2.0/0,M11.1.0/1"

// In 2026, its clocks go back from 00:01 on 11-01 to 23:01 the day before.
pub const st_johns = "NST3:30NDT,M3.2.0/0:01,M11.1.0/0:01"

pub fn zone_of(rule: Str) -> Zone { zone.parse_posix(rule) else panic("that's a zone") }

// Its clocks skip the whole of 2011-12-30.
pub fn samoa() -> Zone {
  jump = Moment.from_seconds(at("2011-12-30T10:00:00Z"))
  Zone.from_changes(zone.Offset { seconds: -10 * 3600, name: "-10" }, [
    (jump, zone.Offset { seconds: 14 * 3600, name: "+14" }),
  ])
}

pub fn at(text: Str) -> Time {
  Time((time.parse(text) else panic("that's a time")).seconds())
}

pub fn season(text: Str) -> Scheme { :season(Season.read(text) else panic("that's a season")) }
