// What the commands print for a person to read.

import ./logs { temperature_text, time_text }
import ./merge { Conflict }

pub fn conflict_message(conflict: Conflict) -> Text {
  readings = "{temperature_text(conflict.first)} and {temperature_text(conflict.second)}"
  "two readings disagree about {time_text(conflict.time)}: {readings}"
}

// Writes a length of time as the options accept it, such as 2d3h15m.
pub fn length_text(seconds: Size) -> Text {
  if seconds == 0 { return "0s" }

  var text = "", left = seconds
  for (unit, letter) in [(86_400, "d"), (3600, "h"), (60, "m"), (1, "s")] {
    if left >= unit { text.add("{left / unit}{letter}") }
    left %= unit
  }

  text
}

test length_text {
  0       => "0s"
  600     => "10m"
  3601    => "1h1s"
  184_500 => "2d3h15m"
}
