test is_header {
  "time", "temperature", true                     => true
  "time", "28-0316a2797cff", true                 => true
  "Saturday", "21.5C", true                       => true
  "31 January", "warm", true                      => false
  "Saturday", "21.5", true                        => false
  "Sat 31 Jan 06:00", "-.5C", true                => false
  "\u{fffd}poque", "\u{fffd}C", false             => true
  "\u{fffd}2026-01-31 11:00", "\u{fffd}17", false => false
}
