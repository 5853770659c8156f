// Reads a logger's usual lines eight bytes at a time.
//
// Most lines differ from the one above only in their time of day and temperature. A Pattern holds
// the rest, taken from a line that logs.stet has read in full. It leaves any line that it isn't
// sure of to that reader, so it never has to refuse one.

import time
import ./record { Degrees, Row, Temperature, Time }

const each_byte: u64 = 0x0101_0101_0101_0101
const zeros: u64 = '0' * each_byte

// In `2026-01-31T06:30:00Z,21.5` the clock is `06:30:00`, and the suffix is `Z,`.
const clock_at = 11
const blank_clock = "00:00:00".bytes.load_le64(0)

// No load goes further than this into a line.
const reach = 40

type ClockSize = Int where it == 5 or it == 8
type ByteCount = Int where 1 <= it <= 8

pub type Pattern {
  date_start: u64,
  date_end: u32,
  clock_size: ClockSize,
  suffix: u64,
  suffix_size: ByteCount,
  midnight: Int,
  until: Time,
}

// The line's time is `seconds`, and the logger's clock isn't put forward or back up to `until`.
pub fn Pattern.of(line: [u8], seconds: Time, until: Time) -> Pattern? {
  if line.size < clock_at + 6 or time.Date.parse(line[..10]) is none { return none }
  if line[10] is not ('T' | ' ') { return none }

  clock_size: ClockSize = if line[clock_at + 5] == ':' { 8 } else { 5 }
  after_clock = try line.slice(clock_at + clock_size, line.size)
  suffix_size = try ByteCount.of((try after_clock.find(',')) + 1)
  Pattern {
    date_start: line.load_le64(0),
    date_end: line.load_le32(7),
    clock_size,
    suffix: after_clock[..suffix_size].load_le64_padded(),
    suffix_size,
    midnight: seconds - (try clock_seconds(line[clock_at..].load_le64_padded(), mask(clock_size))),
    until,
  }
}

// Reads lines for as long as they match, their times rise from `after`, and their temperatures
// aren't among the marks. Returns how many bytes those lines take.
pub simd fn Pattern.read(
  self,
  text: [u8],
  after: Time,
  marks: [Degrees],
  edit rows: List<Row>,
) -> Size {
  clock_mask = mask(@clock_size)
  suffix_mask = mask(@suffix_size)
  suffix_at = clock_at + @clock_size
  number_at = suffix_at + @suffix_size

  var at: Size = 0, latest = after
  while at + reach <= text.size {
    line = text[at..at + reach]
    if line.load_le64(0) != @date_start or line.load_le32(7) != @date_end { break }
    if line.load_le64(suffix_at) & suffix_mask != @suffix { break }

    seconds = @midnight + (clock_seconds(line.load_le64(clock_at), clock_mask) else break)
    if not (latest < seconds <= @until) { break }

    // Digits, points and signs have the bit 0x20, and line endings don't.
    number = line.load_le64(number_at)
    size = ByteCount.of((~number & (0x20 * each_byte)).trailing_zeros() / 8) else break
    var end = number_at + size
    if line[end] != '\n' {
      if line[end] != '\r' or line[end + 1] != '\n' { break }
      end += 1
    }

    temperature = parse_number(number, size) else break
    if marks.any(mark => mark == temperature) { break }

    rows.push(Row { time: seconds, temperature })
    latest = seconds
    at += end + 1
  }

  at
}

fn mask(bytes: ByteCount) -> u64 { u64.max_value() >> (64 - 8 * bytes) }

inline fn clock_seconds(word: u64, clock_mask: u64) -> Int? {
  claim if result is some(seconds) { 0 <= seconds < 1 << 20 }

  // The sum sets a byte's top bit if a colon isn't 0, a digit is over 9, or a ten is over 5.
  digits = (word ^ blank_clock) & clock_mask
  if (digits | (digits +% 0x767a_7f76_7a7f_7676)) & (0x80 * each_byte) != 0 { return none }

  pairs = digits *% 10 +% (digits >> 8)
  hours = Int(pairs & 0xff)
  if hours > 23 { return none }
  3600 * hours + 60 * Int((pairs >> 24) & 0xff) + Int((pairs >> 48) & 0xff)
}

// Reads an optional minus, one to three digits, and optionally a point and up to four more.
inline fn parse_number(word: u64, size: ByteCount) -> Temperature? {
  is_negative = word & 0xff == '-'
  length = size - Int(is_negative)
  unsigned = ((word ^ zeros) & mask(size)) >> (8 * Int(is_negative))
  whole_size = min((unsigned & (0x10 * each_byte)).trailing_zeros() / 8, length)
  if not (1 <= whole_size <= 3) or length - whole_size > 5 { return none }

  // It's lined up as 021.5000, and then closed up to 00215000.
  aligned = unsigned <<% (8 * (3 - whole_size))
  if whole_size < length and (aligned >> 24) & 0xff != '.' ^ '0' { return none }
  digits = (aligned & 0xffff_ffff_0000_0000) | ((aligned & 0xff_ffff) << 8)
  if (digits | (digits +% 0x76 * each_byte)) & (0x80 * each_byte) != 0 { return none }

  pairs = ((digits *% (1 + (10 << 8))) >> 8) & 0x00ff_00ff_00ff_00ff
  fours = ((pairs *% (1 + (100 << 16))) >> 16) & 0x0000_ffff_0000_ffff
  units = Int((fours *% (1 + (10_000 << 32))) >> 32)
  Temperature.of(Degrees.units(if is_negative { -units } else { units }))
}
