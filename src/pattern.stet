// Reads a logger's usual lines eight bytes at a time.
//
// Most lines differ from the one above only in their time of day and temperature. A Pattern holds
// the rest, taken from a line that logs.stet has read in full. It leaves any line that it isn't
// sure of to that reader, so it never has to refuse one.

import time
import zone { Zone }
import ./record { Degrees, Row, Temperature, Time }

const each_byte: u64 = 0x0101_0101_0101_0101
const zeros: u64 = '0' * each_byte

// In `2026-01-31T06:30:00Z,21.5` the clock is `06:30:00`, and the suffix is `Z,`.
const clock_at = 11
const blank_clock = "00:00:00".bytes.load_le64(0)

// No load goes further than this into a line.
const reach = 40

type ClockSize = Int where it == 5 or it == 8
type ByteCount = Int where 1 <= it <= 8

pub type Pattern {
  date_start: u64,
  date_end: u32,
  clock_size: ClockSize,
  suffix: u64,
  suffix_size: ByteCount,
  midnight: Int,
  until: Time,
}

// The line's time is `seconds`.
pub fn Pattern.of(line: [u8], seconds: Time, local: Zone) -> Pattern? {
  if line.size < clock_at + 6 or time.Date.parse(line[..10]) is none { return none }
  if line[10] is not ('T' | ' ') { return none }

  clock_size: ClockSize = if line[clock_at + 5] == ':' { 8 } else { 5 }
  after_clock = try line.slice(clock_at + clock_size, line.size)
  suffix_size = try ByteCount.of((try after_clock.find(',')) + 1)
  Pattern {
    date_start: line.load_le64(0),
    date_end: line.load_le32(7),
    clock_size,
    suffix: after_clock[..suffix_size].load_le64_padded(),
    suffix_size,
    midnight: seconds - (try clock_seconds(line[clock_at..].load_le64_padded(), mask(clock_size))),
    until: unrepeated_end(seconds, local),
  }
}

// The last second before the clocks next change, or before the times that they'll then show again.
fn unrepeated_end(seconds: Time, local: Zone) -> Time {
  now = Moment.from_seconds(seconds)
  change = local.next_change(now) else return record.last_time
  repeated = max(local.offset_at(now).seconds - local.offset_at(change).seconds, 0)
  max(change.seconds() - 1 - repeated, seconds)
}

// Reads lines for as long as they match, their times rise from `after`, and their temperatures
// aren't among the marks. Returns how many bytes those lines take.
pub simd fn Pattern.read(
  self,
  text: [u8],
  after: Time,
  marks: [Degrees],
  edit rows: List<Row>,
) -> Size {
  var at: Size = 0, latest = after
  while at + reach <= text.size and Shape.of(text[at + @number_at()..]) is some(shape) {
    size = @read_shape(shape, text[at..], latest, marks, edit rows)
    if size == 0 { break }
    at += size
    latest = rows[rows.size - 1].time
  }

  at
}

fn Pattern.number_at(self) -> Size { clock_at + @clock_size + @suffix_size }

inline fn Pattern.read_shape(
  self,
  shape: Shape,
  text: [u8],
  after: Time,
  marks: [Degrees],
  edit rows: List<Row>,
) -> Size {
  (clock_mask, suffix_mask) = (mask(@clock_size), mask(@suffix_size))
  (ending_at, ending_mask) = (@number_at() + shape.size, mask(shape.ending_size))

  var at: Size = 0, latest = after
  while at + reach <= text.size {
    line = text[at..at + reach]
    if line.load_le64(0) != @date_start or line.load_le32(7) != @date_end { break }
    if line.load_le64(clock_at + @clock_size) & suffix_mask != @suffix { break }
    if u64(line.load_le16(ending_at)) & ending_mask != shape.ending { break }

    seconds = @midnight + (clock_seconds(line.load_le64(clock_at), clock_mask) else break)
    if not (latest < seconds <= @until) { break }

    temperature = shape.read(line.load_le64(@number_at())) else break
    if marks.any(mark => mark == temperature) { break }

    rows.push(Row { time: seconds, temperature })
    latest = seconds
    at += ending_at + shape.ending_size
  }

  at
}

fn mask(bytes: ByteCount) -> u64 { u64.max_value() >> (64 - 8 * bytes) }

inline fn clock_seconds(word: u64, clock_mask: u64) -> Int? {
  claim if result is some(seconds) { 0 <= seconds < 1 << 20 }

  // The sum sets a byte's top bit if a colon isn't 0, a digit is over 9, or a ten is over 5.
  digits = (word ^ blank_clock) & clock_mask
  if (digits | (digits +% 0x767a_7f76_7a7f_7676)) & (0x80 * each_byte) != 0 { return none }

  pairs = digits *% 10 +% (digits >> 8)
  hours = Int(pairs & 0xff)
  if hours > 23 { return none }
  3600 * hours + 60 * Int((pairs >> 24) & 0xff) + Int((pairs >> 48) & 0xff)
}

// How a temperature is written: an optional minus, one to three digits, optionally a point and up
// to four more, and the line's ending.
type Shape {
  size: ByteCount,
  sign: Int where it == 1 or it == -1,
  blank: u64,  // The text with every digit a 0.
  headroom: u64,  // How far below 127 each byte's largest difference from `blank` is.
  rotation: Int where 0 <= it < 64,  // It brings the point to the fourth byte.
  ending: u64,
  ending_size: ByteCount,
}

inline fn Shape.of(text: [u8]) -> Shape? {
  // Line endings don't have the bit 0x20, and points don't have the bit 0x10 that digits do.
  word = text.load_le64(0)
  size = try ByteCount.of((~word & (0x20 * each_byte)).trailing_zeros() / 8)
  sign_size = Int(text[0] == '-')
  point = min((~word & ((0x10 * each_byte) <<% 8)).trailing_zeros() / 8, size)
  if not (1 <= point - sign_size <= 3) or size - point > 5 { return none }

  (sign_byte, point_byte) = (u64(sign_size), u64(1) << (8 * point))
  ending_size: ByteCount = if text[size] == '\r' { 2 } else { 1 }
  Shape {
    size,
    sign: 1 - 2 * sign_size,
    blank: zeros ^ (sign_byte * ('0' ^ '-')) ^ (point_byte * ('0' ^ '.')),
    headroom: 0x76 * each_byte + 9 * (sign_byte | point_byte),
    rotation: (8 * (11 - point)) % 64,
    ending: if ending_size == 2 { '\r' | ('\n' << 8) } else { '\n' },
    ending_size,
  }
}

inline fn Shape.read(self, word: u64) -> Temperature? {
  written = (word ^ @blank) & mask(@size)
  if (written | (written +% @headroom)) & (0x80 * each_byte) != 0 { return none }

  // It's lined up as 021.5000, and then closed up to 00215000.
  aligned = written.rotate_left(@rotation)
  digits = aligned +% (aligned & 0xff_ffff) * 255
  pairs = ((digits *% (1 + (10 << 8))) >> 8) & 0x00ff_00ff_00ff_00ff
  fours = ((pairs *% (1 + (100 << 16))) >> 16) & 0x0000_ffff_0000_ffff
  Temperature.of(Degrees.units(@sign * Int((fours *% (1 + (10_000 << 32))) >> 32)))
}
