// Writes times, temperatures and lengths into a buffer, several bytes at a time.
//
// Each function returns where its text ends, and may overwrite a few bytes beyond that.

import time
import zone { Zone }
import ./record { Temperature, Time }

const day = 86_400
const spaces: u64 = 0x2020_2020_2020_2020
const zeros: u64 = 0x3030_3030_3030_3030

// A time is followed by spaces up to this width, whatever its offset.
pub const time_width = 27

const digit_pairs: List<u16> = List.filled_by(100, n => n.zero_pad(2).bytes.load_le16(0))

type WordSize = Int where 0 <= it <= 8

// Up to eight characters, the first of them in the lowest byte.
data Word { bytes: u64, size: WordSize }

// Writes times in a zone. It keeps the text that the times from `from` to `until` have in common.
pub type Calendar {
  local: read Zone,
  offset_from: Int = 0,
  offset_until: Int = -1,
  offset_minutes: time.Offset = 0,
  from: Int = 0,
  until: Int = -1,
  midnight: Int = 0,
  date_start: u64 = 0,
  date_end: u64 = 0,
  suffix: Word = Word { bytes: 0, size: 0 },
}

pub fn Calendar.new(local: Zone) -> Calendar { Calendar { local } }

pub inline fn Calendar.put(edit self, seconds: Time, edit out: [u8], at: Size) -> Size {
  if not (@from <= seconds <= @until) { @turn_to(seconds) }

  clock = u32(seconds - @midnight)
  digits = pair(clock / 3600) | (pair(clock / 60 % 60) << 24) | (pair(clock % 60) << 48)
  edit text = out[at..at + time_width]
  text.store_le64(0, @date_start)
  text.store_le64(8, @date_end)
  text.store_le64(11, digits | (':' << 16) | (':' << 40))
  text.store_le64(19, @suffix.bytes)
  at + 19 + @suffix.size
}

fn Calendar.turn_to(edit self, seconds: Time) {
  if not (@offset_from <= seconds <= @offset_until) {
    // An offset of a day or more can't be written, so such a zone gets the same instant in UTC.
    offset = @local.offset_at(Moment.from_seconds(seconds))
    @offset_minutes = time.Offset.of(offset.seconds / 60) else 0
    (@offset_from, @offset_until) = (seconds, record.offset_end(seconds, @local))
  }

  // So does a local time that's outside the years 0 to 9999.
  is_in_range = Time.of(seconds + 60 * @offset_minutes) is not none
  minutes = if is_in_range { @offset_minutes } else { 0 }
  day_number = (seconds + 60 * minutes).floor_div(day)
  @midnight = day * day_number - 60 * minutes
  @from = seconds
  @until = if is_in_range { min(@midnight + day - 1, @offset_until) } else { seconds }

  date = time.Date.from_day_number(day_number)
  year = pair(date.year / 100) | (pair(date.year % 100) << 16)
  @date_start = year | ('-' << 32) | (pair(date.month) << 40) | ('-' << 56)
  @date_end = pair(date.day) | ('T' << 16)
  @suffix = offset_word(minutes)
}

fn offset_word(minutes: time.Offset) -> Word {
  if minutes == 0 { return Word { bytes: 'Z' | (spaces <<% 8), size: 1 } }

  sign: u64 = if minutes < 0 { '-' } else { '+' }
  clock = pair(minutes.abs() / 60) | (':' << 16) | (pair(minutes.abs() % 60) << 24)
  Word { bytes: sign | (clock << 8) | (spaces <<% 48), size: 6 }
}

inline fn pair(number: Int) -> u64 { digit_pairs[number] }

// Leaves off trailing zeros, and puts spaces in front to fill the width.
pub inline fn put_temperature(
  degrees: Temperature,
  width: WordSize,
  edit out: [u8],
  at: Size,
) -> Size {
  number = unsigned_word(u64(degrees.units.abs()))
  sign_size = Int(degrees.units < 0)
  start = at + max(width - number.size - sign_size, 0)
  if width > 0 { out.store_le64(at, spaces) }
  out[start] = '-'
  out.store_le64(start + sign_size, number.bytes)
  start + sign_size + number.size
}

inline fn unsigned_word(units: u64) -> Word {
  // Each step halves the groups of digits, so 215000 ends as 00215000 with a digit in each byte.
  fours = (units / 10_000) | ((units % 10_000) << 32)
  hundreds = ((fours *% 10_486) >> 20) & 0x0000_007f_0000_007f
  pairs = hundreds | ((fours -% hundreds *% 100) <<% 16)
  tens = ((pairs *% 103) >> 10) & 0x000f_000f_000f_000f
  digits = tens | ((pairs -% tens *% 10) <<% 8)

  whole = (digits & 0xffff_ffff) >> 8
  fraction = digits & 0xffff_ffff_0000_0000
  first = (whole | (1 << 16)).trailing_zeros() / 8
  end = 8 - (fraction | (1 << 16)).leading_zeros() / 8
  Word {
    bytes: ((whole | fraction) ^ zeros ^ (('.' ^ '0') << 24)) >> (8 * first),
    size: end - first,
  }
}

// Writes a length of time as the options accept it, such as 2d3h15m, padded to the width.
pub inline fn put_length(seconds: Size, width: Size, edit out: [u8], at: Size) -> Size {
  put_days_and(seconds / day, seconds % day, width, edit out, at)
}

// The same, but never in days, such as 51h15m.
pub inline fn put_hours(seconds: Size, width: Size, edit out: [u8], at: Size) -> Size {
  put_days_and(0, seconds, width, edit out, at)
}

inline fn put_days_and(
  day_count: Size,
  seconds: Size,
  width: Size,
  edit out: [u8],
  at: Size,
) -> Size {
  require width <= 16

  days = unit_word(day_count, 'd')
  hours = unit_word(seconds / 3600, 'h')
  minutes = unit_word(seconds / 60 % 60, 'm')
  rest = if day_count == 0 and seconds == 0 {
    Word { bytes: '0' | ('s' << 8), size: 2 }
  } else {
    unit_word(seconds % 60, 's')
  }

  out.store_le64(at, spaces)
  out.store_le64(at + 8, spaces)
  var end = at + max(width - days.size - hours.size - minutes.size - rest.size, 0)
  for word in [days, hours, minutes, rest] {
    out.store_le64(end, word.bytes)
    end += word.size
  }

  end
}

// It's empty for a count of 0. No two Times are 10,000,000 days apart, and no period has as many
// hours.
inline fn unit_word(count: Size, letter: u8) -> Word {
  if count >= 100 {
    text = "{count}{Char(letter)}"
    return Word { bytes: text.bytes.load_le64_padded(), size: text.size }
  }

  Word {
    bytes: (pair(count) | (u64(letter) << 16)) >> (8 * Int(count < 10)),
    size: 2 * Int(count > 0) + Int(count >= 10),
  }
}

pub inline fn put_text(text: Str, edit out: [u8], at: Size) -> Size {
  out[at..at + text.size].copy_from(text)
  at + text.size
}

// Puts spaces in front to fill the width.
pub inline fn put_count(count: Size, width: WordSize, edit out: [u8], at: Size) -> Size {
  var digits = 1, rest = count
  while rest >= 10 { (digits, rest) = (digits + 1, rest / 10) }

  end = at + max(digits, width)
  out.store_le64(at, spaces)
  rest = count
  for edit digit in reverse out[end - digits..end] {
    digit = '0' + u8(rest % 10)
    rest /= 10
  }

  end
}

pub fn time_text(seconds: Time, local: Zone) -> Text {
  var calendar = Calendar.new(local)
  text_of((edit out) => calendar.put(seconds, edit out, 0))
}

pub fn temperature_text(degrees: Temperature) -> Text {
  text_of((edit out) => put_temperature(degrees, 0, edit out, 0))
}

pub fn length_text(seconds: Size) -> Text {
  text_of((edit out) => put_length(seconds, 0, edit out, 0))
}

fn text_of(put: fn(edit [u8]) -> Size) -> Text {
  var out = [u8(0); 32]
  end = put(edit out)
  out[..end].utf8_lossy()
}
