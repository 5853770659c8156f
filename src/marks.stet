// A bit for each row of a page, which is set if the row is marked.

pub data Marks { words: List<u64> }

pub spec fn Marks.is_set(self, index: Int) -> Bool {
  0 <= index < 64 * @words.size and has_bit(@words[index / 64], index % 64)
}

pub inline fn Marks.has(self, index: Size) -> Bool {
  claim result == @is_set(index)

  (@words[index / 64] >> (index % 64)) & 1 == 1
}

pub inline fn Marks.invert(edit self) {
  claim @words.size == old @words.size
  claim every index in 0..64 * @words.size { @is_set(index) != (old self).is_set(index) }

  for edit word in @words { word = ~word }
}

// Returns the first row from start up to end that's marked, or that isn't, or else end.
pub inline fn Marks.first(self, is_marked: Bool, start: Size, end: Size) -> Size {
  claim min(start, end) <= result <= end
  claim result == end or @is_set(result) == is_marked
  claim every index in start..result { @is_set(index) != is_marked }

  if start >= end { return end }
  near = @matches(is_marked, start / 64) >> (start % 64)
  if near != 0 { return min(start + near.trailing_zeros(), end) }
  for word in start / 64 + 1..=(end - 1) / 64 {
    found = @matches(is_marked, word)
    if found != 0 { return min(64 * word + found.trailing_zeros(), end) }
  }

  end
}

// Returns the row after the last such one, or else start.
pub inline fn Marks.after_last(self, is_marked: Bool, start: Size, end: Size) -> Size {
  claim start <= result <= max(start, end)
  claim result == start or @is_set(result - 1) == is_marked
  claim every index in result..end { @is_set(index) != is_marked }

  if start >= end { return start }
  near = @matches(is_marked, (end - 1) / 64) <<% (63 - (end - 1) % 64)
  proof last_bit_up_to(@matches(is_marked, (end - 1) / 64), (end - 1) % 64)
  if near != 0 { return max(end - near.leading_zeros(), start) }
  for word in reverse start / 64..(end - 1) / 64 {
    found = @matches(is_marked, word)
    if found != 0 { return max(64 * word + found.bit_width(), start) }
  }

  start
}

inline fn Marks.matches(self, is_marked: Bool, word: Size) -> u64 {
  claim every index in 64 * word..64 * word + 64 {
    has_bit(result, index - 64 * word) == (@is_set(index) == is_marked)
  }

  if is_marked { @words[word] } else { ~@words[word] }
}

// Shifting bit `top` to the top of a word leaves the last set bit up to there as its highest.
proof fn last_bit_up_to(word: u64, top: Int) {
  require 0 <= top < 64

  spec last = top - (word <<% (63 - top)).leading_zeros()
  claim word <<% (63 - top) == 0 or has_bit(word, last) by { cases top }
  claim every k in last + 1..top + 1 { not has_bit(word, k) }
}
