// A bit for each row of a page, which is set if the row is marked.

pub data Marks { words: List<u64> }

pub inline fn Marks.has(self, index: Size) -> Bool { (@words[index / 64] >> (index % 64)) & 1 == 1 }

pub inline fn Marks.invert(edit self) {
  for edit word in @words { word = ~word }
}

// Returns the first row from start up to end that's marked, or that isn't, or else end.
pub inline fn Marks.first(self, is_marked: Bool, start: Size, end: Size) -> Size {
  claim min(start, end) <= result <= end

  if start >= end { return end }
  near = @matches(is_marked, start / 64) >> (start % 64)
  if near != 0 { return min(start + near.trailing_zeros(), end) }
  for word in start / 64 + 1..=(end - 1) / 64 {
    found = @matches(is_marked, word)
    if found != 0 { return min(64 * word + found.trailing_zeros(), end) }
  }

  end
}

// Returns the row after the last such one, or else start.
pub inline fn Marks.after_last(self, is_marked: Bool, start: Size, end: Size) -> Size {
  claim start <= result <= max(start, end)

  if start >= end { return start }
  near = @matches(is_marked, (end - 1) / 64) <<% (63 - (end - 1) % 64)
  if near != 0 { return max(end - near.leading_zeros(), start) }
  for word in reverse start / 64..(end - 1) / 64 {
    found = @matches(is_marked, word)
    if found != 0 { return max(64 * word + found.bit_width(), start) }
  }

  start
}

inline fn Marks.matches(self, is_marked: Bool, word: Size) -> u64 {
  if is_marked { @words[word] } else { ~@words[word] }
}
