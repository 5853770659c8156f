// A bit for each row of a page, which is set if the row is marked.

pub data Marks { words: List<u64> }

pub inline fn Marks.has(self, index: Size) -> Bool { (@words[index / 64] >> (index % 64)) & 1 == 1 }

pub inline fn Marks.invert(edit self) {
  for edit word in @words { word = ~word }
}

// Returns the first row from start up to end that's marked, or that isn't, or else end.
pub inline fn Marks.first(self, is_marked: Bool, start: Size, end: Size) -> Size {
  claim min(start, end) <= result <= end

  var at = start
  while at < end {
    rest = @matches(is_marked, at / 64) >> (at % 64)
    if rest != 0 { return min(at + rest.trailing_zeros(), end) }
    at += 64 - at % 64
  }

  end
}

// Returns the row after the last such one, or else start.
pub inline fn Marks.after_last(self, is_marked: Bool, start: Size, end: Size) -> Size {
  claim start <= result <= max(start, end)

  var at = end
  while at > start {
    rest = @matches(is_marked, (at - 1) / 64) <<% (63 - (at - 1) % 64)
    if rest != 0 { return max(at - rest.leading_zeros(), start) }
    at -= 1 + (at - 1) % 64
  }

  start
}

inline fn Marks.matches(self, is_marked: Bool, word: Size) -> u64 {
  if is_marked { @words[word] } else { ~@words[word] }
}
