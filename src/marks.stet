// A bit for each row of a page, which is set if the row is marked.

pub data Marks { words: List<u64> }

pub inline fn Marks.has(self, index: Size) -> Bool { (@words[index / 64] >> (index % 64)) & 1 == 1 }

pub inline fn Marks.invert(edit self) {
  for edit word in @words { word = ~word }
}

// Returns the first row from start up to end that's marked, or that isn't, or else end.
pub inline fn Marks.first(self, is_marked: Bool, start: Size, end: Size) -> Size {
  if start >= end { return end }
  var word = start / 64
  var found = @matches(is_marked, word) & (u64.max_value() <<% (start % 64))
  while found == 0 {
    if word >= (end - 1) / 64 { return end }
    word += 1
    found = @matches(is_marked, word)
  }

  min(64 * word + found.trailing_zeros(), end)
}

// Returns the row after the last such one, or else start.
pub inline fn Marks.after_last(self, is_marked: Bool, start: Size, end: Size) -> Size {
  if start >= end { return start }
  var word = (end - 1) / 64
  var found = @matches(is_marked, word) & (u64.max_value() >> (63 - (end - 1) % 64))
  while found == 0 {
    if word <= start / 64 { return start }
    word -= 1
    found = @matches(is_marked, word)
  }

  max(64 * word + found.bit_width(), start)
}

inline fn Marks.matches(self, is_marked: Bool, word: Size) -> u64 {
  if is_marked { @words[word] } else { ~@words[word] }
}
