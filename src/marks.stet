// A bit for each row of a page, which is set if the row is marked.

pub data Marks { words: List<u64> }

pub inline fn Marks.has(self, index: Size) -> Bool { (@words[index / 64] >> (index % 64)) & 1 == 1 }

pub inline fn Marks.invert(edit self) {
  for edit word in @words { word = ~word }
}

// Returns the first marked row from start up to end, or end if there's none.
pub inline fn Marks.first(self, start: Size, end: Size) -> Size { @first_unlike(0, start, end) }

pub inline fn Marks.has_all(self, start: Size, end: Size) -> Bool {
  @first_unlike(u64.max_value(), start, end) == end
}

inline fn Marks.first_unlike(self, passed: u64, start: Size, end: Size) -> Size {
  claim min(start, end) <= result <= end

  var at = start
  while at < end {
    rest = (@words[at / 64] ^ passed) >> (at % 64)
    if rest != 0 { return min(at + rest.trailing_zeros(), end) }
    at += 64 - at % 64
  }

  end
}

// Returns the row after the last marked one from start up to end, or start if there's none.
pub inline fn Marks.after_last(self, start: Size, end: Size) -> Size {
  claim start <= result <= max(start, end)

  var at = end
  while at > start {
    rest = @words[(at - 1) / 64] <<% (63 - (at - 1) % 64)
    if rest != 0 { return max(at - rest.leading_zeros(), start) }
    at -= 1 + (at - 1) % 64
  }

  start
}
