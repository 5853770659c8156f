type Word = empty | full | mixed(u64)

test "each search agrees with a look at every row" (kinds: [Word; 4], from: u8, to: u8) {
  marks = Marks {
    words: kinds.map(kind => match kind {
      :empty => u64(0)
      :full => u64.max_value()
      :mixed(word) => word
    }),
  }

  (start, end) = (Int(min(from, to)), Int(max(from, to)))
  for is_marked in [false, true] {
    found =
      List.filled_by(end - start, i => start + i).filter(index => marks.has(index) == is_marked)
    expect marks.first(is_marked, start, end) == (found.first() else end)
    expect marks.after_last(is_marked, start, end) - 1 == (found.last() else (start - 1))
  }
}
