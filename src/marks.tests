type Word = empty | full | mixed(u64)

test "each search agrees with a look at every row" (kinds: [Word; 4], from: u8, to: u8) {
  marks = Marks {
    words: kinds.map(kind => match kind {
      :empty => u64(0)
      :full => u64.max_value()
      :mixed(word) => word
    }),
  }

  (start, end) = (Int(min(from, to)), Int(max(from, to)))
  marked = List.filled_by(end - start, i => start + i).filter(index => marks.has(index))
  expect marks.first(start, end) == (marked.first() else end)
  expect marks.after_last(start, end) - 1 == (marked.last() else (start - 1))
  expect marks.has_all(start, end) == (marked.size == end - start)
}
