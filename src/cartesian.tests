import random

fn stretch_of(start: Size, end: Size) -> Stretch { Stretch { start, end, is_blank: false } }

fn written(values: [Value], stretches: [Stretch], root: Extreme) -> List<u8> {
  var bytes = List<u8>()
  for number, index in write(values, stretches, root, edit bytes) {
    expect is_extreme(index, values, stretches[number].start, stretches[number].end, root)
  }

  bytes
}

fn drawn(values: [Value], stretches: [Stretch], root: Extreme) -> Text {
  bytes = written(values, stretches, root)
  var text = ""
  for i in 0..2 * values.size {
    text.add(if (bytes[i / 8] >> (i % 8)) & 1 == 1 { ")" } else { "(" })
  }

  text
}

test "trees worked by hand" {
  expect drawn([5, 3, 4, 1, 2], [stretch_of(0, 5)], :lowest) == "((())())()"
  expect drawn([5, 3, 4, 1, 2], [stretch_of(0, 5)], :highest) == "()(())(())"
  expect drawn([4, 3, 2, 1], [stretch_of(0, 2), stretch_of(2, 4)], :lowest) == "(())(())"
}

test "equal values make a balanced tree" {
  expect drawn([9; 7], [stretch_of(0, 7)], each(Extreme.all)) == "((())())(())()"
}

test "a tree that reaches across a gap is refused" {
  bytes = written([2, 1], [stretch_of(0, 2)], :lowest)
  expect Forest.read(bytes, [stretch_of(0, 1), stretch_of(1, 2)]) is none
}

fn is_extreme(index: Size, values: [Value], start: Size, end: Size, root: Extreme) -> Bool {
  range = values[start..end]
  start <= index < end and values[index] == if root is :lowest { range.min() } else { range.max() }
}

// Checks the root of every branch, and the extreme of each of the ranges.
fn check_tree(values: [Value], root: Extreme, ranges: [(Size, Size)]) {
  stretches = [stretch_of(0, values.size)]
  bytes = written(values, stretches, root)
  forest = Forest.read(bytes, stretches) else panic("what was written is refused")

  var pending: List<(Size, Size)> = [(0, values.size)]
  while pending.pop() is some((start, end)) {
    if start == end { continue }
    index = forest.extreme(start, end)
    expect is_extreme(index, values, start, end, root)
    pending.extend([(start, index), (index + 1, end)])
  }

  for (start, end) in ranges {
    expect is_extreme(forest.extreme(start, end), values, start, end, root)
  }
}

test "every branch and range of every five values" {
  var ranges = List<(Size, Size)>()
  for start in 0..5 {
    for end in start + 1..=5 { ranges.push((start, end)) }
  }

  root = each(Extreme.all)
  for digits in 0..5.pow(5) {
    check_tree(List.filled_by(5, place => Value(digits / 5.pow(place) % 5)), root, ranges)
  }
}

test "long records that wander, climb or fall" {
  var rng = random.new(3), values: List<Value> = [0], ranges = List<(Size, Size)>()
  drift = each(-2, 0, 2)
  for i in 0..3000 { values.push(Value(values[i] + drift + rng.below(3) - 1)) }
  for _ in 0..500 {
    start = rng.below(values.size)
    ranges.push((start, start + 1 + rng.below(values.size - start)))
  }

  check_tree(values, each(Extreme.all), ranges)
}
