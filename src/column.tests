fn packed(values: [Value], step: Step) -> List<u8> {
  var out = List<u8>()
  write(values, step, edit out)
  out
}

fn unpacked(bytes: [u8], size: Size, step: Step) -> List<Int>? {
  var input = cursor.new(bytes)
  column = try Column.read(edit input, size, step)
  if not input.is_at_end() { return none }
  List.filled_by(size, i => column.get(i))
}

fn reads_back(values: [Value], step: Step) -> Bool {
  unpacked(packed(values, step), values.size, step) == values.map(value => Int(value))
}

test "the format, worked by hand" {
  // The base is 10 and the unit is 5, so the codes are 2, 0 and 3.
  expect packed([20, 10, 25], 0) == [20, 5, 2, 0b11_00_10]
  expect packed([3, 63, 123], 60) == [6, 1, 0]
  expect packed([], 0) == []
}

test "any numbers read back" (values: List<Value>, step: Step) { expect reads_back(values, step) }

test "every width reads back, at the edges of a block" {
  for width in 0..=40 {
    for size in [1, 127, 128, 129, 256] {
      top = (1 << width) - 1
      expect reads_back(List.filled_by(size, i => Value([top, 0, top - top / 2][i % 3])), 0)
    }
  }
}

test "the widest block reads back" {
  limit = (1 << 40) - 1
  values = List.filled_by(128, i => Value(if i % 2 == 0 { limit - i * i } else { -limit }))
  expect reads_back(values, (1 << 32) - 1)
}

test "a column that's cut short or impossible is refused" {
  bytes = packed(List.filled_by(300, i => Value(i * i)), 0)
  for size in 0..bytes.size { expect unpacked(bytes[..size], 300, 0) is none }
  expect unpacked([0, 0, 0], 1, 0) is none
  expect unpacked([0, 1, 43, 0, 0, 0, 0, 0, 0], 1, 0) is none
  expect unpacked([0, 2, 42, 0, 0, 0, 0, 0, 0], 1, 0) is none
  expect unpacked([0, 1, 0], 1 << 50, 0) is none
}

test "a column rises as far as a look at each step says" (
  odd_steps: List<(u8, Lateness)>,
  drift: Lateness,
  from: u8,
  to: u8,
) {
  var steps = List.filled(256, 3 + drift / 3), values: List<Value> = [0]
  for (at, lateness) in odd_steps.first_items(2) { steps[at] = 3 + lateness }
  for step in steps { values.push(values[values.size - 1] + step) }

  bytes = packed(values, 3)
  var input = cursor.new(bytes)
  column = Column.read(edit input, values.size, 3) else panic("it has just been written")
  (start, end) = (Int(min(from, to)), Int(max(from, to)) + 1)
  expect column.rises(start, end, 5) == steps[start..end - 1].all(step => 1 <= step <= 5)
}

type Lateness = Int where -3 <= it <= 3
