import random

fn packed(values: [Value]) -> List<u8> {
  var out = List<u8>()
  write(values, edit out)
  out
}

fn is_accepted(bytes: [u8], size: u16) -> Bool {
  var input = cursor.new(bytes)
  Planes.read(edit input, size) is not none
}

fn check_packing(values: [Value]) {
  bytes = packed(values)
  var input = cursor.new(bytes)
  planes = Planes.read(edit input, u16(values.size)) else panic("what was written is refused")
  expect input.is_at_end()
  expect planes.unpack() == values.map(value => Int(value))
  for index, value in values {
    expect planes.bounds(index, index + 1, index, index) == (Int(value), Int(value))
    expect planes.base <= value <= planes.ceiling
  }

  for near in values.first_items(5) + [planes.base, (1 << 23) - 1] {
    for limit in [near - 1, near, near + 1].filter_map(number => Value.of(number)) {
      found = planes.above(limit)
      for index, value in values {
        expect ((found[index / 64] >> (index % 64)) & 1 == 1) == (value > limit)
      }
    }
  }
}

test "the format, worked by hand" {
  // The base is 10 and the unit is 5, so the codes are 0, 2 and 3.
  bytes = packed([10, 20, 25])
  expect bytes.size == 22 and bytes[..6] == [20, 5, 2, 0, 0, 0]
  expect bytes.le64(6) == 0b100 and bytes.le64(14) == 0b110
}

test "any values read back and compare" (first: Value, rest: List<Value>) {
  check_packing(rest.first_items(60_000) + [first])
}

test "every width and several units, at the edges of a block" {
  var rng = random.new(5)
  unit = each(1, 100, 625, 4096)
  for width in 0..=max_width {
    span = min(1 << width, (1 << max_width) / unit)
    for size in [1, 63, 64, 65, 200] {
      check_packing(List.filled_by(size, _ => Value(unit * rng.below(span) - (1 << 23))))
    }
  }
}

test "planes that are cut short or impossible are refused" {
  bytes = packed(List.filled_by(150, i => Value(i * i)))
  for size in 0..bytes.size { expect not is_accepted(bytes[..size], 150) }
  expect not is_accepted([0, 0, 0, 0, 0, 0], 1)
  expect is_accepted(concat([[0, 1, 24], [0; 300]]), 1)
  expect not is_accepted(concat([[0, 1, 25], [0; 300]]), 1)
}
