// Cartesian trees in two bits for each value.
//
// A tree's root is the lowest (or highest) value of a range, and its branches are the trees of
// what's before and after that. It's written as "(" before ")" after, so value i has the i-th
// closing parenthesis, and the values themselves aren't stored. For the lowest of 5 3 4 1 2:
//
//   ( ( ( ) ) ( ) ) ( )
//         5 3   4 1   2
//
// Each stretch of the record has its own tree, so no branch reaches across a gap.

import ./parens { Parens }
import ./planes { Value }
import ./record { Stretch }

pub table Extreme | sign: Int {
  lowest          | -1
  highest         | 1
}

// A view of the bytes that `write` made.
pub type Forest { parens: Parens }

// The stretches have to cover the values. Returns the index of each one's root.
pub fn write(
  values: [Value],
  stretches: [Stretch],
  root: Extreme,
  edit out: List<u8>,
) -> List<Size> {
  claim out.size == old out.size + values.size.ceil_div(32) * 8

  var bits = List.filled(parens.byte_size(values.size), u8(0))

  // Going backward, this has the priority of each value whose parentheses are around the next.
  var enclosing = List<Int>()
  roots = stretches.map(stretch => {
    enclosing.clear()
    var top = stretch.start
    for index in reverse stretch.start..stretch.end {
      own = priority(values[index], index, root)
      while enclosing.last() is some(last) and last <= own { _ = enclosing.pop() }
      parens.set_close(edit bits, 2 * index + 1 + enclosing.size)
      if enclosing.is_empty() { top = index }
      enclosing.push(own)
    }

    top
  })

  out.extend(bits)
  roots
}

// The value with the highest priority becomes the root. Ties go like the marks on a ruler, so that
// a steady temperature makes a balanced tree, and not a chain that a search would have to walk.
fn priority(value: Value, index: Size, root: Extreme) -> Int {
  64 * root.sign * value + (index + 1).trailing_zeros()
}

// Returns none unless the bytes hold one tree of the right size for each stretch.
pub simd fn Forest.read(bytes: [u8], stretches: [Stretch]) -> Forest? {
  found = try Parens.read(bytes, stretches.last()?.end else 0)
  if stretches.any(stretch => found.after_close(stretch.end - 1) != 2 * stretch.end) { return none }
  Forest { parens: found }
}

// Returns the index of the most extreme value from start up to end, within one stretch. That's
// their common ancestor, whose closing parenthesis is the first of the shallowest.
pub inline fn Forest.extreme(self, start: Size, end: Size) -> Size {
  require start < end

  claim start <= result < end

  if end - start == 1 { return start }
  index = @parens.shallowest_close(start, end - 1)
  if not (start <= index < end) { panic("the parentheses are balanced") }
  index
}
