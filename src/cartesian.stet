// Cartesian trees in two bits for each value.
//
// A tree's root is the lowest (or highest) value of a range, and its branches are the trees of
// what's before and after that. It's written as "(" before ")" after, so value i has the i-th
// closing parenthesis, and the values themselves aren't stored. For the lowest of 5 3 4 1 2:
//
//   ( ( ( ) ) ( ) ) ( )
//         5 3   4 1   2
//
// Each stretch of the record has its own tree, so no branch reaches across a gap.

import masks
import ./parens { Parens }
import ./planes { Value }
import ./record { Stretch }

const window = 16

pub type Extreme = lowest | highest

// A view of the bytes that `write` made.
pub type Forest { parens: Parens }

// The stretches have to cover the values. Returns the index of each one's root.
pub simd fn write(
  values: [Value],
  stretches: [Stretch],
  root: Extreme,
  edit out: List<u8>,
) -> List<Size> {
  claim out.size == old out.size + values.size.ceil_div(32) * 8

  var priorities = List.filled(values.size + window, i32(0))
  for index, value in values { priorities[index] = priority(value, u32.wrap(index), root) }

  var bits = List.filled(parens.byte_size(values.size), u8(0)), roots = List<Size>()
  for stretch in stretches { roots.push(write_tree(priorities, stretch, edit bits)) }
  out.extend(bits)
  roots
}

// Goes backward, keeping the values whose parentheses are around the next one. Those in the window
// after it are bits of `near`, so that one comparison drops all that it outranks, with no branch to
// mispredict. `far` has the priorities of the rest, above one that nothing outranks.
inline fn write_tree(priorities: [i32], stretch: Stretch, edit bits: [u8]) -> Size {
  var far = List.filled(stretch.end - stretch.start + 2, i32.max_value()), far_count = 0
  var near = u16(0), root = stretch.start
  for index in reverse stretch.start..stretch.end {
    ahead = priorities[index..index + 1 + window]
    own = ahead[0]
    near &= masks.bitmask_x16(k => ahead[1 + k] > own)
    while far[far_count] <= own { far_count -= 1 }

    depth = far_count + near.count_ones()
    parens.set_close(edit bits, 2 * index + 1 + depth)
    root = if depth == 0 { index } else { root }

    far[far_count + 1] = ahead[window]
    far_count += near >> (window - 1)
    near = (near <<% 1) | 1
  }

  root
}

// The value with the highest priority becomes the root. Ties go like the marks on a ruler, so that
// a steady temperature makes balanced trees of 127, and not one long chain.
inline fn priority(value: Value, index: u32, root: Extreme) -> i32 {
  ruler_mark = (index ^ (index +% 1)) & 127
  128 * (if root is :lowest { -value } else { value }) + i32(ruler_mark)
}

// Returns none unless the bytes hold one tree of the right size for each stretch.
pub simd fn Forest.read(bytes: [u8], stretches: [Stretch]) -> Forest? {
  found = try Parens.read(bytes, stretches.last()?.end else 0)
  if stretches.any(stretch => found.after_close(stretch.end - 1) != 2 * stretch.end) { return none }
  Forest { parens: found }
}

// Returns the index of the most extreme value from start up to end, within one stretch. That's
// their common ancestor, whose closing parenthesis is the first of the shallowest.
pub inline fn Forest.extreme(self, start: Size, end: Size) -> Size {
  require start < end

  claim start <= result < end

  if end - start == 1 { return start }
  index = @parens.shallowest_close(start, end - 1)
  if not (start <= index < end) { panic("the parentheses are balanced") }
  index
}
