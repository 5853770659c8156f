import random

fn bytes_of(text: Str) -> List<u8> {
  var bytes = List.filled(byte_size(text.size / 2), u8(0))
  for index, char in text.bytes {
    if char == ')' { set_close(edit bytes, index) }
  }

  bytes
}

fn is_accepted(text: Str) -> Bool { Parens.read(bytes_of(text), text.size / 2) is not none }

test is_accepted {
  ""       => true
  "(()())" => true
  "())(()" => false
  "((())(" => false
  "(())))" => false
}

test "the size has to be right, and the padding empty" {
  expect Parens.read(bytes_of("()"), 33) is none
  expect Parens.read(bytes_of("(()("), 1) is none
  expect Parens.read(bytes_of("(()"), 1) is none
  expect not is_accepted(")".repeat(2 * max_pairs))
}

// Makes balanced text out of runs of one parenthesis. Long runs make it deep.
fn balanced(pairs: Size, longest_run: Size, edit rng: random.Rng) -> Text {
  var text = "", opened = 0, depth = 0
  while text.size < 2 * pairs {
    opens = min(rng.below(longest_run) + 1, pairs - opened)
    closes = min(rng.below(longest_run) + 1, depth + opens)
    text.add("(".repeat(opens) + ")".repeat(closes))
    opened += opens
    depth += opens - closes
  }

  text
}

test "each search agrees with a count of the text" {
  pairs = each(1, 31, 32, 33, 511, 512, 513, 1024, 5000, max_pairs)
  var rng = random.new(7)
  text = balanced(pairs, each(1, 3, 70, 3000), edit rng)
  bytes = bytes_of(text)
  parens = Parens.read(bytes, pairs) else panic("it's balanced")

  // The depth after each closing parenthesis.
  var depths = List<Int>()
  for index, char in text.bytes {
    if char == ')' {
      expect parens.after_close(depths.size) == index + 1
      depths.push(index + 1 - 2 * (depths.size + 1))
    }
  }

  for round in 0..if pairs == 1 { 0 } else { 1000 } {
    first = rng.below(pairs - 1)
    last = first + 1 + rng.below(min(pairs - 1 - first, if round % 2 == 0 { 70 } else { pairs }))
    expect parens.shallowest_close(first, last) - first
      == depths[first..last + 1].find_min_by(depth => depth)
  }
}
