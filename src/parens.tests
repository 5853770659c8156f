import random

fn bytes_of(text: Str) -> List<u8> {
  var bytes = List.filled(byte_size(text.size / 2), u8(0))
  for index, char in text.bytes {
    if char == ')' { set_close(edit bytes, index) }
  }

  bytes
}

fn is_accepted(text: Str) -> Bool { Parens.read(bytes_of(text), text.size / 2) is not none }

test is_accepted {
  ""       => true
  "(()())" => true
  "())(()" => false
  "((())(" => false
  "(())))" => false
}

test "the size has to be right, and the padding empty" {
  expect Parens.read(bytes_of("()"), 33) is none
  expect Parens.read(bytes_of("(()("), 1) is none
}

// Makes balanced text out of runs of one parenthesis. Long runs make it deep.
fn balanced(pairs: Size, longest_run: Size, edit rng: random.Rng) -> Text {
  var text = "", opened = 0, depth = 0
  while text.size < 2 * pairs {
    opens = min(rng.below(longest_run) + 1, pairs - opened)
    closes = min(rng.below(longest_run) + 1, depth + opens)
    text.add("(".repeat(opens) + ")".repeat(closes))
    opened += opens
    depth += opens - closes
  }

  text
}

test "each search agrees with a count of the text" {
  pairs = each(1, 31, 32, 33, 511, 512, 513, 1024, 5000)
  var rng = random.new(7)
  text = balanced(pairs, each(1, 3, 70, 3000), edit rng)
  bytes = bytes_of(text)
  parens = Parens.read(bytes, pairs) else panic("it's balanced")

  var depths: List<Int> = [0], closes = 0
  for index, char in text.bytes {
    depths.push(depths[index] + if char == '(' { 1 } else { -1 })
    if char == ')' {
      expect parens.after_close(closes) == Point { position: index + 1, depth: depths[index + 1] }
      closes += 1
    }
  }

  for _ in 0..500 {
    position = rng.below(depths.size)
    from = Point { position, depth: depths[position] }
    to = position + rng.below(depths.size - position)
    expect parens.lowest_depth(from, to) == depths[position..to + 1].min()
    if from.depth == 0 { continue }

    for target in [from.depth - 1, rng.below(from.depth)] {
      expect parens.next_at_depth(from, target) - position == depths[position..].find(target)
    }
  }
}
