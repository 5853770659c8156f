// Arithmetic and shifts behind `Column.rises`.

part of column

proof fn same_limits(change: Int, unit: Unit, step: Step, limit: Size) {
  claim (1 <= step + unit * change <= limit)
    == (-(step - 1).floor_div(unit) <= change <= (limit - step).floor_div(unit))
}

proof fn later_code(codes: [u8], position: Size, skipped: Int, width: Width) {
  require 0 <= skipped, skipped + width <= 56
  claim (low_bits.peek_at(codes, position) >> skipped) & ((u64(1) << width) - 1)
    == low_bits.word_at(codes, position + skipped) & ((u64(1) << width) - 1)

  start = 8 * (position >> 3)
  shift = (position & 7) + skipped
  shifts_add(low_bits.word_at(codes, start), position & 7, skipped)
  low_bits.shift_advances_word(codes, start, shift)
  narrower_mask(low_bits.word_at(codes, position + skipped), 64 - shift, width)
}

proof fn shifts_add(word: u64, first: Int, second: Int) {
  require 0 <= first < 8, 0 <= second <= 56
  claim (word >> first) >> second == word >> (first + second)
}

proof fn narrower_mask(word: u64, wide: Int, width: Width) {
  require width <= wide <= 64
  claim (word & low_bits.low_mask(wide)) & ((u64(1) << width) - 1) == word & ((u64(1) << width) - 1)
}
