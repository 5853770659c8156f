// Reads a store of version 1, which isn't cut into pages:
//
//   7 bytes    "SPELLS", and then the format's version
//   varint     the interval in seconds
//   varints    the stretches, as in a page
//   a column   each row's time, with the interval as its step (column.stet)
//   a column   each row's temperature in ten-thousandths
//   2 forests  which aren't used, since each page gets its own
//   4 bytes    the CRC-32 of all the above, lowest byte first

import crc
import cursor
import parallel
import ./column { Column }
import ./layout
import ./page { Packed, Unreadable, max_rows }
import ./parens
import ./record { Interval, Row, Stretch }

const checksum_size = 4

data History { interval: Interval, stretches: List<Stretch>, times: Column, temperatures: Column }

pub fn read_as_pages(file: [u8]) -> (List<Packed>, Interval) fails Unreadable {
  claim if succeeds { is_intact(file) }

  if not has_right_checksum(file) { fail :damaged }
  history = read_body(file[..file.size - checksum_size]) catch cursor.Error(_) {
    fail Unreadable.damaged
  }

  pages = parallel.filled_by(history.times.size.ceil_div(max_rows), number => history.page(number))
  (pages, history.interval)
}

pub spec fn is_intact(file: [u8]) -> Bool {
  end = file.size - checksum_size
  end > 6 and file[6] == 1 and file.load_le32(end) == crc.crc32_of(0, file[..end])
}

fn has_right_checksum(file: [u8]) -> Bool {
  end = file.size - checksum_size
  end >= 0 and file.load_le32(end) == crc.crc32(0, file[..end])
}

fn read_body(body: [u8]) -> History {
  claim if succeeds { body.size > 6 and body[6] == 1 }

  var input = cursor.new(body)
  _ = input.bytes(layout.magic.size)
  if input.u8() != 1 { fail Unreadable.unknown_version }
  interval = Interval.of(input.varint_size()) else fail Unreadable.damaged
  stretches = page.read_stretches(edit input)
  size = stretches.last()?.end else 0
  times = Column.read(edit input, size, interval) else fail Unreadable.damaged
  temperatures = Column.read(edit input, size, 0) else fail Unreadable.damaged
  if input.remaining() != 2 * parens.byte_size(size) { fail Unreadable.damaged }
  History { interval, stretches, times, temperatures }
}

fn History.page(self, number: Int) -> Packed fails Unreadable {
  start = number * max_rows
  var stretch = @stretches.partition_point(earlier => earlier.end <= start)
  rows = List.filled_by(min(@times.size - start, max_rows), offset => {
    if start + offset == @stretches[stretch].end { stretch += 1 }
    @row(start + offset, @stretches[stretch].is_blank)
  })

  if not record.is_in_order(rows) { fail :damaged }
  page.pack(rows, @interval)
}

fn History.row(self, index: Size, is_blank: Bool) -> Row fails Unreadable {
  time = page.checked_time(@times.get(index))
  if is_blank { return Row { time, temperature: none } }
  Row { time, temperature: page.checked_temperature(@temperatures.get(index)) }
}
