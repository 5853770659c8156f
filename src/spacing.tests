fn rows_at(times: [record.Time]) -> List<Row> { times.map(time => Row { time, temperature: 20 }) }

test "an interval that doesn't suit the rows is noticed" {
  rows = rows_at([9000, 0, 0, 1200, 600])
  expect mismatch(rows, [], each(401, 600, 800)) is none
  expect mismatch(rows, [], each(400, 801))?.usual_step == 600
  expect mismatch(rows_at([0]), [], 60) is none
}

test "a stored row that the log lacks doesn't shorten a step, or give its first row one" {
  stored = rows_at([0, 660])
  expect mismatch(rows_at([600, 720]), stored, 60) == Mismatch { usual_step: 120, interval: 60 }
  expect mismatch(rows_at([600]), stored, 60) is none
}
