fn reading(time: Time, temperature: Temperature = 20) -> Row { Row { time, temperature } }
fn blank(time: Time) -> Row { Row { time, temperature: none } }

test is_gap {
  600, 600  => false
  899, 600  => false
  900, 600  => true
  1200, 600 => true
  1, 1      => false
  2, 1      => true
}

test "a lost reading ends a stretch, and a late one doesn't" {
  rows = [reading(0), reading(65), reading(120), reading(240), reading(300)]
  expect stretches(rows, 60).map(stretch => stretch.end) == [3, 5]
  expect stretches([], 60) == []
}

test "a blank row ends a stretch, however close its neighbors are" {
  expect stretches([reading(0), blank(1), blank(2), reading(3)], 60) == [
    Stretch { start: 0, end: 1, is_blank: false },
    Stretch { start: 1, end: 3, is_blank: true },
    Stretch { start: 3, end: 4, is_blank: false },
  ]
}

test "an interval that doesn't suit the rows is noticed" {
  rows = [reading(9000), reading(0), reading(0), reading(1200), reading(600)]
  expect unexpected_spacing(rows, [], each(401, 600, 800)) is none
  expect unexpected_spacing(rows, [], each(400, 801)) == 600
  expect unexpected_spacing([reading(0)], [], 60) is none
}

test "a stored row that the log lacks doesn't shorten a step, or give its first row one" {
  stored = [reading(0), reading(660)]
  expect unexpected_spacing([reading(600), reading(720)], stored, 60) == 120
  expect unexpected_spacing([reading(600)], stored, 60) is none
}
