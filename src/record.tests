fn reading(time: Time, temperature: Temperature = 20) -> Row { Row { time, temperature } }
fn blank(time: Time) -> Row { Row { time, temperature: none } }

test is_gap {
  600, 600  => false
  899, 600  => false
  900, 600  => true
  1200, 600 => true
  1, 1      => false
  2, 1      => true
}

test "a lost reading ends a stretch, and a late one doesn't" {
  rows = [reading(0), reading(65), reading(120), reading(240), reading(300)]
  expect stretches(rows, 60).map(stretch => stretch.end) == [3, 5]
  expect stretches([], 60) == []
}

test "a blank row ends a stretch, however close its neighbors are" {
  expect stretches([reading(0), blank(1), blank(2), reading(3)], 60) == [
    Stretch { start: 0, end: 1, is_blank: false },
    Stretch { start: 1, end: 3, is_blank: true },
    Stretch { start: 3, end: 4, is_blank: false },
  ]
}
