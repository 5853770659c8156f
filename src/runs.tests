import ./periods { Date }

fn period(start: Int, end: Int) -> Period {
  Period { first_day: Date { year: 1970, month: 1, day: 1 }, start, end }
}

// How the run from 10 to 20 covers the period.
fn cover_of(start: Int, end: Int) -> (Size, Size) {
  cover = divide([Run { from: 10, to: 20 }], [period(start, end)])[0]
  (cover.runs, cover.seconds)
}

test cover_of {
  0, 10  => (0, 0)
  0, 11  => (1, 1)
  12, 15 => (1, 3)
  0, 30  => (1, 10)
  20, 30 => (1, 0)
  21, 30 => (0, 0)
}

type Step = Int where 0 <= it < 5

test "dividing agrees with looking at every second" (
  run_steps: List<(Step, Step)>,
  period_steps: List<(Step, Step)>,
) {
  var runs = List<Run>(), among = List<Period>()
  for (wait, length) in run_steps {
    from = (runs.last()?.to else -1) + 1 + wait
    runs.push(Run { from, to: from + length })
  }

  for (wait, length) in period_steps {
    start = (among.last()?.end else 0) + wait
    among.push(period(start, start + 1 + length))
  }

  expect divide(runs, among) == among.map(one => {
    seconds = List.filled_by(one.end - one.start, i => one.start + i)
    Cover {
      runs: runs.count(run => seconds.any(at => run.from <= at <= run.to)),
      seconds: seconds.count(at => runs.any(run => run.from <= at < run.to)),
    }
  })
}
