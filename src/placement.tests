import ./fixtures { corrections_of, line_over, placed, seconds }
import ./sources { Quality }
import ./spans { Span, earliest, latest, second }

// Where a record of one second goes, and which correction takes it there.
fn Corrections.outcome(self, stamp: Int, quality: Quality = :card) -> (Int, Text?) {
  stored = placed(Timing { start: stamp, sample_count: 1, rate: 1 }, quality: quality).stored
  (@place(stored).start, @id_for(stored))
}

test "a record moves once, by the correction whose period has its stamp" {
  corrections = corrections_of([
    line_over(seconds(1, 2), 7),
    line_over(seconds(0, 1), 1),
    line_over(seconds(5, 6), 0),
  ])
  expect corrections.outcome(-1) == (-1, none)
  expect corrections.outcome(0, each(:live, :card)) == (second, "1")
  expect corrections.outcome(0, :reviewed) == (0, none)
  expect corrections.outcome(second - 1) == (2 * second - 1, "1")
  expect corrections.outcome(second) == (8 * second, "0")
  expect corrections.outcome(2 * second) == (2 * second, none)
  expect corrections.outcome(5 * second) == (5 * second, "2")
}

test "a record stays if any of it would leave the years 1950 to 2199" {
  corrections = corrections_of([
    line_over(Span { start: earliest, end: 0 }, -1),
    line_over(Span { start: 0, end: latest }, 1),
  ])
  expect corrections.outcome(earliest + second) == (earliest, "0")
  expect corrections.outcome(earliest + second - 1) == (earliest + second - 1, none)
  expect corrections.outcome(latest - 2 * second) == (latest - second, "1")
  expect corrections.outcome(latest - 2 * second + 1) == (latest - 2 * second + 1, none)
}
