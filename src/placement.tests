import ./offsets { Offset }
import ./sources { Quality }
import ./spans { Span, earliest, latest, second }

// Each correction's id is its offset.
fn corrections_of(periods: [(Int, Int, Offset)]) -> Corrections {
  Corrections(periods.map(((start, end, offset)) => {
    line = OffsetLine { period: Span { start, end }, offset, end_offset: offset }
    id = offset.text().without_trailing_zeros()
    (id, Correction { line, reason: "-", corrected_by: "", corrected_at: Moment.epoch() })
  }))
}

// Where a record of one second goes, and which correction takes it there.
fn Corrections.outcome(self, stamp: Int, quality: Quality = :card) -> (Int, Text?) {
  stamped = Timing { start: stamp, sample_count: 1, rate: 1 }
  header = Header { timing: stamped, quality, run_length: second, payload_size: 0 }
  stored = Record { file: [0; 32], position: 0, header }
  (@place(stored).start, @id_for(stored))
}

test "a record moves once, by the correction whose period has its stamp" {
  corrections =
    corrections_of([(second, 2 * second, 7), (0, second, 1), (5 * second, 6 * second, 0)])
  expect corrections.outcome(-1) == (-1, none)
  expect corrections.outcome(0, each(:live, :card)) == (second, "1")
  expect corrections.outcome(0, :reviewed) == (0, none)
  expect corrections.outcome(second - 1) == (2 * second - 1, "1")
  expect corrections.outcome(second) == (8 * second, "7")
  expect corrections.outcome(2 * second) == (2 * second, none)
  expect corrections.outcome(5 * second) == (5 * second, "0")
}

test "a record stays if any of it would leave the years 1950 to 2199" {
  corrections = corrections_of([(earliest, 0, -1), (0, latest, 1)])
  expect corrections.outcome(earliest + second) == (earliest, "-1")
  expect corrections.outcome(earliest + second - 1) == (earliest + second - 1, none)
  expect corrections.outcome(latest - 2 * second) == (latest - second, "1")
  expect corrections.outcome(latest - 2 * second + 1) == (latest - 2 * second + 1, none)
}
