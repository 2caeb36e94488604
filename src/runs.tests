import ./fixtures { placed }
import ./timeline { Cover }

const ms = 1_000_000

// Ten samples, which at the usual rate take 100 ms.
fn timing_at(start_ms: Int, rate: Rate = 100) -> Timing {
  Timing { start: start_ms * ms, sample_count: 10, rate }
}

fn segment(start_ms: Int, end_ms: Int, cover: Cover) -> Segment {
  Segment { span: Span { start: start_ms * ms, end: end_ms * ms }, cover }
}

// Each record is in a file of its own.
fn joined(segments: [Segment], timings: [Timing], marked: [Size] = []) -> Text {
  records = List.filled_by(timings.size, i => placed(timings[i], file: u8(i)))
  join(segments, records, Set.of(marked))
    .map(
      run => "{run.span.start / ms}-{run.span.end / ms} has {run.sample_count} in {run.segments}"
    )
    .join(", ")
}

test "trimmed records join where their samples line up" {
  segments = [segment(18, 52, :record(0)), segment(52, 200, :record(1))]
  expect joined(segments, [timing_at(0), timing_at(52)]) == "20-152 has 13 in [0, 1]"
}

test "a change of rate starts a run, and so do samples that are half a step out" {
  segments = [segment(0, 100, :record(0)), segment(100, 195, :record(1))]
  expect joined(segments, [timing_at(0), timing_at(100, rate: 200)])
    == "0-100 has 10 in [0], 100-150 has 10 in [1]"
  expect joined(segments, [timing_at(0), timing_at(95)])
    == "0-100 has 10 in [0], 95-195 has 10 in [1]"
}

test "a gap ends a run, and a segment with no samples doesn't" {
  timings = [timing_at(0), timing_at(102), timing_at(100, rate: 1)]
  (first, last) = (segment(0, 100, :record(0)), segment(102, 202, :record(1)))
  expect joined([first, segment(100, 102, :record(2)), last], timings) == "0-202 has 20 in [0, 2]"
  expect joined([first, segment(100, 102, :gap(:clock_fault)), last], timings)
    == "0-100 has 10 in [0], 102-202 has 10 in [2]"
}

test "a marked record joins only itself, and ends no run where it keeps no sample" {
  timings = [timing_at(0), timing_at(100), timing_at(50, rate: 1)]
  segments = [
    segment(0, 50, :record(0)),
    segment(50, 52, :record(2)),
    segment(52, 100, :record(0)),
    segment(100, 200, :record(1)),
  ]

  expect joined(segments, timings, [each(0, 1)]) == "0-100 has 10 in [0, 2], 100-200 has 10 in [3]"
  expect joined(segments, timings, [2]) == "0-200 has 20 in [0, 2, 3]"
}
