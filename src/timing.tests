const ms = 1_000_000

// Ten samples, 10 ms apart, from 1 s.
const tenth = Timing { start: 1_000 * ms, sample_count: 10, rate: 100 }

fn trim_ms(start: Int, end: Int) -> (Int, Int) {
  trim = tenth.trim_to(Span { start: start * ms, end: end * ms })
  (trim.skip, trim.keep)
}

test "a record lasts until the sample after its last is due" {
  expect tenth.span() == Span { start: 1_000 * ms, end: 1_100 * ms }
  expect Timing { start: 0, sample_count: 3, rate: 0.1 }.span().end == 30 * spans.second
}

test "rounding doesn't add up along a record" {
  thirds = Timing { start: 0, sample_count: 3_000_000, rate: 3 }
  expect thirds.time_of(1) == 333_333_333 and thirds.span().end == 1_000_000 * spans.second
}

test "a cut falls on the nearest edge between samples" {
  expect trim_ms(0, 2_000) == (0, 10)
  expect trim_ms(1_020, 1_050) == (2, 3)
  expect trim_ms(1_024, 1_046) == (2, 3)
  expect trim_ms(1_026, 1_044) == (3, 1)
}

test "a cut at a sample's very middle gives it to the later side" {
  expect trim_ms(1_000, 1_025) == (0, 2) and trim_ms(1_025, 1_100) == (2, 8)
}

test "a span that has no sample's middle keeps nothing" {
  expect trim_ms(1_016, 1_024) == (2, 0)
  expect trim_ms(0, 500) == (0, 0) and trim_ms(1_500, 2_000) == (10, 0)
}

test "a record has to end by the year 2200" {
  expect ends_in_range(spans.latest - spans.second, 100, 100)
  expect not ends_in_range(spans.latest - spans.second, 101, 100)
  expect not ends_in_range(spans.earliest, 1_000_000_000, 0.000_001)
}

test "a sample is on time until it's half a sample out, even where that's no whole nanosecond" {
  // Half a sample is 166,666,666.67 ns, and the run puts its fourth at 1 s.
  (lateness, sign) = (each(166_666_666, 166_666_667), each(-1, 1))
  thirds = Timing { start: spans.second + sign * lateness, sample_count: 1, rate: 3 }
  expect thirds.is_on_time(0, run_start: 0, count: 3) == (lateness == 166_666_666)
}
