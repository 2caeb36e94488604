import ./spans { second }

test "a drifting offset is rounded to the earlier nanosecond, whichever way it goes" {
  period = Span { start: 0, end: 3 * second }
  expect OffsetLine { period, offset: 0, end_offset: -0.001 }.correct(second) == 999_666_666
  expect OffsetLine { period, offset: 0, end_offset: 0.001 }.correct(second) == 1_000_333_333
}

test "the largest offsets work over the longest period" {
  period = Span { start: spans.earliest, end: spans.latest }
  line = OffsetLine { period, offset: 7_992_110_729.6, end_offset: 8_000_000_000 }
  expect line.correct(spans.latest - 1) == i128(spans.latest) + 8_000_000_000 * second - 2
  expect line.first_stamp_from(Int(line.correct(0))) == 0
  expect line.first_stamp_from(Int.min_value()) == spans.earliest

  back = OffsetLine { period, offset: -8_000_000_000, end_offset: -7_992_110_729.6 }
  expect back.correct(spans.earliest) == spans.earliest - 8_000_000_000 * second
  expect back.first_stamp_from(Int(back.correct(0))) == 0
  expect back.first_stamp_from(Int.max_value()) == spans.latest
}

test "where two stamps are corrected to one time, the first of them is found" {
  line = OffsetLine { period: Span { start: 0, end: second }, offset: 0, end_offset: -0.001 }
  expect [1_000, 1_001, 1_002].map(stamp => line.correct(stamp)) == [999, 999, 1_000]
  expect line.first_stamp_from(999) == 1_000 and line.first_stamp_from(1_000) == 1_002
}
