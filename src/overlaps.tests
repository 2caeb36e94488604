import ./fixtures { record_of }
import ./spans { second }
import ./timing { Rate, Timing }

fn record_at(
  start: Int,
  sample_count: Int,
  rate: Rate,
  take payload: List<u8> = [],
) -> SourceRecord {
  record_of(Timing { start, sample_count, rate }, payload)
}

test "a record is marked by a long one that started many records before it" {
  inside = List.filled_by(5, i => record_at(10 * i * second, 1, 1))
  records = inside + [record_at(100 * second, 1, 1), record_at(-second, 101, 1)]
  expect in_file(records) == [true, true, true, true, true, false, true]
}

test "short records don't add up to mark one with long samples" {
  records = [record_at(0, 10, 1), record_at(second, 49, 100), record_at(2 * second, 49, 100)]
  expect in_file(records) == [false, true, true]
}

test "repeats are marked only if a different record overlaps them" {
  (same, different) = (record_at(0, 10, 1, [1]), record_at(0, 10, 1, [2]))
  expect in_file([same, same, same]) == [false, false, false]
  expect in_file([same, same, different, same]) == [true, true, true, true]
  expect in_file([same, record_at(0, 20, 2, [1])]) == [true, true]
}

test "an overlap is measured exactly, even where half a sample is no whole nanosecond" {
  // The first ends at 666,666,666.67 ns, and half a sample is 166,666,666.67 ns.
  expect in_file([record_at(0, 2, 3), record_at(500_000_000, 2, 3)]) == [true, true]
  expect in_file([record_at(0, 2, 3), record_at(500_000_001, 2, 3)]) == [false, false]
  expect in_file([record_at(0, 3, 3), record_at(833_333_333, 3, 3)]) == [true, true]
  expect in_file([record_at(0, 3, 3), record_at(833_333_334, 3, 3)]) == [false, false]
}

test "the longest and the fastest records can be compared" {
  longest = record_at(spans.earliest, 7_000, 0.000_001)
  expect in_file([longest, record_at(0, 1_000_000_000, 1_000_000)]) == [false, true]
}
