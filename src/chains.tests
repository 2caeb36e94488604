import ./codes { Code }
import ./fixtures { record_of }
import ./timing { Rate, Timing }

const ms = 1_000_000

// Ten samples, which at the usual rate take 100 ms.
fn in_file(start_ms: Int, channel: Code = "HHZ", rate: Rate = 100) -> SourceRecord {
  record_of(Timing { start: start_ms * ms, sample_count: 10, rate }, channel: channel)
}

fn lengths_ms(records: [SourceRecord]) -> List<Int> {
  lengths_in_file(records).map(length => length / ms)
}

test "a file's records join in order of time, however they're listed" {
  expect lengths_ms([in_file(200), in_file(500), in_file(0), in_file(100)]) == [300, 100, 300, 300]
}

test "a hole of half a sample ends a chain, and a shorter one doesn't" {
  expect lengths_ms([in_file(0), in_file(104)]) == [204, 204]
  expect lengths_ms([in_file(0), in_file(105)]) == [100, 100]
}

test "a repeated record neither ends a chain nor lengthens it" {
  expect lengths_ms([in_file(0), in_file(0), in_file(100)]) == [200, 200, 200]
}

test "a chain has one channel and one rate" {
  expect lengths_ms([in_file(0), in_file(100, "HHN"), in_file(100)]) == [200, 100, 200]
  expect lengths_ms([in_file(0), in_file(100, rate: 50)]) == [100, 200]
}
