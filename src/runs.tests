import ./codes { Code }
import ./timing { Rate }

const ms = 1_000_000

// Ten samples, which at the usual rate take 100 ms.
fn timing_at(start_ms: Int, rate: Rate = 100) -> Timing {
  Timing { start: start_ms * ms, sample_count: 10, rate }
}

fn in_file(start_ms: Int, channel: Code = "HHZ", rate: Rate = 100) -> SourceRecord {
  SourceRecord { channel, timing: timing_at(start_ms, rate), payload: [] }
}

fn lengths_ms(records: [SourceRecord]) -> List<Int> {
  lengths_in_file(records).map(length => length / ms)
}

test "a file's records join in order of time, however they're listed" {
  expect lengths_ms([in_file(200), in_file(500), in_file(0), in_file(100)]) == [300, 100, 300, 300]
}

test "a hole of half a sample ends a run, and a shorter one doesn't" {
  expect lengths_ms([in_file(0), in_file(104)]) == [204, 204]
  expect lengths_ms([in_file(0), in_file(105)]) == [100, 100]
}

test "a repeated record neither ends a run nor lengthens it" {
  expect lengths_ms([in_file(0), in_file(0), in_file(100)]) == [200, 200, 200]
}

test "a run has one channel and one rate" {
  expect lengths_ms([in_file(0), in_file(100, "HHN"), in_file(100)]) == [200, 100, 200]
  expect lengths_ms([in_file(0), in_file(100, rate: 50)]) == [100, 200]
}

fn header_at(start_ms: Int, quality: Quality, rate: Rate = 100) -> Header {
  Header { timing: timing_at(start_ms, rate), quality, run_length: 1, payload_size: 0 }
}

// When a card record from 0 to 100 ms stops covering, given these others.
fn covered_until(others: List<Header>) -> Int {
  first = header_at(0, :card)
  Starts(others + [first]).covered_by(first).end / ms
}

test "a record covers the hole before one that continues it, and no other" {
  expect covered_until([header_at(104, each(Quality.all))]) == 104
  expect covered_until([header_at(each(50, 95, 96, 100, 105), :card)]) == 100
  expect covered_until([]) == 100 and covered_until([header_at(104, :card, rate: 50)]) == 100
}

test "a successor of the same quality is preferred, and then the best" {
  expect covered_until([header_at(97, :card), header_at(104, each(Quality.all))]) == 100
  expect covered_until([header_at(101, :live), header_at(103, :reviewed)]) == 103
}
