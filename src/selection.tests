import ./archive { Header, Record }
import ./spans { second }
import ./timing { Timing }

fn seconds(start: Int, end: Int) -> Span { Span { start: start * second, end: end * second } }

// A record of ten seconds.
fn placed(stamp: Int, start: Int) -> Placed {
  stamped = Timing { start: stamp * second, sample_count: 10, rate: 1 }
  header = Header { timing: stamped, quality: :card, run_length: 0, payload_size: 0 }
  Placed { stored: Record { file: [0; 32], position: stamp, header }, start: start * second }
}

test "an extent has its records where they're stamped, and none of the time between" {
  records: List<Placed> = [placed(0, 0), placed(100, 10), placed(200, 20)]
  extent =
    select(seconds(9, 11), records, ClockPolicy { periods: [], include_flagged: false }).extent
  expect [-1, 0, 10, 11, 50, 99, 100, 109, 110, 200].filter(
    at => extent.overlaps(seconds(at, at + 1))
  ) == [0, 10, 100, 109]
}
