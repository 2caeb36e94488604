import ./fixtures { placed, seconds }
import ./spans { second }
import ./timing { Timing }

// A record of ten seconds.
fn moved(stamp: Int, start: Int) -> Placed {
  placed(
    Timing { start: stamp * second, sample_count: 10, rate: 1 },
    start * second,
    position: stamp,
  )
}

test "an extent has its records where they're stamped, and none of the time between" {
  records: List<Placed> = [moved(0, 0), moved(100, 10), moved(200, 20)]
  extent =
    select(seconds(9, 11), records, ClockPolicy { periods: [], include_flagged: false }).extent
  expect [-1, 0, 10, 11, 50, 99, 100, 109, 110, 200].filter(
    at => extent.overlaps(seconds(at, at + 1))
  ) == [0, 10, 100, 109]
}
