import ./timing { Rate }

const stream = Stream { station: "WEL", channel: "HHZ" }

fn archive_of(timings: [Timing]) -> Archive {
  records = timings.map(timing => SourceRecord { channel: "HHZ", timing, payload: [] })
  source = Source { station: "WEL", quality: :live, records }
  var archive = Archive()
  archive.add(source, source.id(), Moment.epoch())
  archive
}

fn positions_in(archive: Archive, start: Int, end: Int) -> List<Int> {
  archive.search(stream, Span { start, end }, [], 100).records
    .map(record => record.position)
    .sorted()
}

test "a record of any length is found within half a sample of its ends, and no further" {
  (sample_count, rate): (Int, Rate) = each(
    (1, 1_000_000),
    (100, 100),
    (101, 100),
    (999, 100),
    (86_400, 1),
    (1, 0.000_001),
    (1, 1),
    (1, 3),
    (7_000, 0.000_001),
  )

  timing = Timing { start: 0, sample_count, rate }
  archive = archive_of([timing])
  Span { start, end } = timing.span_with_slack()
  expect positions_in(archive, start, start + 1) == [0]
  expect positions_in(archive, end - 1, end) == [0]
  expect positions_in(archive, spans.earliest, start).is_empty()
  expect positions_in(archive, end, spans.latest).is_empty()
}

test "a change to one header or one payload is noticed" {
  before = archive_of([Timing { start: 0, sample_count: 1, rate: 1 }])
  key = before.headers.all().keys()[0]
  var after = copy before
  expect after.keeps_all_of(before)

  match each(0..3) {
    0 => after.payloads.put(key, [1])
    1 => after.payloads.remove(key)
    else => _ = after.headers.update(key, header => { header.quality = :card })
  }

  expect not after.keeps_all_of(before)
}
