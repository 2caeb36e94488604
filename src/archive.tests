import random
import ./fixtures { add_file, corrections_of, line_over, placed, records_of, seconds, stream }
import ./offsets { Offset }
import ./spans { second }
import ./timing { Rate }

fn archive_of(timings: [Timing]) -> Archive {
  var archive = Archive()
  add_file(edit archive, :live, records_of(timings))
  archive
}

fn positions_in(archive: Archive, start: Int, end: Int, lines: [OffsetLine] = []) -> List<Int> {
  archive.search(stream, corrections_of(lines), Span { start, end }, [], 100).records
    .map(record => record.stored.position)
    .sorted()
}

test "a record of any length is found within half a sample of its ends, and no further" {
  (sample_count, rate): (Int, Rate) = each(
    (1, 1_000_000),
    (100, 100),
    (101, 100),
    (999, 100),
    (86_400, 1),
    (1, 0.000_001),
    (1, 1),
    (1, 3),
    (7_000, 0.000_001),
  )

  timing = Timing { start: 0, sample_count, rate }
  archive = archive_of([timing])
  Span { start, end } = timing.span_with_slack()
  expect positions_in(archive, start, start + 1) == [0]
  expect positions_in(archive, end - 1, end) == [0]
  expect positions_in(archive, spans.earliest, start).is_empty()
  expect positions_in(archive, end, spans.latest).is_empty()
}

test "a moved record is found within half a sample of its new ends, and no further" (seed: u64) {
  var rng = random.new(seed)
  rates: [Rate; 5] = [1_000_000, 100, 3, 1, 0.000_001]
  stamped = Timing {
    start: 2_000_000_000 * second + rng.below(second),
    sample_count: [1, 100, 101, 999][rng.below(4)],
    rate: rates[rng.below(5)],
  }

  (before, after) = (rng.below(10.pow(rng.below(19))), 1 + rng.below(10.pow(rng.below(19))))
  period = Span { start: stamped.start - before, end: stamped.start + after }
  offset = rng.between(-99, 99) * rng.below(10.pow(rng.below(17)))
  drift = period.length() / 1_000 * rng.between(-3, 3) / 3
  line = line_over(period, Offset.units(offset), Offset.units(offset + drift))

  moved_by = offset + Int((i128(drift) * before).floor_div(before + after))
  Span { start, end } = Timing { ..stamped, start: stamped.start + moved_by }.span_with_slack()
  archive = archive_of([stamped])
  expect positions_in(archive, start, start + 1, [line]) == [0]
  expect positions_in(archive, end - 1, end, [line]) == [0]
  expect positions_in(archive, spans.earliest, start, [line]).is_empty()
  expect positions_in(archive, end, spans.latest, [line]).is_empty()
}

// Two in three are within a minute of an end of the years that are allowed.
fn draw_instant(edit rng: random.Rng) -> Int {
  (first, last) = (spans.earliest, spans.latest - second)
  match rng.below(3) {
    0 => first + rng.below(60 * second)
    1 => last - rng.below(60 * second)
    else => first + rng.below(last - first)
  }
}

test "a record from any year can be moved to any other, and is found only there" (seed: u64) {
  var rng = random.new(seed)
  (stamp, time) = (draw_instant(edit rng), draw_instant(edit rng))
  period = Span {
    start: min(stamp, draw_instant(edit rng)),
    end: max(stamp, draw_instant(edit rng)) + 1,
  }

  drift = period.length() / 1_000 * rng.between(-1, 1)
  offset = time - stamp - Int((i128(drift) * (stamp - period.start)).floor_div(period.length()))
  line = line_over(period, Offset.units(offset), Offset.units(offset + drift))

  archive = archive_of([Timing { start: stamp, sample_count: 1, rate: 1 }])
  for (start, end) in [(time, time + 1), (spans.earliest, spans.latest), (stamp, stamp + 1)] {
    found = archive.search(stream, corrections_of([line]), Span { start, end }, [], 100)
    is_near = time - second / 2 < end and start < time + second * 3 / 2
    expect found.records.map(it => Int(it.start)) == List.filled(if is_near { 1 } else { 0 }, time)
  }
}

// Records that follow each other from `start`, each of which lasts `length`. Both are in seconds.
fn end_to_end(count: Int, start: Int = 0, length: Int = 1) -> List<Timing> {
  List.filled_by(count, i => Timing {
    start: (start + i * length) * second,
    sample_count: length,
    rate: 1,
  })
}

test "a page has one share of records, however many corrections bring them" {
  corrections = corrections_of([line_over(seconds(0, 3), 6), line_over(seconds(6, 9), -6)])
  found = archive_of(end_to_end(9)).search(stream, corrections, seconds(0, 60), [], 5)
  expect found.span.end == 5 * second
}

test "a crowd that's split among many corrections doesn't pile up in a page" {
  crowd = List.filled_by(300, i => Timing { start: i * second, sample_count: 1_000, rate: 1 })
  corrections = corrections_of(List.filled_by(100, i => line_over(seconds(3 * i, 3 * i + 3), 1)))
  window = seconds(0, 500)
  expect archive_of(crowd).search(stream, corrections, window, [], 5).records.size <= 11
}

test "a page ends early only after several times its share of records have moved out of it" {
  (archive, corrections) =
    (archive_of(end_to_end(250)), corrections_of([line_over(seconds(0, 250), 5_000)]))
  (max_records, end) = each((50, 200), (70, 1_000))
  found = archive.search(stream, corrections, seconds(0, 1_000), [], max_records)
  expect found.span.end == end * second and found.records.is_empty()
}

test "a pile that has moved away doesn't end a page, since the next would read it all again" {
  pile = List.filled_by(250, i => Timing { start: i, sample_count: 1, rate: 1 })
  (corrections, window) = (corrections_of([line_over(seconds(0, 1), 5_000)]), seconds(0, 60))
  expect archive_of(pile).search(stream, corrections, window, [], 2).span == window
}

// Stretches of any quality and length class, under corrections that leave them about where they
// are, take them out of the window, or land them on any part of it. All are stamped in the window.
fn draw_long_window(edit rng: random.Rng) -> (Archive, List<OffsetLine>, Span, Int) {
  var archive = Archive(), lines = List<OffsetLine>(), end = 0, stored = 0
  stretches = [2, 3, 10, 40][rng.below(4)]
  for _ in 0..stretches {
    (start, count, length) = (end, rng.between(3_000, 6_000) / stretches, [1, 4, 12][rng.below(3)])
    add_file(edit archive, Quality.all[rng.below(3)], records_of(end_to_end(count, start, length)))
    (end, stored) = (start + count * length, stored + count)
    if rng.chance(0.3) { continue }

    offset = [1, 1_000_000, -rng.below(start + 1), rng.below(10_000)][rng.below(4)]
    period = count * length / [1, 1, 3, 20][rng.below(4)]
    for from in start..end by period {
      lines.push(line_over(seconds(from, min(from + period, end)), Offset.units(offset * second)))
    }
  }

  (archive, lines, seconds(0, end), stored)
}

test "the pages of a window read each row only a few times, whatever the corrections" (seed: u64) {
  set_time_limit(120s)
  var rng = random.new(seed)
  (archive, lines, window, stored) = draw_long_window(edit rng)
  (corrections, max_records) = (corrections_of(lines), 100)
  var start = window.start, pages = 0, rows_read = 0
  while start < window.end {
    found = archive.search(stream, corrections, Span { start, end: window.end }, [], max_records)
    (start, pages, rows_read) = (found.span.end, pages + 1, rows_read + found.rows_read)
  }

  // A row is in two lanes at most, and a page may read ahead of its end.
  expect rows_read <= 6 * stored
  expect pages <= 2 * stored / max_records
}

test "a crowd's witnesses are stamped wherever it is, and none of them could be spared" (
  seed: u64,
) {
  var rng = random.new(seed)
  crowd = List.filled_by(rng.between(1, 12), position => {
    stamped = Timing {
      start: rng.between(1, 20) * second,
      sample_count: rng.between(1, 8),
      rate: 1,
    }

    placed(stamped, start: 0, position: position)
  })

  witnesses = flag_witnesses(crowd).keys()
  expect stamped_seconds(witnesses) == stamped_seconds(crowd)
  for spared in witnesses {
    expect stamped_seconds(witnesses.filter(it => it != spared)) != stamped_seconds(crowd)
  }
}

fn stamped_seconds(records: [Placed]) -> List<Bool> {
  List.filled_by(30, i => records.any(it => it.stored.span().has(i * second)))
}

test "a change to one header or one payload is noticed" {
  before = archive_of([Timing { start: 0, sample_count: 1, rate: 1 }])
  key = before.headers.all().keys()[0]
  var after = copy before
  expect after.keeps_all_of(before)

  match each(0..3) {
    0 => after.payloads.put(key, [1])
    1 => after.payloads.remove(key)
    else => _ = after.headers.update(key, header => { header.quality = :card })
  }

  expect not after.keeps_all_of(before)
}

test "a mark can't be taken away, and nor can the upgrade" {
  var before = archive_of([1, 2].map(sample_count => Timing { start: 0, sample_count, rate: 1 }))
  before.finish_marking_old_files()
  var after = copy before
  if each(false, true) {
    after.marks.remove(before.marks.all().keys()[0])
  } else {
    after.has_marked_old_files = false
  }

  expect not after.keeps_all_of(before)
}

test "only the upgrade adds marks for any station" {
  var before = archive_of([Timing { start: 0, sample_count: 1, rate: 1 }])
  if each(false, true) { before.finish_marking_old_files() }
  var after = copy before
  after.marks.put(before.headers.all().keys()[0], ())
  expect after.differs_only_for(before, code => code == "WEL")
  expect after.differs_only_for(before, code => code == "AKL") != before.has_marked_old_files
}

// These are in several length classes, and often have the same times or payloads.
fn draw_record(edit rng: random.Rng) -> SourceRecord {
  SourceRecord {
    channel: if rng.chance(0.8) { "HHZ" } else { "HHZ2" },
    timing: Timing {
      start: (if rng.chance(0.7) { rng.below(4) } else { rng.below(30) }) * spans.second,
      sample_count: if rng.chance(0.8) { 1 } else { 12 },
      rate: if rng.chance(0.8) { 1 } else { 10 },
    },
    payload: if rng.chance(0.7) { [] } else { [1] },
  }
}

test "old files get the marks that new ones do, from passes that hold few records" (seed: u64) {
  var rng = random.new(seed), fresh = Archive()
  for _ in 0..8 {
    records = List.filled_by(rng.between(1, 6), _ => draw_record(edit rng))
    add_file(edit fresh, :live, records)
  }

  // An upgrade that was cut short leaves some of the marks.
  var upgraded = copy fresh
  for key in fresh.marks.all().keys() {
    if rng.chance(0.8) { upgraded.marks.remove(key) }
  }

  max_records = rng.between(1, 20)
  for (station, channel) in fresh.channels.all().keys() {
    var pass = Pass {}
    loop {
      (found, next) = upgraded.find_overlaps(Stream { station, channel }, pass, max_records)
      expect found.size <= max_records or found.all(record => record.file == found[0].file)
      upgraded.mark(Stream { station, channel }, found)
      pass = next else break
    }
  }

  expect upgraded.marks.all().keys() == fresh.marks.all().keys()
}
