// Finds the stamps under which a window's records are stored, wherever corrections have moved them.
part of archive

// The records of one length class that one line moves, or that stay at their stamps. A lane is
// stored in order of its corrected starts, though other lanes' records may lie among its own.
data Lane { class: Int, line: OffsetLine? }

spec fn Lane.has(self, record: Placed) -> Bool {
  class_of(record.stored.header.timing) == @class and match @line {
    some(line) => line.period.has(record.stamp()) and record.start == line.true_time(record.stamp())
    none => record.start == record.stamp()
  }
}

fn Lane.start_of(self, stamp: Int) -> Int {
  if @line is some(line) { line.correct(stamp) } else { stamp }
}

// At least half a sample of any of its records.
fn Lane.slack(self) -> Int { min(@class / 2 + 1, timing.max_slack) }

// The stamps of its records that can come within half a sample of the span.
fn Lane.stamps_near(self, span: Span) -> Span? {
  claim every record: Placed {
    if @has(record) and record.timing().span_with_slack().overlaps(span) {
      result is some(stamps) and stamps.has(record.stamp())
    }
  }

  starts = Span { start: span.start - @class - @slack(), end: span.end + @slack() }
  line = @line else return starts
  (start, end) = (line.first_stamp_from(starts.start), line.first_stamp_from(starts.end))
  if start < end { Span { start, end } } else { none }
}

// The class's lanes that may have a record near the window. Those that land first come first, so
// that a page is full before much that's beyond it has been read. The unmoved lane comes last,
// since it has to pass over the records that have moved.
fn Archive.lanes_near(
  self,
  stream: Stream,
  corrections: Corrections,
  class: Int,
  window: Span,
) -> List<Lane> {
  claim every record: Placed {
    if @is_wanted(stream, corrections, window, record)
        and class_of(record.stored.header.timing) == class {
      any lane in result { lane.has(record) }
    }
  }

  var found = List<(Int, Lane)>()
  var vacant_from = 0, vacant_until = 0  // No record is stamped between these.
  for (_, correction) in corrections.all {
    // Every correction is within reach of the longest classes, so this saves a read for each one.
    period = correction.line.period
    if vacant_from <= period.start and period.end <= vacant_until { continue }

    lane = Lane { class, line: correction.line }
    stamps = lane.stamps_near(window) else continue
    (vacant_from, vacant_until) = (stamps.start, @next_stamp(stream, class, stamps.start))
    if vacant_until < stamps.end { found.push((lane.start_of(vacant_until), lane)) }
  }

  found.sort_by_int(((first_start, _)) => first_start)
  found.map(((_, lane)) => lane) + [Lane { class, line: none }]
}

// The class's first stamp from `from` on, or else the end of time.
fn Archive.next_stamp(self, stream: Stream, class: Int, from: Int) -> Int {
  claim every record: Record {
    if @holds(stream, record) and class_of(record.header.timing) == class {
      not (from <= record.header.timing.start < result)
    }
  }

  rows =
    @headers.all().under((stream.station, stream.channel, class)).from(keys_at(stream, class, from))
  for row in rows { return row.key().3 }
  spans.latest
}
