// Finds the stamps under which a window's records are stored, wherever corrections have moved them.
part of archive

// The records of one length class that one line moves, or that stay at their stamps. A lane is
// stored in order of its corrected starts, though other lanes' records may lie among its own.
data Lane { class: Int, line: OffsetLine? }

spec fn Lane.has(self, record: Placed) -> Bool {
  opaque

  class_of(record.stored.header.timing) == @class and match @line {
    some(line) => line.period.has(record.stamp()) and record.start == line.true_time(record.stamp())
    none => record.start == record.stamp()
  }
}

// Where the lane puts a stamp that `stamps_near` gave. Any other may land too far away for an Int.
fn Lane.start_of(self, stamp: Int) -> Int {
  claim every record: Placed {
    if @has(record) and stamp <= record.stamp() {
      result <= record.start and (stamp < record.stamp() or result == record.start)
    }
  } by {
    if @line is some(line) { offsets.order_is_kept(line, stamp, record.stamp()) }
  }

  if @line is some(line) { Int(line.correct(stamp)) } else { stamp }
}

// At least half a sample of any of its records.
fn Lane.slack(self) -> Int {
  claim every record: Placed {
    if @has(record) { record.timing().slack() <= result }
  } by {
    fits_its_class(record)
  }

  min(@class / 2 + 1, timing.max_slack)
}

// The stamps of its records that can come within half a sample of the span.
fn Lane.stamps_near(self, span: Span) -> Span? {
  claim every record: Placed {
    if @has(record) and record.timing().span_with_slack().overlaps(span) {
      result is some(stamps) and stamps.has(record.stamp())
    }
  }

  starts = Span { start: span.start - @class - @slack(), end: span.end + @slack() }
  line = @line else return starts
  (start, end) = (line.first_stamp_from(starts.start), line.first_stamp_from(starts.end))
  if start < end { Span { start, end } } else { none }
}

// The class's lanes that may have a record near the window. Those that land first come first, so
// that a page is full before much that's beyond it has been read. The unmoved lane comes last,
// since it has to pass over the records that have moved.
fn Archive.lanes_near(
  self,
  stream: Stream,
  corrections: Corrections,
  class: Int,
  window: Span,
) -> List<Lane> {
  claim every record: Placed {
    if @is_wanted(stream, corrections, window, record)
        and class_of(record.stored.header.timing) == class {
      any lane in result { lane.has(record) }
    }
  }

  var found = List<(Int, Lane)>()
  var vacant_from = 0, vacant_until = 0  // No record is stamped between these.
  for done, (_, correction) in corrections.all {
    invariant @is_vacant(stream, class, vacant_from, vacant_until)
    invariant every i in 0..done {
      @is_idle(stream, Lane { class, line: corrections.all[i].1.line }, window)
        or any (_, lane) in found { lane == Lane { class, line: corrections.all[i].1.line } }
    }

    // Every correction is within reach of the longest classes, so this saves a read for each one.
    period = correction.line.period
    lane = Lane { class, line: correction.line }
    if vacant_from <= period.start and period.end <= vacant_until {
      prove @is_idle(stream, lane, window)
      continue
    }

    stamps = lane.stamps_near(window) else continue
    (vacant_from, vacant_until) = (stamps.start, @next_stamp(stream, class, stamps.start))
    prove vacant_until < stamps.end or @is_idle(stream, lane, window)
    if vacant_until < stamps.end { found.push((lane.start_of(vacant_until), lane)) }
  }

  found.sort_by_int(((first_start, _)) => first_start)
  lanes = found.map(((_, lane)) => lane) + [Lane { class, line: none }]
  proof each_has_a_lane(self, stream, corrections, class, window, lanes)
  lanes
}

// The class's first stamp from `from` on, or else the end of time.
fn Archive.next_stamp(self, stream: Stream, class: Int, from: Int) -> Int {
  claim @is_vacant(stream, class, from, result)

  rows =
    @headers.all().under((stream.station, stream.channel, class)).from(keys_at(stream, class, from))
  prove every key: RecordKey {
    if @is_key_from(stream, class, from, key) { rows.rows_left().has(key) }
  } by {
    later_key_follows(stream, class, from, key)
  }

  for row in rows {
    invariant every key: RecordKey {
      if @is_key_from(stream, class, from, key) { _rest.rows_left().has(key) }
    }

    key = row.key()
    prove key.0 == stream.station and key.1 == stream.channel and key.2 == class
    return key.3
  }

  spans.latest
}
