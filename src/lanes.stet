// Finds the stamps under which a window's records are stored, wherever corrections have moved them.
part of archive

// The records of one length class that one line moves, or that stay at their stamps. A lane is
// stored in order of its corrected starts, though other lanes' records may lie among its own.
data Lane { class: Int, line: OffsetLine? }

spec fn Lane.has(self, record: Placed) -> Bool {
  opaque

  class_of(record.stored.header.timing) == @class and match @line {
    some(line) => line.period.has(record.stamp()) and record.start == line.true_time(record.stamp())
    none => record.start == record.stamp()
  }
}

// Where the lane puts a stamp that `stamps_near` gave. Any other may land too far away for an Int.
fn Lane.start_of(self, stamp: Int) -> Int {
  claim every record: Placed {
    if @has(record) and stamp <= record.stamp() {
      result <= record.start and (stamp < record.stamp() or result == record.start)
    }
  } by {
    if @line is some(line) { offsets.order_is_kept(line, stamp, record.stamp()) }
  }

  if @line is some(line) { Int(line.correct(stamp)) } else { stamp }
}

// At least half a sample of any of its records.
fn Lane.slack(self) -> Int {
  claim every record: Placed {
    if @has(record) { record.timing().slack() <= result }
  } by {
    fits_its_class(record)
  }

  min(@class / 2 + 1, timing.max_slack)
}

// The stamps of its records that can come within half a sample of the span.
fn Lane.stamps_near(self, span: Span) -> Span? {
  claim every record: Placed {
    if @has(record) and record.timing().span_with_slack().overlaps(span) {
      result is some(stamps) and stamps.has(record.stamp())
    }
  }

  starts = Span { start: span.start - @class - @slack(), end: span.end + @slack() }
  line = @line else return starts
  (start, end) = (line.first_stamp_from(starts.start), line.first_stamp_from(starts.end))
  if start < end { Span { start, end } } else { none }
}

// A cursor for each lane that may have a record near the window.
fn Archive.cursors_near(
  self,
  stream: Stream,
  corrections: Corrections,
  window: Span,
) -> List<Cursor> {
  claim every record: Placed {
    if @is_wanted(stream, corrections, window, record) {
      any cursor in result { cursor.awaits(record) }
    }
  }

  var cursors = List<Cursor>()
  for done, class in length_classes {
    invariant every record: Placed {
      if @is_wanted(stream, corrections, window, record)
          and length_classes[..done].has(class_of(record.stored.header.timing)) {
        any cursor in cursors { cursor.awaits(record) }
      }
    }

    cursors.append(@cursors_in_class(stream, corrections, class, window))
  }

  cursors
}

// Looking for a lane's first row often shows that thousands of others are empty. But once this many
// have had rows, the rest are left until their turn, since the page may well end before them.
const lanes_looked_into = 50

fn Archive.cursors_in_class(
  self,
  stream: Stream,
  corrections: Corrections,
  class: Int,
  window: Span,
) -> List<Cursor> {
  claim every record: Placed {
    if @is_wanted(stream, corrections, window, record)
        and class_of(record.stored.header.timing) == class {
      any cursor in result { cursor.awaits(record) }
    }
  }

  var cursors = List<Cursor>()
  unmoved = Lane { class, line: none }
  if unmoved.stamps_near(window) is some(stamps) { cursors.push(unmoved.cursor_at(stamps.start)) }

  var vacant_from = 0, vacant_until = 0  // No record is stamped between these.
  for done, (_, correction) in corrections.all {
    invariant @is_vacant(stream, class, vacant_from, vacant_until)
    invariant @is_awaited(stream, unmoved, window, cursors)
    invariant every i in 0..done {
      @is_awaited(stream, Lane { class, line: corrections.all[i].1.line }, window, cursors)
    }

    // Every correction is within reach of the longest classes, so this saves a read for each one.
    period = correction.line.period
    lane = Lane { class, line: correction.line }
    if vacant_from <= period.start and period.end <= vacant_until {
      prove @is_awaited(stream, lane, window, cursors)
      continue
    }

    stamps = lane.stamps_near(window) else continue
    var first = stamps.start
    if cursors.size <= lanes_looked_into {
      first = @next_stamp(stream, class, stamps.start)
      (vacant_from, vacant_until) = (stamps.start, first)
    }

    if first < stamps.end { cursors.push(lane.cursor_at(first)) }
    prove @is_awaited(stream, lane, window, cursors)
  }

  proof each_has_a_lane(self, stream, corrections, class, window, cursors)
  cursors
}

// The class's first stamp from `from` on, or else the end of time.
fn Archive.next_stamp(self, stream: Stream, class: Int, from: Int) -> Int {
  claim @is_vacant(stream, class, from, result)

  for row in @rows_from(stream, class, from) {
    invariant every key: RecordKey {
      if @is_key_from(stream, class, from, key) { _rest.rows_left().has(key) }
    }

    key = row.key()
    prove key.0 == stream.station and key.1 == stream.channel and key.2 == class
    return key.3
  }

  spans.latest
}
