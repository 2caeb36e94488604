// Shows that the lanes which a search walks have every record that it wants.
part of archive

proof fn fits_its_class(record: Placed) {
  spec class = class_of(record.stored.header.timing)
  claim record.span().end <= record.start + class
  claim record.timing().slack() <= min(class / 2 + 1, timing.max_slack)

  // A record is as long wherever it's placed.
  prove record.span().length() == record.stored.span().length()
  prove 2 * record.timing().slack() <= record.span().length()
}

spec fn Archive.is_key_from(self, stream: Stream, class: Int, from: Int, key: RecordKey) -> Bool {
  @headers.row(key) is not none
    and key.0 == stream.station
    and key.1 == stream.channel
    and key.2 == class
    and from <= key.3
}

// No record of the class is stamped from `from` until `until`.
spec fn Archive.is_vacant(self, stream: Stream, class: Int, from: Int, until: Int) -> Bool {
  every key: RecordKey {
    if @is_key_from(stream, class, from, key) { until <= key.3 }
  }
}

// Each of the lane's records that comes near the span is ahead of one of the cursors.
spec fn Archive.is_awaited(
  self,
  stream: Stream,
  lane: Lane,
  span: Span,
  cursors: [Cursor],
) -> Bool {
  every record: Placed {
    if @holds(stream, record.stored)
        and lane.has(record)
        and record.timing().span_with_slack().overlaps(span) {
      any cursor in cursors { cursor.awaits(record) }
    }
  }
}

proof fn each_has_a_lane(
  archive: Archive,
  stream: Stream,
  corrections: Corrections,
  class: Int,
  span: Span,
  cursors: [Cursor],
) {
  require Int.min_value() <= class <= Int.max_value()
  require archive.is_awaited(stream, Lane { class, line: none }, span, cursors)
  require every (_, correction) in corrections.all {
    archive.is_awaited(stream, Lane { class, line: correction.line }, span, cursors)
  }

  claim every record: Placed {
    if archive.is_wanted(stream, corrections, span, record)
        and class_of(record.stored.header.timing) == class {
      any cursor in cursors { cursor.awaits(record) }
    }
  } by {
    applied =
      corrections.all.first_where(((_, it)) => placement.applies(it.line, record.stored.header))
    prove Lane { class, line: applied?.1.line }.has(record)
  }
}
