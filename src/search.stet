// Finds the stored records that can affect a window.
part of archive

// `records` has all that can affect `span`, in no particular order, and may have later ones too.
pub data Found { span: Span, records: List<Placed> }

// Of the records that have the same stamp, times and quality, only the best can ever be served.
pub spec fn Placed.stands_in_for(self, other: Placed) -> Bool {
  @timing() == other.timing()
    and @stamp() == other.stamp()
    and @stored.header.quality == other.stored.header.quality
    and not other.rank().is_above(@rank())
}

spec fn Placed.replaces(self, other: Placed, span: Span, flagged: [Span]) -> Bool {
  @stands_in_for(other)
    or (@outranks_through(other, span) and @is_touched_by(flagged) == other.is_touched_by(flagged))
}

pub spec fn Archive.offers(self, stream: Stream, record: Placed) -> Bool {
  @holds(stream, record.stored) and record.start == record.stamp()
}

// `records` has each stored record that comes within half a sample of the span, or a better one.
pub spec fn Archive.is_searched(
  self,
  stream: Stream,
  span: Span,
  flagged: [Span],
  records: [Placed],
) -> Bool {
  every placed: Placed {
    if @offers(stream, placed) and placed.timing().span_with_slack().overlaps(span) {
      any record in records { record.replaces(placed, span, flagged) }
    }
  }
}

// Finds the records that overlap the window, or come within half a sample of it. If more than about
// `max_records` start or end inside it, this returns a shorter span with the same start. `flagged`
// has all of the periods when the station's clock was wrong.
pub fn Archive.search(
  self,
  stream: Stream,
  window: Span,
  flagged: [Span],
  max_records: Int,
) -> Found {
  claim result.span.start == window.start and result.span.end <= window.end
  claim @is_searched(stream, result.span, flagged, result.records)
  claim if @is_valid() {
    every record in result.records { @offers(stream, record) }
  }

  var copies = BestCopies {}, span = window
  for done, class in length_classes {
    invariant every i in 0..done {
      @has_searched(stream, length_classes[i], span, flagged, copies)
    }

    span = @search_class(stream, class, span, flagged, max_records, edit copies)
  }

  Found { span, records: copies.best.values() }
}

// Records that are corrected to one time from different stamps may have different flags.
type CopyKey = (Timing, Quality, Int)

fn Placed.copy_key(self) -> CopyKey { (@stored.header.timing, @stored.header.quality, @start) }

// Keeping only the best copy saves memory where a stuck clock has stamped days of records alike.
type BestCopies { best: Map<CopyKey, Placed> = Map() }
  claim every key, record in @best { key == record.copy_key() }

spec fn BestCopies.has(self, record: Placed) -> Bool {
  @best.get(record.copy_key()) is some(kept) and kept.stands_in_for(record)
}

// Whether the record is here, or one that replaces it, unless it's too far from the span to matter.
spec fn BestCopies.accounts_for(self, record: Placed, span: Span, flagged: [Span]) -> Bool {
  not record.timing().span_with_slack().overlaps(span)
    or any _, kept in @best { kept.replaces(record, span, flagged) }
}

fn BestCopies.add(edit self, record: Placed) {
  claim @has(record)
  claim every other: Placed {
    if (old self).has(other) { @has(other) }
  }

  claim every key, kept in @best { kept == record or (old @best).get(key) == kept }

  edit rival = @best.get_or_insert(record.copy_key(), record)
  if record.rank().is_above(rival.rank()) { rival = record }
}

spec fn Archive.is_wanted(self, stream: Stream, class: Int, span: Span, record: Placed) -> Bool {
  @offers(stream, record)
    and class_of(record.timing()) == class
    and record.timing().span_with_slack().overlaps(span)
}

spec fn Archive.has_searched(
  self,
  stream: Stream,
  class: Int,
  span: Span,
  flagged: [Span],
  copies: BestCopies,
) -> Bool {
  every placed: Placed {
    if @is_wanted(stream, class, span, placed) { copies.accounts_for(placed, span, flagged) }
  }
}

spec fn Archive.holds_all(self, stream: Stream, copies: BestCopies) -> Bool {
  every _, record in copies.best { @offers(stream, record) }
}

// Searches one length class, and returns the start of the window that it got through.
fn Archive.search_class(
  self,
  stream: Stream,
  class: Int,
  window: Span,
  flagged: [Span],
  max_records: Int,
  edit copies: BestCopies,
) -> Span {
  claim result.start == window.start and result.end <= window.end
  claim @has_searched(stream, class, result, flagged, copies)
  claim every record: Placed {
    if (old copies).accounts_for(record, window, flagged) {
      copies.accounts_for(record, result, flagged)
    }
  }

  claim if @is_valid() and @holds_all(stream, old copies) { @holds_all(stream, copies) }

  slack = min(class / 2 + 1, timing.max_slack)
  too_early = window.start - class - slack
  rows = @headers.all()
    .under((stream.station, stream.channel, class))
    .from(keys_at(stream, class, too_early))

  prove every placed: Placed {
    if @is_wanted(stream, class, window, placed) {
      placed.timing().slack() <= slack and rows.rows_left().has(key_of(stream, placed.stored))
    }
  } by {
    prove placed.timing().slack() <= slack
    later_key_follows(stream, class, too_early, key_of(stream, placed.stored))
  }

  var span = window, started_inside = 0, room = 2 * max_records
  for row in rows {
    invariant span.start == window.start and span.end <= window.end
    invariant every record: Placed {
      if (old copies).accounts_for(record, window, flagged) {
        copies.accounts_for(record, span, flagged)
      }
    }

    invariant if @is_valid() and @holds_all(stream, old copies) { @holds_all(stream, copies) }
    invariant every placed: Placed {
      if @is_wanted(stream, class, span, placed) {
        copies.accounts_for(placed, span, flagged)
          or _rest.rows_left().has(key_of(stream, placed.stored))
      }
    }

    key = row.key()
    (_, _, _, start, file, position) = key
    prove key.0 == stream.station and key.1 == stream.channel and key.2 == class
    if span.start < start < span.end {
      started_inside += 1
      if started_inside >= max_records { span = Span { start: span.start, end: start } }
    }

    if start >= span.end + slack {
      prove @has_searched(stream, class, span, flagged, copies)
      break
    }

    record = Placed { stored: Record { file, position, header: row.value() }, start }
    prove @headers.row(key) == record.stored.header
    prove if @is_valid() { @offers(stream, record) }
    if record.timing().span_with_slack().overlaps(span) { copies.add(record) }

    // A better copy replaces whatever the one that it pushed out did.
    prove every earlier: Placed {
      if (old copies).accounts_for(earlier, window, flagged) {
        copies.accounts_for(earlier, span, flagged)
      }
    }

    // Thinning may free nothing, so it waits until there are twice as many.
    if copies.best.size > room {
      span = copies.thin(span, flagged, max_records)
      room = 2 * max(max_records, copies.best.size)
    }
  }

  span
}

fn keys_at(stream: Stream, class: Int, start: Int) -> store.Prefix<RecordKey> {
  (stream.station, stream.channel, class, start)
}

// A walk from `start` reaches the keys that start later. The prover sees that by way of a whole
// key.
proof fn later_key_follows(stream: Stream, class: Int, start: Int, key: RecordKey) {
  require key.0 == stream.station and key.1 == stream.channel and key.2 == class
  require Int.min_value() <= start < key.3

  claim not keys_at(stream, class, start).follows(key)

  at_start: RecordKey = (key.0, key.1, key.2, start, key.4, key.5)
  prove keys_at(stream, class, start).covers(at_start)
  prove not keys_at(stream, class, start).follows(at_start)
  prove not keys_at(stream, class, start).covers(key)
}
