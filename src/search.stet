// Finds the stored records that can affect a window.
part of archive

// `records` has all that can affect `span`, in no particular order, and may have later ones too.
// `rows_read` is what finding them cost, which tests hold to a budget.
pub data Found { span: Span, records: List<Placed>, rows_read: Int }

// Of the records that have the same stamp, times and quality, only the best can ever be served.
pub spec fn Placed.stands_in_for(self, other: Placed) -> Bool {
  @timing() == other.timing()
    and @stamp() == other.stamp()
    and @stored.header.quality == other.stored.header.quality
    and not other.rank().is_above(@rank())
}

spec fn Placed.replaces(self, other: Placed, span: Span, flagged: [Span]) -> Bool {
  @stands_in_for(other)
    or (@outranks_through(other, span) and @is_touched_by(flagged) == other.is_touched_by(flagged))
}

// The record is stored, and is where the corrections put it.
pub spec fn Archive.offers(self, stream: Stream, corrections: Corrections, record: Placed) -> Bool {
  @holds(stream, record.stored) and corrections.explain(record)
}

spec fn Archive.is_wanted(
  self,
  stream: Stream,
  corrections: Corrections,
  span: Span,
  record: Placed,
) -> Bool {
  @offers(stream, corrections, record) and record.timing().span_with_slack().overlaps(span)
}

// `records` has each stored record that comes within half a sample of the span, or a better one.
pub spec fn Archive.is_searched(
  self,
  stream: Stream,
  corrections: Corrections,
  span: Span,
  flagged: [Span],
  records: [Placed],
) -> Bool {
  every placed: Placed {
    if @is_wanted(stream, corrections, span, placed) {
      any record in records { record.replaces(placed, span, flagged) }
    }
  }
}

// Finds the records that overlap the window once they're corrected, or come within half a sample of
// it. If more than about `max_records` start or end inside it, this returns a shorter span with the
// same start. `flagged` has all of the periods when the station's clock was wrong.
pub fn Archive.search(
  self,
  stream: Stream,
  corrections: Corrections,
  window: Span,
  flagged: [Span],
  max_records: Int,
) -> Found {
  claim result.span.start == window.start and result.span.end <= window.end
  claim @is_searched(stream, corrections, result.span, flagged, result.records)
  claim if @is_valid() {
    every record in result.records { @offers(stream, corrections, record) }
  }

  query = Query { stream, corrections, flagged, max_records }
  var copies = BestCopies {}, span = window, rows_read = 0
  for done, class in length_classes {
    invariant every i in 0..done { @has_searched(query, length_classes[i], span, copies) }

    span = @search_class(query, class, span, edit copies, edit rows_read)
  }

  records = copies.best.values()
  Found { span: limit_starts(span, records, max_records), records, rows_read }
}

// What stays the same throughout a search.
data Query { stream: read Stream, corrections: read Corrections, flagged: [Span], max_records: Int }

// Records that are corrected to one time from different stamps may have different flags.
type CopyKey = (Timing, Quality, Int)

fn Placed.copy_key(self) -> CopyKey { (@stored.header.timing, @stored.header.quality, @start) }

// Keeping only the best copy saves memory where a stuck clock has stamped days of records alike.
type BestCopies { best: Map<CopyKey, Placed> = Map() }
  claim every key, record in @best { key == record.copy_key() }

spec fn BestCopies.has(self, record: Placed) -> Bool {
  @best.get(record.copy_key()) is some(kept) and kept.stands_in_for(record)
}

// Whether the record is here, or one that replaces it, unless it's too far from the span to matter.
spec fn BestCopies.accounts_for(self, record: Placed, span: Span, flagged: [Span]) -> Bool {
  not record.timing().span_with_slack().overlaps(span)
    or any _, kept in @best { kept.replaces(record, span, flagged) }
}

fn BestCopies.add(edit self, record: Placed) {
  claim @has(record)
  claim every other: Placed {
    if (old self).has(other) { @has(other) }
  }

  claim every key, kept in @best { kept == record or (old @best).get(key) == kept }

  edit rival = @best.get_or_insert(record.copy_key(), record)
  if record.rank().is_above(rival.rank()) { rival = record }
}

spec fn Archive.has_searched(
  self,
  query: Query,
  class: Int,
  span: Span,
  copies: BestCopies,
) -> Bool {
  every placed: Placed {
    if @offers(query.stream, query.corrections, placed)
        and class_of(placed.stored.header.timing) == class {
      copies.accounts_for(placed, span, query.flagged)
    }
  }
}

spec fn Archive.has_walked(self, query: Query, lane: Lane, span: Span, copies: BestCopies) -> Bool {
  every placed: Placed {
    if @offers(query.stream, query.corrections, placed) and lane.has(placed) {
      copies.accounts_for(placed, span, query.flagged)
    }
  }
}

spec fn Archive.offers_all(self, query: Query, copies: BestCopies) -> Bool {
  every _, record in copies.best { @offers(query.stream, query.corrections, record) }
}

// Searches one length class, and returns the start of the window that it got through.
fn Archive.search_class(
  self,
  query: Query,
  class: Int,
  window: Span,
  edit copies: BestCopies,
  edit rows_read: Int,
) -> Span {
  claim result.start == window.start and result.end <= window.end
  claim @has_searched(query, class, result, copies)
  claim every record: Placed {
    if (old copies).accounts_for(record, window, query.flagged) {
      copies.accounts_for(record, result, query.flagged)
    }
  }

  claim if @is_valid() and @offers_all(query, old copies) { @offers_all(query, copies) }

  lanes = @lanes_near(query.stream, query.corrections, class, window)
  var span = window, room = 2 * query.max_records
  for done, lane in lanes {
    invariant every i in 0..done { @has_walked(query, lanes[i], span, copies) }

    span = @walk(query, lane, span, edit copies, edit room, edit rows_read)
  }

  span
}

// For each record that a page may hold, how many it may pass over because they aren't in the lane.
// Otherwise one request might have to read years of records that have moved out of its window.
const passes_per_record = 100

// Searches one lane, and returns the start of the window that it got through. `room` is how many
// copies there may be before they're thinned.
fn Archive.walk(
  self,
  query: Query,
  lane: Lane,
  window: Span,
  edit copies: BestCopies,
  edit room: Int,
  edit rows_read: Int,
) -> Span {
  claim result.start == window.start and result.end <= window.end
  claim @has_walked(query, lane, result, copies)
  claim every record: Placed {
    if (old copies).accounts_for(record, window, query.flagged) {
      copies.accounts_for(record, result, query.flagged)
    }
  }

  claim if @is_valid() and @offers_all(query, old copies) { @offers_all(query, copies) }

  Query { stream, corrections, flagged, max_records } = query
  stamps = lane.stamps_near(window) else return window
  rows = @headers.all()
    .under((stream.station, stream.channel, lane.class))
    .from(keys_at(stream, lane.class, stamps.start))

  prove every placed: Placed {
    if @is_wanted(stream, corrections, window, placed) and lane.has(placed) {
      placed.timing().slack() <= lane.slack()
        and rows.rows_left().has(key_of(stream, placed.stored))
    }
  } by {
    prove placed.timing().slack() <= lane.slack()
    later_key_follows(stream, lane.class, stamps.start, key_of(stream, placed.stored))
  }

  var span = window, started_inside = 0, passed_over = 0
  for row in rows {
    invariant span.start == window.start and span.end <= window.end
    invariant every record: Placed {
      if (old copies).accounts_for(record, window, flagged) {
        copies.accounts_for(record, span, flagged)
      }
    }

    invariant if @is_valid() and @offers_all(query, old copies) { @offers_all(query, copies) }
    invariant every placed: Placed {
      if @is_wanted(stream, corrections, span, placed) and lane.has(placed) {
        copies.accounts_for(placed, span, flagged)
          or _rest.rows_left().has(key_of(stream, placed.stored))
      }
    }

    rows_read += 1
    key = row.key()
    (_, _, _, stamp, file, position) = key
    prove key.0 == stream.station and key.1 == stream.channel and key.2 == lane.class
    if stamp >= stamps.end { break }

    start = lane.start_of(stamp)
    record = corrections.place(Record { file, position, header: row.value() })
    is_in_lane = record.start == start
    if span.start < start < span.end {
      if is_in_lane { started_inside += 1 } else { passed_over += 1 }
      if started_inside >= max_records or passed_over >= passes_per_record * max_records {
        span = Span { start: span.start, end: start }
      }
    }

    if start >= span.end + lane.slack() {
      prove @has_walked(query, lane, span, copies)
      break
    }

    prove @headers.row(key) == record.stored.header
    prove if @is_valid() { @offers(stream, corrections, record) }
    prove every placed: Placed {
      if @offers(stream, corrections, placed)
          and lane.has(placed)
          and key_of(stream, placed.stored) == key {
        placed == record and is_in_lane
      }
    }

    if is_in_lane { span = copies.admit(record, span, query, edit room) }
  }

  span
}

// Adds the record if it's near the window, and returns the start of the window that there's room
// for.
fn BestCopies.admit(edit self, record: Placed, window: Span, query: Query, edit room: Int) -> Span {
  claim result.start == window.start and result.end <= window.end
  claim every key, kept in @best { kept == record or (old @best).get(key) == kept }
  claim @accounts_for(record, result, query.flagged)
  claim every other: Placed {
    if (old self).accounts_for(other, window, query.flagged) {
      @accounts_for(other, result, query.flagged)
    }
  }

  if record.timing().span_with_slack().overlaps(window) { @add(record) }

  // A better copy replaces whatever the one that it pushed out did.
  prove every earlier: Placed {
    if (old self).accounts_for(earlier, window, query.flagged) {
      @accounts_for(earlier, window, query.flagged)
    }
  }

  prove @accounts_for(record, window, query.flagged)
  if @best.size <= room { return window }

  // Thinning may free nothing, so it waits until there are twice as many.
  span = @thin(window, query.flagged, query.max_records)
  room = 2 * max(query.max_records, @best.size)
  span
}

fn keys_at(stream: Stream, class: Int, start: Int) -> store.Prefix<RecordKey> {
  (stream.station, stream.channel, class, start)
}

// A walk from `start` reaches the keys that start then or later. The prover sees that by way of a
// whole key.
proof fn later_key_follows(stream: Stream, class: Int, start: Int, key: RecordKey) {
  require key.0 == stream.station and key.1 == stream.channel and key.2 == class
  require Int.min_value() <= start <= key.3

  claim not keys_at(stream, class, start).follows(key)

  at_start: RecordKey = (key.0, key.1, key.2, start, key.4, key.5)
  prove keys_at(stream, class, start).covers(at_start)
  prove not keys_at(stream, class, start).follows(at_start)
  prove start == key.3 or not keys_at(stream, class, start).covers(key)
}
