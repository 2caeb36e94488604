// Finds the stored records that can affect a window.
part of archive

// `records` has all that can affect `span`, in no particular order, and may have later ones too.
// `rows_read` is what finding them cost, which tests hold to a budget.
pub data Found { span: Span, records: List<Placed>, rows_read: Int }

// Of the records that have the same stamp, times and quality, only the best can ever be served.
pub spec fn Placed.stands_in_for(self, other: Placed) -> Bool {
  @timing() == other.timing()
    and @stamp() == other.stamp()
    and @stored.header.quality == other.stored.header.quality
    and not other.rank().is_above(@rank())
}

spec fn Placed.replaces(self, other: Placed, span: Span, flagged: [Span]) -> Bool {
  @stands_in_for(other)
    or (@outranks_through(other, span) and @is_touched_by(flagged) == other.is_touched_by(flagged))
}

// The record is stored, and is where the corrections put it.
pub spec fn Archive.offers(self, stream: Stream, corrections: Corrections, record: Placed) -> Bool {
  @holds(stream, record.stored) and corrections.explain(record)
}

spec fn Archive.is_wanted(
  self,
  stream: Stream,
  corrections: Corrections,
  span: Span,
  record: Placed,
) -> Bool {
  @offers(stream, corrections, record) and record.timing().span_with_slack().overlaps(span)
}

// `records` has each stored record that comes within half a sample of the span, or a better one.
pub spec fn Archive.is_searched(
  self,
  stream: Stream,
  corrections: Corrections,
  span: Span,
  flagged: [Span],
  records: [Placed],
) -> Bool {
  every placed: Placed {
    if @is_wanted(stream, corrections, span, placed) {
      any record in records { record.replaces(placed, span, flagged) }
    }
  }
}

// Finds the records that overlap the window once they're corrected, or come within half a sample of
// it. If more than about `max_records` start or end inside it, this returns a shorter span with the
// same start. `flagged` has all of the periods when the station's clock was wrong.
pub fn Archive.search(
  self,
  stream: Stream,
  corrections: Corrections,
  window: Span,
  flagged: [Span],
  max_records: Int,
) -> Found {
  claim result.span.start == window.start and result.span.end <= window.end
  claim @is_searched(stream, corrections, result.span, flagged, result.records)
  claim if @is_valid() {
    every record in result.records { @offers(stream, corrections, record) }
  }

  query = Query { stream, corrections, flagged, max_records }
  var copies = BestCopies {}, effort = Effort { room: 2 * max_records }, span = window

  // The lane that's furthest behind always goes next. So none is read far past where the page turns
  // out to end, only to be read again for the next page.
  var cursors = Heap.of(@cursors_near(stream, corrections, window), (a, b) => a.is_behind(b))
  while cursors.pop((a, b) => a.is_behind(b)) is some(cursor) {
    invariant span.start == window.start and span.end <= window.end
    invariant if @is_valid() { @offers_all(query, copies) }
    invariant every placed: Placed {
      if @is_wanted(stream, corrections, span, placed) {
        copies.accounts_for(placed, span, flagged)
          or any it in cursors.items() { it.awaits(placed) }
      }
    }

    others_from = cursors.peek()?.start else span.end
    (shorter, rest) = @walk(query, cursor, others_from, span, edit copies, edit effort)
    span = shorter
    if rest is some(next) { cursors.push(next, (a, b) => a.is_behind(b)) }
  }

  records = copies.best.values()
  Found { span: limit_starts(span, records, max_records), records, rows_read: effort.rows_read }
}

// What stays the same throughout a search.
data Query { stream: read Stream, corrections: read Corrections, flagged: [Span], max_records: Int }

// What a search has spent, in all of its lanes. `room` is how many copies there may be before
// they're thinned.
data Effort { room: Int, rows_read: Int = 0, passed_over: Int = 0 }

// Records that are corrected to one time from different stamps may have different flags.
type CopyKey = (Timing, Quality, Int)

fn Placed.copy_key(self) -> CopyKey { (@stored.header.timing, @stored.header.quality, @start) }

// Keeping only the best copy saves memory where a stuck clock has stamped days of records alike.
type BestCopies { best: Map<CopyKey, Placed> = Map() }
  claim every key, record in @best { key == record.copy_key() }

spec fn BestCopies.has(self, record: Placed) -> Bool {
  @best.get(record.copy_key()) is some(kept) and kept.stands_in_for(record)
}

// Whether the record is here, or one that replaces it, unless it's too far from the span to matter.
spec fn BestCopies.accounts_for(self, record: Placed, span: Span, flagged: [Span]) -> Bool {
  not record.timing().span_with_slack().overlaps(span)
    or any _, kept in @best { kept.replaces(record, span, flagged) }
}

fn BestCopies.add(edit self, record: Placed) {
  claim @has(record)
  claim every other: Placed {
    if (old self).has(other) { @has(other) }
  }

  claim every key, kept in @best { kept == record or (old @best).get(key) == kept }

  edit rival = @best.get_or_insert(record.copy_key(), record)
  if record.rank().is_above(rival.rank()) { rival = record }
}

spec fn Archive.has_walked(
  self,
  query: Query,
  cursor: Cursor,
  rest: Cursor?,
  span: Span,
  copies: BestCopies,
) -> Bool {
  every placed: Placed {
    if @offers(query.stream, query.corrections, placed) and cursor.awaits(placed) {
      copies.accounts_for(placed, span, query.flagged)
        or (rest is some(next) and next.awaits(placed))
    }
  }
}

spec fn Archive.offers_all(self, query: Query, copies: BestCopies) -> Bool {
  every _, record in copies.best { @offers(query.stream, query.corrections, record) }
}

// For each record that a page may hold, how many it may pass over because they aren't in their
// lane. Large payloads can end a page sooner, so this has to take less time than sending those.
const passes_per_record = 4

// About how many rows can be read in the time that it takes to find a lane's place again.
const min_lead = 16

// Gives a lane one turn, which ends once it's well ahead of `others_from`. Returns the start of the
// window that there's room for, and where the lane's next turn begins, if it needs one.
fn Archive.walk(
  self,
  query: Query,
  cursor: Cursor,
  others_from: Int,
  window: Span,
  edit copies: BestCopies,
  edit effort: Effort,
) -> (Span, Cursor?) {
  claim result.0.start == window.start and result.0.end <= window.end
  claim @has_walked(query, cursor, result.1, result.0, copies)
  claim every record: Placed {
    if (old copies).accounts_for(record, window, query.flagged) {
      copies.accounts_for(record, result.0, query.flagged)
    }
  }

  claim if @is_valid() and @offers_all(query, old copies) { @offers_all(query, copies) }

  Query { stream, corrections, flagged, max_records } = query
  lane = cursor.lane
  stamps = lane.stamps_near(window) else return (window, none)
  if stamps.end <= cursor.stamp { return (window, none) }
  rows = @headers.all()
    .under((stream.station, stream.channel, lane.class))
    .from(keys_at(stream, lane.class, cursor.stamp))

  prove every placed: Placed {
    if @is_wanted(stream, corrections, window, placed) and cursor.awaits(placed) {
      placed.timing().slack() <= lane.slack()
        and rows.rows_left().has(key_of(stream, placed.stored))
    }
  } by {
    prove placed.timing().slack() <= lane.slack()
    later_key_follows(stream, lane.class, cursor.stamp, key_of(stream, placed.stored))
  }

  var span = window, lead = 0
  var read_inside = cursor.read_inside, started_inside = cursor.started_inside
  for row in rows {
    invariant span.start == window.start and span.end <= window.end
    invariant every record: Placed {
      if (old copies).accounts_for(record, window, flagged) {
        copies.accounts_for(record, span, flagged)
      }
    }

    invariant if @is_valid() and @offers_all(query, old copies) { @offers_all(query, copies) }
    invariant every placed: Placed {
      if @is_wanted(stream, corrections, span, placed) and cursor.awaits(placed) {
        copies.accounts_for(placed, span, flagged)
          or _rest.rows_left().has(key_of(stream, placed.stored))
      }
    }

    effort.rows_read += 1
    key = row.key()
    (_, _, _, stamp, file, position) = key
    prove key.0 == stream.station and key.1 == stream.channel and key.2 == lane.class
    if stamp >= stamps.end { break }

    // A lead may double what the lane has read, so turns are few and at most half is read in vain.
    // The next turn reads all of this stamp's rows, even if this one has had some of them.
    start = lane.start_of(stamp)
    if lead >= min_lead + read_inside / 2 and stamp > cursor.stamp {
      return (span, Cursor { lane, stamp, start, read_inside, started_inside })
    }

    record = corrections.place(Record { file, position, header: row.value() })
    is_in_lane = record.start == start
    if span.start < start < span.end {
      read_inside += 1
      if start > others_from { lead += 1 }
      if is_in_lane { started_inside += 1 } else { effort.passed_over += 1 }

      // The next page looks back by the lane's class, so ending sooner than that would save
      // nothing.
      has_passed_enough =
        effort.passed_over >= passes_per_record * max_records and start - span.start > lane.class
      if started_inside >= max_records or has_passed_enough {
        span = Span { start: span.start, end: start }
      }
    }

    if start >= span.end + lane.slack() {
      prove @has_walked(query, cursor, none, span, copies)
      break
    }

    prove @headers.row(key) == record.stored.header
    prove if @is_valid() { @offers(stream, corrections, record) }
    prove every placed: Placed {
      if @offers(stream, corrections, placed)
          and lane.has(placed)
          and key_of(stream, placed.stored) == key {
        placed == record and is_in_lane
      }
    }

    if is_in_lane { span = copies.admit(record, span, query, edit effort.room) }
  }

  (span, none)
}

// Adds the record if it's near the window, and returns the start of the window that there's room
// for.
fn BestCopies.admit(edit self, record: Placed, window: Span, query: Query, edit room: Int) -> Span {
  claim result.start == window.start and result.end <= window.end
  claim every key, kept in @best { kept == record or (old @best).get(key) == kept }
  claim @accounts_for(record, result, query.flagged)
  claim every other: Placed {
    if (old self).accounts_for(other, window, query.flagged) {
      @accounts_for(other, result, query.flagged)
    }
  }

  if record.timing().span_with_slack().overlaps(window) { @add(record) }

  // A better copy replaces whatever the one that it pushed out did.
  prove every earlier: Placed {
    if (old self).accounts_for(earlier, window, query.flagged) {
      @accounts_for(earlier, window, query.flagged)
    }
  }

  prove @accounts_for(record, window, query.flagged)
  if @best.size <= room { return window }

  // Thinning may free nothing, so it waits until there are twice as many.
  span = @thin(window, query.flagged, query.max_records)
  room = 2 * max(query.max_records, @best.size)
  span
}

fn keys_at(stream: Stream, class: Int, start: Int) -> store.Prefix<RecordKey> {
  (stream.station, stream.channel, class, start)
}

// A walk from `start` reaches the keys that start then or later. The prover sees that by way of a
// whole key.
proof fn later_key_follows(stream: Stream, class: Int, start: Int, key: RecordKey) {
  require key.0 == stream.station and key.1 == stream.channel and key.2 == class
  require Int.min_value() <= start <= key.3

  claim not keys_at(stream, class, start).follows(key)

  at_start: RecordKey = (key.0, key.1, key.2, start, key.4, key.5)
  prove keys_at(stream, class, start).covers(at_start)
  prove not keys_at(stream, class, start).follows(at_start)
  prove start == key.3 or not keys_at(stream, class, start).covers(key)
}
