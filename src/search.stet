// Finds the stored records that can affect a window.
part of archive

// `records` has all that can affect `span`, in no particular order, and may have later ones too.
// `rows_read` is what finding them cost, which tests hold to a budget.
pub data Found { span: Span, records: List<Placed>, rows_read: Int }

// Of the records that have the same stamp, times and quality, only the best can ever be served.
pub spec fn Placed.stands_in_for(self, other: Placed) -> Bool {
  @timing() == other.timing()
    and @stamp() == other.stamp()
    and @stored.header.quality == other.stored.header.quality
    and not other.rank().is_above(@rank())
}

spec fn Placed.replaces(self, other: Placed, span: Span, flagged: [Span]) -> Bool {
  @stands_in_for(other)
    or (@outranks_through(other, span) and @is_touched_by(flagged) == other.is_touched_by(flagged))
}

// The record is stored, and is where the corrections put it.
pub spec fn Archive.offers(self, stream: Stream, corrections: Corrections, record: Placed) -> Bool {
  @holds(stream, record.stored) and corrections.explain(record)
}

spec fn Archive.is_wanted(
  self,
  stream: Stream,
  corrections: Corrections,
  span: Span,
  record: Placed,
) -> Bool {
  @offers(stream, corrections, record) and record.timing().span_with_slack().overlaps(span)
}

// `records` has each stored record that comes within half a sample of the span, or a better one.
pub spec fn Archive.is_searched(
  self,
  stream: Stream,
  corrections: Corrections,
  span: Span,
  flagged: [Span],
  records: [Placed],
) -> Bool {
  every placed: Placed {
    if @is_wanted(stream, corrections, span, placed) {
      any record in records { record.replaces(placed, span, flagged) }
    }
  }
}

// Finds the records that overlap the window once they're corrected, or come within half a sample of
// it. Returns a shorter span with the same start if page_ends.stet says that the page has to end.
// `flagged` has all of the periods when the station's clock was wrong.
pub fn Archive.search(
  self,
  stream: Stream,
  corrections: Corrections,
  window: Span,
  flagged: [Span],
  max_records: Int,
) -> Found {
  claim result.span.start == window.start and result.span.end <= window.end
  claim @is_searched(stream, corrections, result.span, flagged, result.records)
  claim if @is_valid() {
    every record in result.records { @offers(stream, corrections, record) }
  }

  query = Query { stream, corrections, flagged }
  var page = DraftPage(window, max_records), copies = BestCopies { room: 2 * max_records }
  var rows_read = 0

  // The lane that's furthest behind always goes next. So none is read far past where the page turns
  // out to end, only to be read again for the next page.
  var cursors = Heap.of(@cursors_near(stream, corrections, window), (a, b) => a.is_behind(b))
  while cursors.pop((a, b) => a.is_behind(b)) is some(cursor) {
    invariant is_start_of(page.span, window)
    invariant if @is_valid() { @offers_all(query, copies) }
    invariant every placed: Placed {
      if @is_wanted(stream, corrections, page.span, placed) {
        copies.accounts_for(placed, page.span, flagged)
          or any it in cursors.items() { it.awaits(placed) }
      }
    }

    others_from = cursors.peek()?.start else page.span.end
    rest = @walk(query, cursor, others_from, edit page, edit copies, edit rows_read)
    if rest is some(next) { cursors.push(next, (a, b) => a.is_behind(b)) }
  }

  records = copies.best.values()
  page.limit_starts(records)
  Found { span: page.span, records, rows_read }
}

// What stays the same throughout a search.
data Query { stream: read Stream, corrections: read Corrections, flagged: [Span] }

// Records that are corrected to one time from different stamps may have different flags.
type CopyKey = (Timing, Quality, Int)

fn Placed.copy_key(self) -> CopyKey { (@stored.header.timing, @stored.header.quality, @start) }

// Keeping only the best copy saves memory where a stuck clock has stamped days of records alike.
// `room` is how many there may be before they're thinned.
type BestCopies { best: Map<CopyKey, Placed> = Map(), room: Int }
  claim every key, record in @best { key == record.copy_key() }

spec fn BestCopies.has(self, record: Placed) -> Bool {
  @best.get(record.copy_key()) is some(kept) and kept.stands_in_for(record)
}

// Whether the record is here, or one that replaces it, unless it's too far from the span to matter.
spec fn BestCopies.accounts_for(self, record: Placed, span: Span, flagged: [Span]) -> Bool {
  not record.timing().span_with_slack().overlaps(span)
    or any _, kept in @best { kept.replaces(record, span, flagged) }
}

fn BestCopies.add(edit self, record: Placed) {
  claim @has(record)
  claim every other: Placed {
    if (old self).has(other) { @has(other) }
  }

  claim every key, kept in @best { kept == record or (old @best).get(key) == kept }

  edit rival = @best.get_or_insert(record.copy_key(), record)
  if record.rank().is_above(rival.rank()) { rival = record }
}

spec fn Archive.has_walked(
  self,
  query: Query,
  cursor: Cursor,
  rest: Cursor?,
  span: Span,
  copies: BestCopies,
) -> Bool {
  every placed: Placed {
    if @offers(query.stream, query.corrections, placed) and cursor.awaits(placed) {
      copies.accounts_for(placed, span, query.flagged)
        or (rest is some(next) and next.awaits(placed))
    }
  }
}

spec fn Archive.offers_all(self, query: Query, copies: BestCopies) -> Bool {
  every _, record in copies.best { @offers(query.stream, query.corrections, record) }
}

// About how many rows can be read in the time that it takes to find a lane's place again.
const min_lead = 16

// Gives a lane one turn, which ends once it's well ahead of `others_from`. Returns where its next
// turn begins, if it needs one.
fn Archive.walk(
  self,
  query: Query,
  cursor: Cursor,
  others_from: Int,
  edit page: DraftPage,
  edit copies: BestCopies,
  edit rows_read: Int,
) -> Cursor? {
  claim is_start_of(page.span, old page.span)
  claim @has_walked(query, cursor, result, page.span, copies)
  claim every record: Placed {
    if (old copies).accounts_for(record, old page.span, query.flagged) {
      copies.accounts_for(record, page.span, query.flagged)
    }
  }

  claim if @is_valid() and @offers_all(query, old copies) { @offers_all(query, copies) }

  Query { stream, corrections, flagged } = query
  (lane, window) = (cursor.lane, page.span)
  stamps = lane.stamps_near(window) else return none
  if stamps.end <= cursor.stamp { return none }
  rows = @headers.all()
    .under((stream.station, stream.channel, lane.class))
    .from(keys_at(stream, lane.class, cursor.stamp))

  prove every placed: Placed {
    if @is_wanted(stream, corrections, window, placed) and cursor.awaits(placed) {
      placed.timing().slack() <= lane.slack()
        and rows.rows_left().has(key_of(stream, placed.stored))
    }
  } by {
    prove placed.timing().slack() <= lane.slack()
    later_key_follows(stream, lane.class, cursor.stamp, key_of(stream, placed.stored))
  }

  var lead = 0, read_inside = cursor.read_inside, share = cursor.share
  for row in rows {
    invariant is_start_of(page.span, window)
    invariant every record: Placed {
      if (old copies).accounts_for(record, window, flagged) {
        copies.accounts_for(record, page.span, flagged)
      }
    }

    invariant if @is_valid() and @offers_all(query, old copies) { @offers_all(query, copies) }
    invariant every placed: Placed {
      if @is_wanted(stream, corrections, page.span, placed) and cursor.awaits(placed) {
        copies.accounts_for(placed, page.span, flagged)
          or _rest.rows_left().has(key_of(stream, placed.stored))
      }
    }

    rows_read += 1
    key = row.key()
    (_, _, _, stamp, file, position) = key
    prove key.0 == stream.station and key.1 == stream.channel and key.2 == lane.class
    if stamp >= stamps.end { break }

    // A lead may double what the lane has read, so turns are few and at most half is read in vain.
    // The next turn reads all of this stamp's rows, even if this one has had some of them.
    start = lane.start_of(stamp)
    if lead >= min_lead + read_inside / 2 and stamp > cursor.stamp {
      return Cursor { lane, stamp, start, read_inside, share }
    }

    record = corrections.place(Record { file, position, header: row.value() })
    is_in_lane = record.start == start
    if page.has_inside(start) {
      read_inside += 1
      if start > others_from { lead += 1 }
    }

    page.count_row(edit share, lane.class, start, is_in_lane)
    if start >= page.span.end + lane.slack() {
      prove @has_walked(query, cursor, none, page.span, copies)
      break
    }

    prove @headers.row(key) == record.stored.header
    prove if @is_valid() { @offers(stream, corrections, record) }
    prove every placed: Placed {
      if @offers(stream, corrections, placed)
          and lane.has(placed)
          and key_of(stream, placed.stored) == key {
        placed == record and is_in_lane
      }
    }

    if is_in_lane { copies.admit(record, edit page, flagged) }
  }

  none
}

// Adds the record if it's near the page, and thins the copies if there's then no room for them.
fn BestCopies.admit(edit self, record: Placed, edit page: DraftPage, flagged: [Span]) {
  claim is_start_of(page.span, old page.span)
  claim every key, kept in @best { kept == record or (old @best).get(key) == kept }
  claim @accounts_for(record, page.span, flagged)
  claim every other: Placed {
    if (old self).accounts_for(other, old page.span, flagged) {
      @accounts_for(other, page.span, flagged)
    }
  }

  if record.timing().span_with_slack().overlaps(page.span) { @add(record) }

  // A better copy replaces whatever the one that it pushed out did.
  prove every earlier: Placed {
    if (old self).accounts_for(earlier, page.span, flagged) {
      @accounts_for(earlier, page.span, flagged)
    }
  }

  prove @accounts_for(record, page.span, flagged)
  if @best.size > @room { @thin(edit page, flagged) }
}

fn keys_at(stream: Stream, class: Int, start: Int) -> store.Prefix<RecordKey> {
  (stream.station, stream.channel, class, start)
}

// A walk from `start` reaches the keys that start then or later. The prover sees that by way of a
// whole key.
proof fn later_key_follows(stream: Stream, class: Int, start: Int, key: RecordKey) {
  require key.0 == stream.station and key.1 == stream.channel and key.2 == class
  require Int.min_value() <= start <= key.3

  claim not keys_at(stream, class, start).follows(key)

  at_start: RecordKey = (key.0, key.1, key.2, start, key.4, key.5)
  prove keys_at(stream, class, start).covers(at_start)
  prove not keys_at(stream, class, start).follows(at_start)
  prove start == key.3 or not keys_at(stream, class, start).covers(key)
}
