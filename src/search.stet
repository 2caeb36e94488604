// Finds the stored records that can affect a window.
part of archive

// `records` has all that can affect `span`, in no particular order, and may have later ones too.
// `rows_read` is what finding them cost, which tests hold to a budget.
pub data Found { span: Span, records: List<Placed>, rows_read: Int }

// Of the records that have the same stamp, times and quality, only the best can ever be served.
pub spec fn Placed.stands_in_for(self, other: Placed) -> Bool {
  @timing() == other.timing()
    and @stamp() == other.stamp()
    and @stored.header.quality == other.stored.header.quality
    and not other.rank().is_above(@rank())
}

spec fn Placed.replaces(self, other: Placed, span: Span, flagged: [Span]) -> Bool {
  @stands_in_for(other)
    or (@outranks_through(other, span) and @is_touched_by(flagged) == other.is_touched_by(flagged))
}

// The record is stored, and is where the corrections put it.
pub spec fn Archive.offers(self, stream: Stream, corrections: Corrections, record: Placed) -> Bool {
  @holds(stream, record.stored) and corrections.explain(record)
}

spec fn Archive.is_wanted(
  self,
  stream: Stream,
  corrections: Corrections,
  span: Span,
  record: Placed,
) -> Bool {
  @offers(stream, corrections, record) and record.timing().span_with_slack().overlaps(span)
}

// `records` has each stored record that comes within half a sample of the span, or a better one.
pub spec fn Archive.is_searched(
  self,
  stream: Stream,
  corrections: Corrections,
  span: Span,
  flagged: [Span],
  records: [Placed],
) -> Bool {
  every placed: Placed {
    if @is_wanted(stream, corrections, span, placed) {
      any record in records { record.replaces(placed, span, flagged) }
    }
  }
}

// Finds the records that overlap the window once they're corrected, or come within half a sample of
// it. Returns a shorter span with the same start if page_ends.stet says that the page has to end.
// `flagged` has all of the periods when the station's clock was wrong.
pub fn Archive.search(
  self,
  stream: Stream,
  corrections: Corrections,
  window: Span,
  flagged: [Span],
  max_records: Int,
) -> Found {
  claim result.span.start == window.start and result.span.end <= window.end
  claim @is_searched(stream, corrections, result.span, flagged, result.records)
  claim if @is_valid() {
    every record in result.records { @offers(stream, corrections, record) }
  }

  query = Query { stream, corrections, flagged }
  var page = DraftPage(window, max_records), copies = BestCopies { room: 2 * max_records }
  var rows_read = 0

  var cursors = Heap.of(@cursors_near(stream, corrections, window), (a, b) => a.is_behind(b))
  while cursors.pop((a, b) => a.is_behind(b)) is some(cursor) {
    invariant is_start_of(page.span, window)
    invariant if @is_valid() { @offers_all(query, copies) }
    invariant every placed: Placed {
      if @is_wanted(stream, corrections, page.span, placed) {
        copies.accounts_for(placed, page.span, flagged)
          or any it in cursors.items() { it.awaits(placed) }
      }
    }

    var turn = cursor.begin_turn(others_from: cursors.peek()?.start else page.span.end)
    rest = @walk(query, edit turn, edit page, edit copies)
    if rest is some(next) { cursors.push(next, (a, b) => a.is_behind(b)) }
    rows_read += turn.rows_read
  }

  records = copies.best.values()
  page.limit_starts(records)
  Found { span: page.span, records, rows_read }
}

// What stays the same throughout a search.
data Query { stream: read Stream, corrections: read Corrections, flagged: [Span] }

spec fn Archive.has_walked(
  self,
  query: Query,
  cursor: Cursor,
  rest: Cursor?,
  span: Span,
  copies: BestCopies,
) -> Bool {
  every placed: Placed {
    if @offers(query.stream, query.corrections, placed) and cursor.awaits(placed) {
      copies.accounts_for(placed, span, query.flagged)
        or (rest is some(next) and next.awaits(placed))
    }
  }
}

spec fn Archive.offers_all(self, query: Query, copies: BestCopies) -> Bool {
  every _, record in copies.best { @offers(query.stream, query.corrections, record) }
}

// Reads a lane's rows for one turn. Returns where its next turn begins, if it needs one.
fn Archive.walk(
  self,
  query: Query,
  edit turn: Turn,
  edit page: DraftPage,
  edit copies: BestCopies,
) -> Cursor? {
  claim is_start_of(page.span, old page.span)
  claim @has_walked(query, old turn.from, result, page.span, copies)
  claim copies.still_accounts_for(old copies, old page.span, page.span, query.flagged)
  claim if @is_valid() and @offers_all(query, old copies) { @offers_all(query, copies) }

  Query { stream, corrections, flagged } = query
  (cursor, lane) = (turn.from, turn.from.lane)
  stamps = lane.stamps_near(page.span) else return none
  if stamps.end <= cursor.stamp { return none }

  for row in @rows_from(stream, lane.class, cursor.stamp) {
    invariant is_start_of(page.span, old page.span)
    invariant copies.still_accounts_for(old copies, old page.span, page.span, flagged)
    invariant if @is_valid() and @offers_all(query, old copies) { @offers_all(query, copies) }
    invariant @is_left_to_read(query, cursor, _rest, page.span, copies)

    turn.rows_read += 1
    key = row.key()
    (_, _, _, stamp, file, position) = key
    prove key.0 == stream.station and key.1 == stream.channel and key.2 == lane.class
    if stamp >= stamps.end { break }
    if turn.is_over_at(stamp) { return lane.cursor_at(stamp, turn.tally) }

    record = corrections.place(Record { file, position, header: row.value() })
    start = lane.start_of(stamp)
    is_in_lane = record.start == start
    turn.count_row(start, is_in_lane, edit page)
    if start >= page.span.end + lane.slack() {
      prove @has_walked(query, cursor, none, page.span, copies)
      break
    }

    proof row_is_its_record(self, query, key, record)
    if is_in_lane { copies.admit(record, edit page, flagged) }
  }

  none
}

type HeaderRows = store.Iter<RecordKey, Header, store.OnDisk>

// The headers of one length class, in order of their stamps, from `stamp` on. It's inline so that a
// caller's proof knows that order.
inline fn Archive.rows_from(self, stream: Stream, class: Int, stamp: Int) -> HeaderRows {
  claim every key: RecordKey {
    if @is_key_from(stream, class, stamp, key) { result.rows_left().has(key) }
  } by {
    later_key_follows(stream, class, stamp, key)
  }

  @headers.all().under((stream.station, stream.channel, class)).from(keys_at(stream, class, stamp))
}

fn keys_at(stream: Stream, class: Int, start: Int) -> store.Prefix<RecordKey> {
  (stream.station, stream.channel, class, start)
}
