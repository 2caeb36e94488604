// Shows that a walk along a lane misses none of its records, and makes none up.
part of archive

// Each record that the cursor awaited is accounted for, or is in one of the rows that are left.
spec fn Archive.is_left_to_read(
  self,
  query: Query,
  cursor: Cursor,
  rows: HeaderRows,
  span: Span,
  copies: BestCopies,
) -> Bool {
  every placed: Placed {
    if @is_wanted(query.stream, query.corrections, span, placed) and cursor.awaits(placed) {
      copies.accounts_for(placed, span, query.flagged)
        or rows.rows_left().has(key_of(query.stream, placed.stored))
    }
  }
}

// The record that's made from a row is stored, and no other has that key.
proof fn row_is_its_record(archive: Archive, query: Query, key: RecordKey, record: Placed) {
  require key.0 == query.stream.station and key.1 == query.stream.channel
  require key.4 == record.stored.file and key.5 == record.stored.position
  require archive.headers.row(key) == record.stored.header and query.corrections.explain(record)

  claim if archive.is_valid() { archive.offers(query.stream, query.corrections, record) }
  claim every placed: Placed {
    if archive.holds(query.stream, placed.stored) and key_of(query.stream, placed.stored) == key {
      placed.stored == record.stored and placed.stamp() == key.3
    }
  }
}

// A walk from `start` reaches the keys that start then or later. The prover sees that by way of a
// whole key.
proof fn later_key_follows(stream: Stream, class: Int, start: Int, key: RecordKey) {
  require key.0 == stream.station and key.1 == stream.channel and key.2 == class
  require Int.min_value() <= start <= key.3

  claim not keys_at(stream, class, start).follows(key)

  at_start: RecordKey = (key.0, key.1, key.2, start, key.4, key.5)
  prove keys_at(stream, class, start).covers(at_start)
  prove not keys_at(stream, class, start).follows(at_start)
  prove start == key.3 or not keys_at(stream, class, start).covers(key)
}
