// Holds the records that a search finds, and thins out those that a bad clock has piled up, so that
// a page of them fits in memory.
part of archive

// Records that are corrected to one time from different stamps may have different flags.
type CopyKey = (Timing, Quality, Int)

fn Placed.copy_key(self) -> CopyKey { (@stored.header.timing, @stored.header.quality, @start) }

// Keeping only the best copy saves memory where a stuck clock has stamped days of records alike.
// `room` is how many there may be before they're thinned.
type BestCopies { best: Map<CopyKey, Placed> = Map(), room: Int }
  claim every key, record in @best { key == record.copy_key() }

spec fn BestCopies.has(self, record: Placed) -> Bool {
  @best.get(record.copy_key()) is some(kept) and kept.stands_in_for(record)
}

// Whether the record is here, or one that replaces it, unless it's too far from the span to matter.
spec fn BestCopies.accounts_for(self, record: Placed, span: Span, flagged: [Span]) -> Bool {
  not record.timing().span_with_slack().overlaps(span)
    or any _, kept in @best { kept.replaces(record, span, flagged) }
}

// It accounts, in `span`, for each record that `before` did in `window`.
spec fn BestCopies.still_accounts_for(
  self,
  before: BestCopies,
  window: Span,
  span: Span,
  flagged: [Span],
) -> Bool {
  every record: Placed {
    if before.accounts_for(record, window, flagged) { @accounts_for(record, span, flagged) }
  }
}

fn BestCopies.add(edit self, record: Placed) {
  claim @has(record)
  claim every other: Placed {
    if (old self).has(other) { @has(other) }
  }

  claim every key, kept in @best { kept == record or (old @best).get(key) == kept }

  edit rival = @best.get_or_insert(record.copy_key(), record)
  if record.rank().is_above(rival.rank()) { rival = record }
}

// Adds the record if it's near the page, and thins the copies if there's then no room for them.
fn BestCopies.admit(edit self, record: Placed, edit page: DraftPage, flagged: [Span]) {
  claim is_start_of(page.span, old page.span)
  claim every key, kept in @best { kept == record or (old @best).get(key) == kept }
  claim @accounts_for(record, page.span, flagged)
  claim @still_accounts_for(old self, old page.span, page.span, flagged)

  if record.timing().span_with_slack().overlaps(page.span) { @add(record) }

  // A better copy replaces whatever the one that it pushed out did.
  prove @still_accounts_for(old self, page.span, page.span, flagged)
  prove @accounts_for(record, page.span, flagged)
  if @best.size > @room { @thin(edit page, flagged) }
}

// Whether it covers the whole span, and starts so early that no jitter before it reaches that far.
fn Placed.lasts_through(self, span: Span) -> Bool {
  @span().start + @timing().slack() <= span.start and span.end <= @span().end
}

// Of the records that last through a span, only the best can be served there, or else the best
// that has no flag. The caller compares their flags.
pub spec fn Placed.outranks_through(self, other: Placed, span: Span) -> Bool {
  @lasts_through(span) and other.lasts_through(span) and not other.rank().is_above(@rank())
}

// Cuts the page short if the crowd calls for that, and drops the records that make no difference to
// what's left.
fn BestCopies.thin(edit self, edit page: DraftPage, flagged: [Span]) {
  claim is_start_of(page.span, old page.span)
  claim every key, kept in @best { (old @best).get(key) == kept }
  claim @still_accounts_for(old self, old page.span, page.span, flagged)

  records = @best.values()
  page.limit_ends(records)
  page.limit_starts(records)

  span = page.span
  lasting = records.filter(it => it.lasts_through(span))
  (needed, witnesses) = (leaders(lasting, flagged), flag_witnesses(lasting))
  @best.retain((_, record) => {
    if record.lasts_through(span) { return needed.has(record) or witnesses.has(record) }
    record.timing().span_with_slack().overlaps(span)
  })

  // A record that lasts through the span is replaced by a leader, and those are all still here.
  prove every _, dropped in old @best { @accounts_for(dropped, span, flagged) } by {
    if dropped.lasts_through(span) {
      leader = needed.first_where(
        it => it.is_touched_by(flagged) == dropped.is_touched_by(flagged)
          and not dropped.rank().is_above(it.rank())
      ) else never
      prove leader.lasts_through(span) and records.has(leader)
      prove any key, kept in old @best { kept == leader and key == leader.copy_key() }
      prove (old @best).get(leader.copy_key()) == leader and needed.has(leader)
      prove @best.get(leader.copy_key()) == leader
      prove leader.replaces(dropped, span, flagged)
    }
  }

  // Thinning may free nothing, so it waits until there are twice as many.
  @room = 2 * max(page.max_records, @best.size)
}

// The best record with a flag and the best without. The first to start and the last to end stay
// too, since they decide which flags a page lists.
fn leaders(records: [Placed], flagged: [Span]) -> List<Placed> {
  claim every leader in result { records.has(leader) }
  claim every record in records {
    any leader in result {
      leader.is_touched_by(flagged) == record.is_touched_by(flagged)
        and not record.rank().is_above(leader.rank())
    }
  }

  var best = Map<Bool, Placed>()
  for done, record in records {
    invariant every is_flagged, leader in best {
      records.has(leader) and leader.is_touched_by(flagged) == is_flagged
    }

    invariant every i in 0..done {
      best.get(records[i].is_touched_by(flagged)) is some(leader)
        and not records[i].rank().is_above(leader.rank())
    }

    edit rival = best.get_or_insert(record.is_touched_by(flagged), record)
    if record.rank().is_above(rival.rank()) { rival = record }
  }

  var found = best.values()
  if records.min_by(it => it.span().start) is some(first) { found.push(first) }
  if records.max_by(it => it.span().end) is some(last) { found.push(last) }
  found
}

// Records that have moved may be stamped far apart, so the first and the last aren't enough to
// decide which flags a page lists. This gives the fewest that are stamped over all of the same
// time.
fn flag_witnesses(records: [Placed]) -> Set<Placed> {
  if not records.any(it => it.has_moved()) { return Set() }

  var kept = List<Placed>()
  for record in records.sorted_by(it => (it.stamp(), -it.stored.span().end)) {
    span = record.stored.span()
    if kept.last() is some(last) and span.end <= last.stored.span().end { continue }

    // The last one adds nothing if its two neighbors meet.
    if kept.get(kept.size - 2) is some(earlier) and span.start <= earlier.stored.span().end {
      kept.pop()
    }

    kept.push(record)
  }

  Set.of(kept)
}
