// Chooses which records serve a window.
import ./archive { Record }
import ./jitter { Contender, Stretch }
import ./ranks { Standing }
import ./spans { Span }
import ./timeline { Candidate, Segment }

// When the station's clock was wrong, and whether the researcher wants those records anyway.
pub data ClockPolicy { periods: List<Span>, include_flagged: Bool }

// A record has one time stamp, so a flag on any part of it casts doubt on all of it.
pub fn ClockPolicy.is_flagged(self, record: Record) -> Bool {
  span = record.span()
  @periods.any(period => period.overlaps(span))
}

fn ClockPolicy.standing_of(self, record: Record) -> Standing {
  claim result.rank == record.rank() and result.is_withheld != may_serve(self, record)

  Standing { rank: record.rank(), is_withheld: not @include_flagged and @is_flagged(record) }
}

pub data Selection {
  records: List<Record>,
  segments: List<Segment>,  // These name a record by its position in `records`.
  extent: Span,             // The window, and the whole of each record that covers some of it.
}

pub spec fn may_serve(policy: ClockPolicy, record: Record) -> Bool {
  policy.include_flagged or every period in policy.periods {
    period.end <= record.span().start or record.span().end <= period.start
  }
}

// A segment's record may be served and lasts through it, and a gap has the right reason.
pub spec fn is_justified(segment: Segment, records: [Record], policy: ClockPolicy) -> Bool {
  match segment.cover {
    :record(chosen) => chosen < records.size
      and may_serve(policy, records[chosen])
      and records[chosen].span().start <= segment.span.start
      and segment.span.end < records[chosen].span().end + records[chosen].header.timing.slack()
    :gap(:no_data) => every record in records { not record.span().overlaps(segment.span) }
    :gap(:clock_fault) => every at in segment.span.start..segment.span.end {
      any record in records {
        record.header.timing.span_with_slack().has(at) and not may_serve(policy, record)
      }
    }
  }
}

// No record that may be served is passed over for a gap, or for a worse source.
pub spec fn is_best(segment: Segment, records: [Record], policy: ClockPolicy) -> Bool {
  every record in records {
    if record.span().overlaps(segment.span) and may_serve(policy, record) {
      segment.cover is :record(chosen)
        and chosen < records.size
        and records[chosen].header.quality.grade >= record.header.quality.grade
    }
  }
}

pub fn select(window: Span, take records: List<Record>, policy: ClockPolicy) -> Selection {
  claim result.records == old records
  claim timeline.reach(result.segments, window.start, window.end)
  claim every segment in result.segments { is_justified(segment, result.records, policy) }
  claim every segment in result.segments { is_best(segment, result.records, policy) }

  (candidates, extent) = candidates_of(window, records, policy)
  segments = timeline.divide(window, candidates)
  prove every segment in segments {
    is_justified(segment, records, policy) and is_best(segment, records, policy)
  } by {
    holds_of_records(segment, candidates, records, policy)
  }

  Selection { records, segments, extent }
}

// Returns the records' bids in order of time, and the selection's extent.
fn candidates_of(window: Span, records: [Record], policy: ClockPolicy) -> (List<Candidate>, Span) {
  claim timeline.in_order(result.0) and stand_for(result.0, records, policy)

  contenders = records.map(record => {
    Contender { timing: record.header.timing, standing: policy.standing_of(record) }
  })

  stretches = jitter.stretches(contenders)
  (stretches.map(it => candidate_of(it, contenders)), extent_of(window, stretches, records))
}

fn candidate_of(stretch: Stretch, contenders: [Contender]) -> Candidate {
  standing = contenders[stretch.record].standing
  bid = match stretch.next {
    some(next) => standing.bid_for_hole(contenders[next].standing)
    none => standing.bid()
  }

  Candidate { record: stretch.record, span: stretch.span, bid }
}

// The record after a hole counts too, since its flag may be why the hole is withheld.
fn extent_of(window: Span, stretches: [Stretch], records: [Record]) -> Span {
  var extent = window
  for Stretch { span, record, next } in stretches {
    if not span.overlaps(window) { continue }
    reach = if next is some(after) {
      records[record].span().hull(records[after].span())
    } else {
      span
    }

    extent = extent.hull(reach)
  }

  extent
}

spec fn stand_for(candidates: [Candidate], records: [Record], policy: ClockPolicy) -> Bool {
  (every candidate in candidates { is_bid_of(candidate, records, policy) })
    and every record in records { has_own_bid(candidates, record, policy) }
}

spec fn is_bid_of(candidate: Candidate, records: [Record], policy: ClockPolicy) -> Bool {
  record = records.get(candidate.record) else return false
  record.span().start <= candidate.span.start
    and candidate.span.end < record.span().end + record.header.timing.slack()
    and candidate.bid.bidder == policy.standing_of(record)
    and not candidate.bid.strength.is_above(candidate.bid.bidder)
    and any weaker in records {
      candidate.bid.strength == policy.standing_of(weaker)
        and weaker.header.timing.span_with_slack().start <= candidate.span.start
        and candidate.span.end <= weaker.header.timing.span_with_slack().end
    }
}

spec fn has_own_bid(candidates: [Candidate], record: Record, policy: ClockPolicy) -> Bool {
  any candidate in candidates {
    candidate.span == record.span() and candidate.bid == policy.standing_of(record).bid()
  }
}

// Carries what `divide` says of each moment's candidates over to whole segments and their records.
proof fn holds_of_records(
  segment: Segment,
  candidates: [Candidate],
  records: [Record],
  policy: ClockPolicy,
) {
  require stand_for(candidates, records, policy)
  require every at in segment.span.start..segment.span.end {
    timeline.is_right_at(candidates, segment.cover, at)
  }

  claim is_justified(segment, records, policy) and is_best(segment, records, policy)

  prove every record in records {
    moment = max(record.span().start, segment.span.start)
    if record.span().overlaps(segment.span) {
      record.span().has(moment) and timeline.is_right_at(candidates, segment.cover, moment)
    }
  }

  prove timeline.is_right_at(candidates, segment.cover, segment.span.start)
  prove timeline.is_right_at(candidates, segment.cover, segment.span.end - 1)
}
