// Chooses which records serve a window.
import ./archive { Record }
import ./runs { Starts }
import ./spans { Span }
import ./timeline { Candidate, Segment }

// When the station's clock was wrong, and whether the researcher wants those records anyway.
pub data ClockPolicy { periods: List<Span>, include_flagged: Bool }

// A record has one time stamp, so a flag on any part of it casts doubt on all of it.
pub fn ClockPolicy.is_flagged(self, record: Record) -> Bool {
  span = record.span()
  @periods.any(period => period.overlaps(span))
}

pub data Selection {
  records: List<Record>,
  segments: List<Segment>,  // These name a record by its position in `records`.
  extent: Span,             // The window, and the whole of each record that covers some of it.
}

pub spec fn may_serve(policy: ClockPolicy, record: Record) -> Bool {
  policy.include_flagged or every period in policy.periods {
    period.end <= record.span().start or record.span().end <= period.start
  }
}

// A segment's record may be served and lasts through it, and a gap has the right reason.
pub spec fn is_justified(segment: Segment, records: [Record], policy: ClockPolicy) -> Bool {
  match segment.cover {
    :record(chosen) => chosen < records.size
      and may_serve(policy, records[chosen])
      and records[chosen].span().start <= segment.span.start
      and segment.span.end < records[chosen].span().end + records[chosen].header.timing.slack()
    :gap(:no_data) => every record in records { not record.span().overlaps(segment.span) }
    :gap(:clock_fault) => every at in segment.span.start..segment.span.end {
      any record in records {
        record.header.timing.span_with_slack().has(at) and not may_serve(policy, record)
      }
    }
  }
}

// No record that may be served is passed over for a gap, or for a worse source.
pub spec fn is_best(segment: Segment, records: [Record], policy: ClockPolicy) -> Bool {
  every record in records {
    if record.span().overlaps(segment.span) and may_serve(policy, record) {
      segment.cover is :record(chosen)
        and chosen < records.size
        and records[chosen].header.quality.grade >= record.header.quality.grade
    }
  }
}

pub fn select(window: Span, take records: List<Record>, policy: ClockPolicy) -> Selection {
  claim is_permutation(result.records, old records)
  claim timeline.reach(result.segments, window.start, window.end)
  claim every segment in result.segments { is_justified(segment, result.records, policy) }
  claim every segment in result.segments { is_best(segment, result.records, policy) }

  records.sort_by_int(record => record.header.timing.start)
  starts = Starts(records.map(record => record.header))
  candidates = records.map(record => candidate_of(record, starts, policy))

  var extent = window
  for candidate in candidates {
    if candidate.span.overlaps(window) { extent = extent.hull(candidate.span) }
  }

  segments = timeline.divide(window, candidates)
  prove every segment in segments {
    is_justified(segment, records, policy) and is_best(segment, records, policy)
  } by {
    holds_of_records(segment, candidates, records, policy)
  }

  Selection { records, segments, extent }
}

fn candidate_of(record: Record, starts: Starts, policy: ClockPolicy) -> Candidate {
  claim stands_for(result, record, policy)

  Candidate {
    span: starts.covered_by(record.header),
    rank: record.rank(),
    is_withheld: not policy.include_flagged and policy.is_flagged(record),
  }
}

spec fn stands_for(candidate: Candidate, record: Record, policy: ClockPolicy) -> Bool {
  candidate.span.start == record.span().start
    and 0 <= candidate.span.end - record.span().end < record.header.timing.slack()
    and candidate.rank.quality == record.header.quality
    and candidate.is_withheld != may_serve(policy, record)
}

// Carries what `divide` says of each moment's candidates over to whole segments and their records.
proof fn holds_of_records(
  segment: Segment,
  candidates: [Candidate],
  records: [Record],
  policy: ClockPolicy,
) {
  require candidates.size == records.size
  require every i in 0..records.size { stands_for(candidates[i], records[i], policy) }
  require every at in segment.span.start..segment.span.end {
    timeline.is_right_at(candidates, segment.cover, at)
  }

  claim is_justified(segment, records, policy) and is_best(segment, records, policy)

  prove every i in 0..records.size {
    moment = max(candidates[i].span.start, segment.span.start)
    if records[i].span().overlaps(segment.span) {
      candidates[i].span.has(moment) and timeline.is_right_at(candidates, segment.cover, moment)
    }
  }
}
