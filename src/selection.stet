// Chooses which records serve a window.
import ./archive { Record }
import ./runs { Starts }
import ./spans { Span }
import ./timeline { Candidate, Segment }

// When the station's clock was wrong, and whether the researcher wants those records anyway.
pub data ClockPolicy { periods: List<Span>, include_flagged: Bool }

// A record has one time stamp, so a flag on any part of it casts doubt on all of it.
pub fn ClockPolicy.is_flagged(self, record: Record) -> Bool {
  span = record.span()
  @periods.any(period => period.overlaps(span))
}

pub data Selection {
  records: List<Record>,
  segments: List<Segment>,  // These name a record by its position in `records`.
  extent: Span,             // The window, and the whole of each record that covers some of it.
}

pub fn select(window: Span, take records: List<Record>, policy: ClockPolicy) -> Selection {
  records.sort_by_int(record => record.header.timing.start)
  starts = Starts(records.map(record => record.header))
  candidates = records.map(record => candidate_of(record, starts, policy))

  var extent = window
  for candidate in candidates {
    if candidate.span.overlaps(window) { extent = extent.hull(candidate.span) }
  }

  Selection { records, segments: timeline.divide(window, candidates), extent }
}

fn candidate_of(record: Record, starts: Starts, policy: ClockPolicy) -> Candidate {
  Candidate {
    span: starts.covered_by(record.header),
    rank: record.rank(),
    is_withheld: not policy.include_flagged and policy.is_flagged(record),
  }
}
