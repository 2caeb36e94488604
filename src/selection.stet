// Chooses which records serve a window.
import ./archive { Record }
import ./spans { Span }
import ./timeline { Candidate, Rank, Segment }

// When the station's clock was wrong, and whether the researcher wants those records anyway.
pub data ClockPolicy { periods: List<Span>, include_flagged: Bool }

// A record has one time stamp, so a flag on any part of it casts doubt on all of it.
pub fn ClockPolicy.is_flagged(self, record: Record) -> Bool {
  span = record.span()
  @periods.any(period => period.overlaps(span))
}

// A segment names a record by its position in `records`.
pub data Selection { records: List<Record>, segments: List<Segment> }

pub fn select(window: Span, take records: List<Record>, policy: ClockPolicy) -> Selection {
  records.sort_by_int(record => record.header.timing.start)
  segments = timeline.divide(window, records.map(record => candidate_of(record, policy)))
  Selection { records, segments }
}

fn candidate_of(record: Record, policy: ClockPolicy) -> Candidate {
  Record { file, position, header } = record
  Candidate {
    span: record.span(),
    rank: Rank { quality: header.quality, run_length: header.run_length, file, position },
    is_withheld: not policy.include_flagged and policy.is_flagged(record),
  }
}
