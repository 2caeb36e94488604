// Chooses which records serve a window.
import ./archive { Record }
import ./spans { Span }
import ./timeline { Candidate, Rank, Segment }

// A segment names a record by its position in `records`.
pub data Selection { records: List<Record>, segments: List<Segment> }

pub fn select(window: Span, take records: List<Record>) -> Selection {
  records.sort_by_int(record => record.header.timing.start)
  segments = timeline.divide(window, records.map(record => candidate_of(record)))
  Selection { records, segments }
}

fn candidate_of(record: Record) -> Candidate {
  Record { file, position, header } = record
  Candidate { span: header.timing.span(), rank: Rank { quality: header.quality, file, position } }
}
