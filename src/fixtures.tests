// Builds the data that several modules' tests need. It's WEL's, on HHZ, unless a test says
// otherwise.
import ./archive { Archive, Header, Placed, Record, Stream }
import ./clock_corrections { Correction }
import ./clock_flags { Flag }
import ./codes { Code }
import ./offsets { Offset, OffsetLine }
import ./placement { Corrections }
import ./sources { Payload, Quality, Revision, Source, SourceRecord }
import ./spans { Span, second }
import ./state { State, Station }
import ./timing { Timing }

pub const stream = Stream { station: "WEL", channel: "HHZ" }

// A span in whole seconds since 1970.
pub fn seconds(start: Int, end: Int) -> Span { Span { start: start * second, end: end * second } }

pub fn record_of(
  timing: Timing,
  take payload: Payload = [],
  channel: Code = "HHZ",
) -> SourceRecord {
  SourceRecord { channel, timing, payload }
}

pub fn records_of(timings: [Timing], payload: Payload = []) -> List<SourceRecord> {
  timings.map(timing => record_of(timing, payload))
}

// A record as a search would find it, which is at its stamp unless it's given a `start`.
pub fn placed(
  stamped: Timing,
  start: Int? = none,
  quality: Quality = :card,
  file: u8 = 0,
  position: Int = 0,
) -> Placed {
  header = Header { timing: stamped, quality, chain_length: 0, payload_size: 0 }
  Placed { stored: Record { file: [file; 32], position, header }, start: start else stamped.start }
}

// Without an `end_offset`, it has no drift.
pub fn line_over(period: Span, offset: Offset, end_offset: Offset? = none) -> OffsetLine {
  OffsetLine { period, offset, end_offset: end_offset else offset }
}

fn correction_of(line: OffsetLine) -> Correction {
  Correction { line, reason: "-", corrected_by: "tess", corrected_at: Moment.epoch() }
}

// Each correction's id is its position in `lines`.
pub fn corrections_of(lines: [OffsetLine]) -> Corrections {
  Corrections(List.filled_by(lines.size, i => ("{i}", correction_of(lines[i]))))
}

// WEL is registered, and has sent nothing.
pub fn new_state() -> State {
  var state = State {}
  state.stations.put("WEL", Station { registered_at: Moment.epoch() })
  state
}

// As with an upload, a file that's already stored changes nothing.
pub fn add_source(edit archive: Archive, source: Source, now: Moment = Moment.epoch()) {
  id = source.id()
  if not archive.has_file(source.station, id) { archive.add(source, id, now) }
}

pub fn add_file(
  edit archive: Archive,
  quality: Quality,
  records: [SourceRecord],
  revision: Revision = 0,
  station: Code = "WEL",
) {
  add_source(edit archive, Source { station, quality, revision, records })
}

// This and `add_correction` replace any that has the same id.
pub fn add_flag(edit state: State, id: Str, period: Span, station: Str = "WEL") {
  flag = Flag { period, reason: "-", flagged_by: "tess", flagged_at: Moment.epoch() }
  state.flags.put((station, id), flag)
}

pub fn add_correction(edit state: State, id: Str, line: OffsetLine, station: Str = "WEL") {
  state.corrections.put((station, id), correction_of(line))
}
