// Serves the records for a window of time, with instructions for trimming them.
import codec
import json { Json }
import time { Timestamp }
import server/http { Request, Response }
import server/verbs { Verbs }
import ./access { Reader }
import ./archive { Archive, Record, Stream }
import ./clock_flags { Flag, FlagJson }
import ./codes { Code }
import ./runs { Run }
import ./selection { ClockPolicy }
import ./sources { Payload, Quality }
import ./spans { Span, timestamp_of }
import ./state { database, State }
import ./timeline { GapReason }
import ./timing { Rate }

pub fn add_routes(edit router: http.Router<Text>) {
  router.read("GET /stations/:station/channels/:channel/window", show)
}

data Wanted is http.Query { start: Timestamp, end: Timestamp, include_flagged: Bool = false }

data WindowJson is Json {
  start: Timestamp,
  end: Timestamp,
  segments: List<SegmentJson>,
  runs: List<RunJson>,
  clock_flags: List<FlagJson>,
  records: List<RecordJson>,
}

type SegmentJson = samples(SamplesJson) | gap(GapJson)
SegmentJson is Json { tag = :member("type") }

// `record` is a position in the reply's `records`, since several segments may use one record.
data SamplesJson { start: Timestamp, end: Timestamp, record: Int, skip: Int, keep: Int }
data GapJson { start: Timestamp, end: Timestamp, reason: GapReason }

data RunJson {
  start: Timestamp,
  end: Timestamp,
  rate: Rate,
  sample_count: Int,
  segments: List<Int>,
}

data RecordJson {
  file: Text,
  position: Int,
  quality: Quality,
  start: Timestamp,
  sample_count: Int,
  rate: Rate,
  is_flagged: Bool,
  payload: Payload,
}

fn show(_: Reader, request: Request, station: Code, channel: Code, wanted: Wanted) -> Response {
  window = spans.requested(wanted.start, wanted.end)
  database.read(request, state => {
    state.check_registered(station)
    http.json_of(
      200,
      window_json(state, Stream { station, channel }, window, wanted.include_flagged),
    )
  })
}

fn window_json(state: State, stream: Stream, window: Span, include_flagged: Bool) -> WindowJson {
  found = state.archive.search(stream, window)
  flags = flags_near(state, stream.station, window, found)
  policy = ClockPolicy { periods: flags.map(((_, flag)) => flag.period), include_flagged }
  chosen = selection.select(window, found, policy)

  // Where each record of the selection is in the reply.
  var positions = Map<Int, Int>(), segments = List<SegmentJson>()
  for segment in chosen.segments {
    (start, end) = (timestamp_of(segment.span.start), timestamp_of(segment.span.end))
    segments.push(match segment.cover {
      :gap(reason) => :gap(GapJson { start, end, reason })
      :record(index) => {
        trim = chosen.records[index].header.timing.trim_to(segment.span)
        record = positions.get_or_insert(index, positions.size)
        :samples(SamplesJson { start, end, record, skip: trim.skip, keep: trim.keep })
      }
    })
  }

  joined = runs.join(chosen.segments, chosen.records.map(record => record.header.timing))
  WindowJson {
    start: timestamp_of(window.start),
    end: timestamp_of(window.end),
    segments,
    runs: joined.map(run => run_json(run)),
    clock_flags: flags
      .filter(((_, flag)) => flag.period.overlaps(chosen.extent))
      .map(((id, flag)) => clock_flags.flag_json(id, flag)),
    records: positions.map(
      (index, _) => record_json(state.archive, stream, chosen.records[index], policy)
    ),
  }
}

// The flags that could touch the window or any of these records, in order of their starts.
fn flags_near(state: State, station: Str, window: Span, records: [Record]) -> List<(Text, Flag)> {
  var extent = window
  for record in records { extent = extent.hull(record.span()) }

  var near = List<(Text, Flag)>()
  for row in state.flags.all().under(station) {
    flag = row.value()
    if flag.period.overlaps(extent) { near.push((row.key().1, flag)) }
  }

  near.sorted_by(((_, flag)) => flag.period.start)
}

fn run_json(run: Run) -> RunJson {
  Run { span, rate, sample_count, segments } = run
  RunJson {
    start: timestamp_of(span.start),
    end: timestamp_of(span.end),
    rate,
    sample_count,
    segments,
  }
}

fn record_json(
  archive: Archive,
  stream: Stream,
  record: Record,
  policy: ClockPolicy,
) -> RecordJson {
  timing = record.header.timing
  RecordJson {
    file: codec.hex(record.file),
    position: record.position,
    quality: record.header.quality,
    start: timestamp_of(timing.start),
    sample_count: timing.sample_count,
    rate: timing.rate,
    is_flagged: policy.is_flagged(record),
    payload: archive.payload(stream, record),
  }
}
