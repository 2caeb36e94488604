// Serves the records for a window of time, with instructions for trimming them.
import codec
import json { Json }
import time { Timestamp }
import server/http { Request, Response }
import server/verbs { Verbs }
import ./access { Reader }
import ./archive { Archive, Record, Stream }
import ./clock_flags { Flag, FlagJson }
import ./codes { Code }
import ./retrieval { WindowPage }
import ./runs { Run }
import ./selection { ClockPolicy }
import ./sources { Payload, Quality }
import ./spans { Span, timestamp_of }
import ./state { database, State }
import ./timeline { GapReason }
import ./timing { Rate }

pub fn add_routes(edit router: http.Router<Text>) {
  // A page can't end inside one instant, and a stuck clock may have stamped a million records with
  // it. Reading those takes more than the usual CPU time, which a busy server would refuse.
  router.with(http.Options { slow: :finish }, group => {
    group.read("GET /stations/:station/channels/:channel/window", show)
  })
}

data Wanted is http.Query { start: Timestamp, end: Timestamp, include_flagged: Bool = false }

// If the window is too large for one reply, `end` is early, and `next` is the start to ask for
// next.
data WindowJson {
  start: Timestamp,
  end: Timestamp,
  next: Timestamp?,
  segments: List<SegmentJson>,
  runs: List<RunJson>,
  clock_flags: List<FlagJson>,
  records: List<RecordJson>,
}

WindowJson is Json { writes_null = true }

type SegmentJson = samples(SamplesJson) | gap(GapJson)
SegmentJson is Json { tag = :member("type") }

// `record` is a position in the reply's `records`, since several segments may use one record.
data SamplesJson { start: Timestamp, end: Timestamp, record: Int, skip: Int, keep: Int }
data GapJson { start: Timestamp, end: Timestamp, reason: GapReason }

data RunJson {
  start: Timestamp,
  end: Timestamp,
  rate: Rate,
  sample_count: Int,
  segments: List<Int>,
}

data RecordJson {
  file: Text,
  position: Int,
  quality: Quality,
  start: Timestamp,
  sample_count: Int,
  rate: Rate,
  is_flagged: Bool,
  payload: Payload,
}

fn show(_: Reader, request: Request, station: Code, channel: Code, wanted: Wanted) -> Response {
  window = spans.requested(wanted.start, wanted.end)
  stream = Stream { station, channel }
  database.read(request, state => {
    state.check_registered(station)
    page = retrieval.first_page(state, stream, window, wanted.include_flagged)
    http.json_of(200, window_json(state.archive, stream, window, page))
  })
}

fn window_json(archive: Archive, stream: Stream, window: Span, page: WindowPage) -> WindowJson {
  chosen = page.selection

  // Where each record of the selection is in the reply.
  var positions = Map<Int, Int>(), segments = List<SegmentJson>()
  for segment in chosen.segments {
    (start, end) = (timestamp_of(segment.span.start), timestamp_of(segment.span.end))
    segments.push(match segment.cover {
      :gap(reason) => :gap(GapJson { start, end, reason })
      :record(index) => {
        trim = chosen.records[index].header.timing.trim_to(segment.span)
        record = positions.get_or_insert(index, positions.size)
        :samples(SamplesJson { start, end, record, skip: trim.skip, keep: trim.keep })
      }
    })
  }

  joined = runs.join(chosen.segments, chosen.records.map(record => record.header.timing))
  WindowJson {
    start: timestamp_of(page.span.start),
    end: timestamp_of(page.span.end),
    next: if page.span.end < window.end { timestamp_of(page.span.end) } else { none },
    segments,
    runs: joined.map(run => run_json(run)),
    clock_flags: page.flags.map(((id, flag)) => clock_flags.flag_json(id, flag)),
    records: positions.map(
      (index, _) => record_json(archive, stream, chosen.records[index], page.policy)
    ),
  }
}

fn run_json(run: Run) -> RunJson {
  Run { span, rate, sample_count, segments } = run
  RunJson {
    start: timestamp_of(span.start),
    end: timestamp_of(span.end),
    rate,
    sample_count,
    segments,
  }
}

fn record_json(
  archive: Archive,
  stream: Stream,
  record: Record,
  policy: ClockPolicy,
) -> RecordJson {
  timing = record.header.timing
  RecordJson {
    file: codec.hex(record.file),
    position: record.position,
    quality: record.header.quality,
    start: timestamp_of(timing.start),
    sample_count: timing.sample_count,
    rate: timing.rate,
    is_flagged: policy.is_flagged(record),
    payload: archive.payload(stream, record),
  }
}
