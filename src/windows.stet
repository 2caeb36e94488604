// Serves the records for a window of time, with instructions for trimming them.
import codec
import json { Json }
import time { Timestamp }
import server/http { Request, Response }
import server/verbs { Verbs }
import ./access { Reader }
import ./archive { Archive, Record, Stream }
import ./codes { Code }
import ./selection { Selection }
import ./sources { Payload, Quality }
import ./spans { Span, timestamp_of }
import ./state { database, State }
import ./timing { Rate }

pub fn add_routes(edit router: http.Router<Text>) {
  router.read("GET /stations/:station/channels/:channel/window", show)
}

data Wanted is http.Query { start: Timestamp, end: Timestamp }

data WindowJson is Json {
  start: Timestamp,
  end: Timestamp,
  segments: List<SegmentJson>,
  records: List<RecordJson>,
}

type SegmentJson = samples(SamplesJson) | gap(GapJson)
SegmentJson is Json { tag = :member("type") }

// `record` is a position in the reply's `records`, since several segments may use one record.
data SamplesJson { start: Timestamp, end: Timestamp, record: Int, skip: Int, keep: Int }
data GapJson { start: Timestamp, end: Timestamp }

data RecordJson {
  file: Text,
  position: Int,
  quality: Quality,
  start: Timestamp,
  sample_count: Int,
  rate: Rate,
  payload: Payload,
}

fn show(_: Reader, request: Request, station: Code, channel: Code, wanted: Wanted) -> Response {
  window = spans.requested(wanted.start, wanted.end)
  database.read(request, state => {
    state.check_registered(station)
    http.json_of(200, window_json(state, Stream { station, channel }, window))
  })
}

fn window_json(state: State, stream: Stream, window: Span) -> WindowJson {
  chosen = selection.select(window, state.archive.search(stream, window))

  // Where each record of the selection is in the reply.
  var positions = Map<Int, Int>(), segments = List<SegmentJson>()
  for segment in chosen.segments {
    (start, end) = (timestamp_of(segment.span.start), timestamp_of(segment.span.end))
    segments.push(match segment.cover {
      :gap => :gap(GapJson { start, end })
      :record(index) => {
        trim = chosen.records[index].header.timing.trim_to(segment.span)
        record = positions.get_or_insert(index, positions.size)
        :samples(SamplesJson { start, end, record, skip: trim.skip, keep: trim.keep })
      }
    })
  }

  WindowJson {
    start: timestamp_of(window.start),
    end: timestamp_of(window.end),
    segments,
    records: positions.map((index, _) => record_json(state.archive, stream, chosen.records[index])),
  }
}

fn record_json(archive: Archive, stream: Stream, record: Record) -> RecordJson {
  timing = record.header.timing
  RecordJson {
    file: codec.hex(record.file),
    position: record.position,
    quality: record.header.quality,
    start: timestamp_of(timing.start),
    sample_count: timing.sample_count,
    rate: timing.rate,
    payload: archive.payload(stream, record),
  }
}
