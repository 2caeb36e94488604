// Serves the records for a window of time, with instructions for trimming them.
part reply_rules, proofs/windows

import codec
import json { Json }
import time { Timestamp }
import server/http { Request, Response }
import server/verbs { Verbs }
import ./access { Reader }
import ./archive { Archive, Placed, Stream }
import ./clock_corrections { CorrectionJson }
import ./clock_flags { Flag, FlagJson }
import ./codes { Code }
import ./holes
import ./page_ends { PageLimits }
import ./retrieval { View, WindowPage }
import ./runs { Run }
import ./selection
import ./sources { Payload, Quality, Revision }
import ./spans { Span, nanos_of, timestamp_of }
import ./state { database, State }
import ./timeline { GapReason, Segment }
import ./timing { Rate }

pub fn add_routes(edit router: http.Router<Text>) {
  // A page can't end inside one instant, and a stuck clock may have stamped a million records with
  // it. Reading those takes more than the usual CPU time, which a busy server would refuse.
  router.with(http.Options { slow: :finish }, group => {
    group.read("GET /stations/:station/channels/:channel/window", show)
  })
}

data Wanted is http.Query {
  start: Timestamp,
  end: Timestamp,
  include_flagged: Bool = false,
  corrected: Bool = true,
}

// If the window is too large for one reply, `end` is early, and `next` is the start to ask for
// next.
data WindowJson {
  start: Timestamp,
  end: Timestamp,
  next: Timestamp?,
  segments: List<SegmentJson>,
  runs: List<RunJson>,
  clock_flags: List<FlagJson>,
  clock_corrections: List<CorrectionJson>,
  records: List<RecordJson>,
}

WindowJson is Json { writes_null = true }

type SegmentJson = samples(SamplesJson) | gap(GapJson)
SegmentJson is Json { tag = :member("type") }

// `record` is a position in the reply's `records`, since several segments may use one record.
data SamplesJson { start: Timestamp, end: Timestamp, record: Int, skip: Int, keep: Int }
data GapJson { start: Timestamp, end: Timestamp, reason: GapReason }

data RunJson {
  start: Timestamp,
  end: Timestamp,
  rate: Rate,
  sample_count: Int,
  segments: List<Int>,
}

data RecordJson {
  file: Text,
  position: Int,
  quality: Quality,
  revision: Revision,
  start: Timestamp,
  stamped_start: Timestamp,
  correction: Text?,
  sample_count: Int,
  rate: Rate,
  is_flagged: Bool,
  overlaps_own_file: Bool,
  payload: Payload,
}

RecordJson is Json { writes_null = true }

fn show(_: Reader, request: Request, station: Code, channel: Code, wanted: Wanted) -> Response {
  stream = Stream { station, channel }
  database.read(request, state => http.json_of(200, answer(state, stream, wanted)))
}

fn answer(
  state: State,
  stream: Stream,
  wanted: Wanted,
  limits: PageLimits = PageLimits {},
) -> WindowJson {
  // The claims go by this, and not by the view that the code makes.
  spec asked = View { stream, include_flagged: wanted.include_flagged, corrected: wanted.corrected }

  // Every proper window on a registered station is answered.
  claim succeeds
    == (state.stations.row(stream.station) is not none
      and spans.earliest <= nanos_of(wanted.start) < nanos_of(wanted.end) <= spans.latest)

  // The segments go from the window's start to its end, or else to `next`, which is further on.
  claim if succeeds { result.covers(nanos_of(wanted.start), nanos_of(wanted.end)) }

  // Each record is a stored one with its own payload, and has no flag unless that was asked for.
  // It's at its stamp, moved by just the correction that applies to it, and it names that one.
  claim if succeeds and state.archive.is_valid() {
    every shown in result.records { shown.may_be_sent(state, asked) }
  }

  // No stored record that may be served is passed over at its corrected time for a lower quality,
  // or for a lower revision of its own, and a gap has the right reason. What a `no_samples` gap
  // stands for is said of its page.
  claim if succeeds and state.archive.is_valid() {
    every segment in result.segments { is_best_stored(segment, result.records, state, asked) }
  }

  // After trimming, samples are never missing for more than half of one, unless a gap says so.
  claim if succeeds and state.archive.is_valid() { result.hides_no_hole() }

  // Each kept sample is in a run, which puts it less than half a sample from where its record does.
  claim if succeeds { result.has_true_runs() }

  // A record is marked just when a different one of its file overlaps it, wherever that one is.
  claim if succeeds and state.archive.is_valid() and state.archive.has_right_marks() {
    every shown in result.records { shown.has_true_mark(state.archive, stream) }
  }

  // A marked record shares a run with no other.
  claim if succeeds {
    every run in result.runs { result.keeps_marked_apart(run) }
  }

  // No run passes between two records of one file that overlap at the times that they're given.
  claim if succeeds {
    every run in result.runs { result.hides_no_splice(run) }
  }

  // It says just what a page says, so what's proved of pages holds of it.
  claim if succeeds and state.archive.is_valid() { result.tells_a_page(state, asked) }

  window = spans.requested(wanted.start, wanted.end)
  state.check_registered(stream.station)
  view = View { stream, include_flagged: wanted.include_flagged, corrected: wanted.corrected }
  page = retrieval.first_page(state, view, window, limits)
  reply = window_json(state.archive, window, page)
  proof carries_over(page, reply, state)
  reply
}

fn window_json(archive: Archive, window: Span, page: WindowPage) -> WindowJson {
  claim result.tells(page, archive)
  claim result.has_true_runs() and every run in result.runs { result.keeps_marked_apart(run) }
  claim every run in result.runs { result.hides_no_splice(run) }
  claim result.next == if page.span.end < window.end { some(result.end) } else { none }

  chosen = page.selection
  (segments, used) = segments_json(page)
  records = used.map(index => record_json(archive, chosen.records[index], page))
  marked = marked_among(used, records)
  joined = runs.join(page.segments, chosen.records, marked)
  reply = WindowJson {
    start: timestamp_of(page.span.start),
    end: timestamp_of(page.span.end),
    next: if page.span.end < window.end { timestamp_of(page.span.end) } else { none },
    segments,
    runs: joined.map(run => run_json(run)),
    clock_flags: page.flags.map(((id, flag)) => clock_flags.flag_json(id, flag)),
    clock_corrections: corrections_json(page, records),
    records,
  }

  proof runs_carry_over(reply, page.segments, chosen.records, joined)
  proof marked_stay_apart(reply, page, used, marked, joined)
  proof splices_stay_shown(reply, page, archive, used, joined)
  reply
}

// Also returns the records that the reply has to list, by their positions in the selection.
fn segments_json(page: WindowPage) -> (List<SegmentJson>, List<Size>) {
  claim result.0.size == page.segments.size and are_numbered(result.0, result.1, page)
  claim has_no_repeats(result.1)

  var segments = List<SegmentJson>(), used = List<Size>(), positions = Map<Size, Int>()
  for done, segment in page.segments {
    // The segments so far name their records in `used`, and `positions` is its inverse.
    invariant segments.size == done and are_numbered(segments, used, page)
    invariant every index, position in positions { used.get(position) == index }
    invariant every position, index in used { positions.get(index) == position }

    (start, end) = (timestamp_of(segment.span.start), timestamp_of(segment.span.end))
    segments.push(match segment.cover {
      :gap(reason) => :gap(GapJson { start, end, reason })
      :record(index) => {
        trim = page.selection.records[index].timing().trim_to(segment.span)
        record = positions.get_or_insert(index, used.size)
        if record == used.size { used.push(index) }
        :samples(SamplesJson { start, end, record, skip: trim.skip, keep: trim.keep })
      }
    })
  }

  (segments, used)
}

// The marked records' positions in the selection.
fn marked_among(used: [Size], records: [RecordJson]) -> Set<Size> {
  require used.size == records.size
  claim every i, shown in records {
    if shown.overlaps_own_file { result.has(used[i]) }
  }

  var marked = Set<Size>()
  for i, shown in records {
    if shown.overlaps_own_file { marked.add(used[i]) }
  }

  marked
}

// The corrections whose periods touch the page, or that apply to one of its records.
fn corrections_json(page: WindowPage, records: [RecordJson]) -> List<CorrectionJson> {
  applied = Set.of(records.filter_map(record => record.correction))
  page.corrections.all
    .filter(((id, correction)) => correction.line.period.overlaps(page.span) or applied.has(id))
    .map(((id, correction)) => clock_corrections.correction_json(id, correction))
}

fn run_json(run: Run) -> RunJson {
  Run { span, rate, sample_count, segments } = run
  RunJson {
    start: timestamp_of(span.start),
    end: timestamp_of(span.end),
    rate,
    sample_count,
    segments,
  }
}

fn record_json(archive: Archive, record: Placed, page: WindowPage) -> RecordJson {
  claim result.shows(record, archive, page.view.stream)
    and result.is_flagged == page.is_flagged(record)
  claim page.corrections.name(result.correction, record.stored)

  timing = record.timing()
  RecordJson {
    file: codec.hex(record.stored.file),
    position: record.stored.position,
    quality: record.stored.header.quality,
    revision: record.stored.header.revision,
    start: timestamp_of(timing.start),
    stamped_start: timestamp_of(record.stamp()),
    correction: page.corrections.id_for(record.stored),
    sample_count: timing.sample_count,
    rate: timing.rate,
    is_flagged: page.is_flagged(record),
    overlaps_own_file: archive.is_marked(page.view.stream, record.stored),
    payload: archive.payload(page.view.stream, record.stored),
  }
}
