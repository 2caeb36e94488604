// The routes by which technicians correct a station's clock.
import error
import json { Json }
import time { Timestamp }
import server/http { Created, Reply, Request, Response }
import server/verbs { Verbs }
import ./access { Reader, Technician }
import ./clock_flags { Reason }
import ./codes { Code }
import ./offsets { Offset, OffsetLine }
import ./paging { Page, PageWanted }
import ./spans { Span, nanos_of, timestamp_of }
import ./state { database, State, rows_of_station }

pub const max_per_station = 10_000

pub data Correction { line: OffsetLine, reason: Reason, corrected_by: Text, corrected_at: Moment }

pub fn add_routes(edit router: http.Router<Text>) {
  router.write("POST /stations/:station/clock-corrections", add)
  router.read("GET /stations/:station/clock-corrections", list)
  router.write("DELETE /stations/:station/clock-corrections/:id", withdraw)
}

// The offsets aren't Decimals here, since those are read from strings as well as numbers.
data NewCorrection {
  start: Timestamp,
  end: Timestamp,
  offset: json.Number,
  end_offset: json.Number?,
  reason: Reason,
}

NewCorrection is Json { null_is_none = false }

pub data CorrectionJson is Json {
  id: Text,
  start: Timestamp,
  end: Timestamp,
  offset: Offset,
  end_offset: Offset,
  reason: Text,
  corrected_by: Text,
  corrected_at: Moment,
}

pub fn correction_json(id: Str, correction: Correction) -> CorrectionJson {
  Correction { line, reason, corrected_by, corrected_at } = correction
  OffsetLine { period, offset, end_offset } = line
  (start, end) = (timestamp_of(period.start), timestamp_of(period.end))
  CorrectionJson { id, start, end, offset, end_offset, reason, corrected_by, corrected_at }
}

fn add(caller: Technician, request: Request, station: Code, new: NewCorrection) -> Response {
  line = line_of(new)
  database.write(request, caller, (state, tx) => {
    state.check_registered(station)
    if is_taken(state, station, line.period) {
      fail error.conflict("the period overlaps that of another correction", code: "overlap")
    }

    id = tx.new_id()
    correction = Correction {
      line,
      reason: new.reason,
      corrected_by: tx.user_id,
      corrected_at: tx.now,
    }

    state.corrections.insert((station, id), correction)
    Created(correction_json(id, correction)).respond()
  })
}

fn line_of(new: NewCorrection) -> OffsetLine {
  period = spans.requested(new.start, new.end)
  offset = offset_of(new.offset, "offset")
  end_offset = offset_of(new.end_offset else new.offset, "end_offset")
  if not offsets.is_gentle(period, offset, end_offset) {
    fail error.with_field(
      error.bad_request("must differ from offset by at most a thousandth of the period's length"),
      "end_offset",
    )
  }

  OffsetLine { period, offset, end_offset }
}

fn offset_of(number: json.Number, field: Str) -> Offset {
  json.try_decode<Offset>(number.source) else fail error.with_field(
    error.bad_request("must be at most 8,000,000,000 either way, with up to nine decimal places"),
    field,
  )
}

fn is_taken(state: State, station: Str, period: Span) -> Bool {
  claim result == any id: Text {
    state.corrections.row((station, id)) is some(other) and other.line.period.overlaps(period)
  }

  rows_of_station(state.corrections, station)
    .any(((_, other)) => other.line.period.overlaps(period))
}

// No two corrections of a station share a moment.
pub spec fn are_apart(state: State) -> Bool {
  every key: (Text, Text) {
    every id: Text {
      if state.corrections.row(key) is some(one)
          and state.corrections.row((key.0, id)) is some(other) {
        id == key.1 or not one.line.period.overlaps(other.line.period)
      }
    }
  }
}

fn list(_: Reader, request: Request, station: Code, wanted: PageWanted) -> Page<CorrectionJson> {
  database.read(request, state => {
    state.check_registered(station)
    rows = state.corrections.all().under(station)
    page = rows.page(wanted.from, wanted.limit, ((_, id), it) => correction_json(id, it))
    Page { items: page.items, next: page.next }
  })
}

fn withdraw(caller: Technician, request: Request, station: Code, id: Str) -> Response {
  database.write(request, caller, (state, _) => {
    if not state.corrections.has((station, id)) {
      fail error.not_found("there's no such correction")
    }

    state.corrections.remove((station, id))
    http.empty(204)
  })
}
