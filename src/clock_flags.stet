// The periods when a station's clock was wrong, which technicians flag.
import error
import json { Json }
import time { Timestamp }
import server/http { Created, Reply, Request, Response }
import server/verbs { Verbs }
import ./access { Reader, Technician }
import ./codes { Code }
import ./paging { Page, PageWanted }
import ./spans { Span, timestamp_of }
import ./state { database }

pub const max_per_station = 10_000

pub type Reason = Text where 1 <= it.size <= 500

// The period is by the station's own clock, which is how its records are stamped.
pub data Flag { period: Span, reason: Reason, flagged_by: Text, flagged_at: Moment }

pub fn add_routes(edit router: http.Router<Text>) {
  router.write("POST /stations/:station/clock-flags", add)
  router.read("GET /stations/:station/clock-flags", list)
  router.write("DELETE /stations/:station/clock-flags/:id", withdraw)
}

data NewFlag is Json { start: Timestamp, end: Timestamp, reason: Reason }

pub data FlagJson is Json {
  id: Text,
  start: Timestamp,
  end: Timestamp,
  reason: Text,
  flagged_by: Text,
  flagged_at: Moment,
}

pub fn flag_json(id: Str, flag: Flag) -> FlagJson {
  Flag { period, reason, flagged_by, flagged_at } = flag
  (start, end) = (timestamp_of(period.start), timestamp_of(period.end))
  FlagJson { id, start, end, reason, flagged_by, flagged_at }
}

fn add(caller: Technician, request: Request, station: Code, new: NewFlag) -> Response {
  period = spans.requested(new.start, new.end)
  database.write(request, caller, (state, tx) => {
    state.check_registered(station)
    id = tx.new_id()
    flag = Flag { period, reason: new.reason, flagged_by: tx.user_id, flagged_at: tx.now }
    state.flags.insert((station, id), flag)
    Created(flag_json(id, flag)).respond()
  })
}

fn list(_: Reader, request: Request, station: Code, wanted: PageWanted) -> Page<FlagJson> {
  database.read(request, state => {
    state.check_registered(station)
    rows = state.flags.all().under(station)
    page = rows.page(wanted.from, wanted.limit, ((_, id), flag) => flag_json(id, flag))
    Page { items: page.items, next: page.next }
  })
}

fn withdraw(caller: Technician, request: Request, station: Code, id: Str) -> Response {
  database.write(request, caller, (state, _) => {
    if not state.flags.has((station, id)) { fail error.not_found("there's no such flag") }
    state.flags.remove((station, id))
    http.empty(204)
  })
}
