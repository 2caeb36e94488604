// The network's stations, and the channels that they've sent.
import error
import json { Json }
import time { Timestamp }
import server/http { Created, Reply, Request, Response }
import server/verbs { Verbs }
import ./access { Reader, Technician }
import ./codes { Code }
import ./paging { Page, PageWanted }
import ./spans { timestamp_of }
import ./state { database, Station }

pub fn add_routes(edit router: http.Router<Text>) {
  router.write("POST /stations", register)
  router.read("GET /stations", list)
  router.read("GET /stations/:station/channels", list_channels)
}

data StationJson is Json { code: Code }

fn register(caller: Technician, request: Request, new: StationJson) -> Response {
  database.write(request, caller, (state, tx) => {
    if state.stations.has(new.code) {
      fail error.conflict("that station is already registered", code: "taken")
    }

    state.stations.insert(new.code, Station { registered_at: tx.now })
    Created(new).respond()
  })
}

fn list(_: Reader, request: Request, wanted: PageWanted) -> Page<StationJson> {
  database.read(request, state => {
    page = state.stations.all().page(wanted.from, wanted.limit, (code, _) => StationJson { code })
    Page { items: page.items, next: page.next }
  })
}

data ChannelJson is Json { code: Text, start: Timestamp, end: Timestamp, record_count: Int }

fn list_channels(
  _: Reader,
  request: Request,
  station: Code,
  wanted: PageWanted,
) -> Page<ChannelJson> {
  database.read(request, state => {
    state.check_registered(station)
    rows = state.archive.channels.all().under(station)
    page = rows.page(wanted.from, wanted.limit, ((_, code), channel) => {
      (start, end) = (timestamp_of(channel.extent.start), timestamp_of(channel.extent.end))
      ChannelJson { code, start, end, record_count: channel.record_count }
    })

    Page { items: page.items, next: page.next }
  })
}
