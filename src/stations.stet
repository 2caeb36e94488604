// The network's stations.
import error
import json { Json }
import server/http { Created, Reply, Request, Response }
import server/verbs { Verbs }
import ./access { Reader, Technician }
import ./codes { Code }
import ./paging { Page, PageWanted }
import ./state { database, Station }

pub fn add_routes(edit router: http.Router<Text>) {
  router.write("POST /stations", register)
  router.read("GET /stations", list)
}

data StationJson is Json { code: Code }

fn register(caller: Technician, request: Request, new: StationJson) -> Response {
  database.write(request, caller, (state, tx) => {
    if state.stations.has(new.code) {
      fail error.conflict("that station is already registered", code: "taken")
    }

    state.stations.insert(new.code, Station { registered_at: tx.now })
    Created(new).respond()
  })
}

fn list(_: Reader, request: Request, wanted: PageWanted) -> Page<StationJson> {
  database.read(request, state => {
    page = state.stations.all().page(wanted.from, wanted.limit, (code, _) => StationJson { code })
    Page { items: page.items, next: page.next }
  })
}
