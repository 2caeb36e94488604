// These tests run the real server on a simulated network, disk and clock.
import codec
import json
import tasks
import server/scenarios { Reply, TestClient, anonymous, as_user, kill, start }

const technician_token = "a-technicians-long-token"

fn with_server(scene: fn()) {
  scenarios.run(main, settings: ["TECHNICIANS=tess:{technician_token}"], scene)
}

fn with_key(name: Str, key: Str) -> TestClient {
  as_user(name).with_header("authorization", "Bearer {key}")
}

fn technician() -> TestClient { with_key("tess", technician_token) }

fn issue_key(kind: Str, name: Str) -> Reply {
  technician().post("/keys", json.object().object("holder", json.object().put(kind, name)).finish())
}

fn new_researcher(name: Str) -> TestClient {
  with_key(name, issue_key("researcher", name).text_at("key"))
}

fn new_station(code: Str) -> TestClient {
  expect technician().post("/stations", json.object().put("code", code).finish()).status() == 201
  with_key(code, issue_key("station", code).text_at("key"))
}

// A time in the first minute of 2026.
fn at(seconds: Str) -> Text { "2026-01-01T00:00:{seconds}Z" }

// A record of ten samples a second, on the channel HHZ.
fn record(start: Str, sample_count: Int, payload: Str) -> Text {
  json.object()
    .put("channel", "HHZ")
    .put("start", at(start))
    .put("sample_count", sample_count)
    .put("rate", 10)
    .put("payload", codec.base64(payload))
    .finish()
}

fn file(quality: Str, records: [Text]) -> Text {
  "\{\"quality\":\"{quality}\",\"records\":[{records.join(",")}]}"
}

fn upload(station: TestClient, body: Str) -> Reply {
  station.post("/stations/{station.name}/files", body)
}

test "a technician registers a station once, and it survives a crash" with scenarios {
  with_server(() => {
    expect anonymous().post("/stations", `{"code":"WEL"}`).status() == 401
    expect technician().post("/stations", `{"code":"wel"}`).status() == 400
    expect technician().post("/stations", `{"code":"WEL"}`).status() == 201

    kill()
    start([])
    expect technician().post("/stations", `{"code":"WEL"}`).status() == 409
  })
}

test "a key works until it's revoked, and is shown only once" with scenarios {
  with_server(() => {
    issued = issue_key("researcher", "rae")
    rae = with_key("rae", issued.text_at("key"))
    expect rae.get("/stations").status() == 200

    listed = technician().get("/keys")
    expect listed.text_at("items.0.holder.researcher") == "rae"
    expect not listed.contains(issued.text_at("key"))

    expect technician().delete("/keys/{issued.text_at("id")}").status() == 204
    expect technician().delete("/keys/{issued.text_at("id")}").status() == 404
    expect rae.get("/stations").status() == 401
  })
}

test "a station has to be registered before it gets a key" with scenarios {
  with_server(() => { expect issue_key("station", "WEL").status() == 404 })
}

test "each route lets in only those whose job it is" with scenarios {
  with_server(() => {
    (wel, rae) = (new_station("WEL"), new_researcher("rae"))
    callers = [anonymous(), with_key("forger", "a-made-up-long-token"), wel, rae, technician()]
    routes: List<(Text, Text, Text, [Int; 5])> = [
      ("POST", "/stations", `{"code":"AKL"}`, [401, 401, 403, 403, 201]),
      ("GET", "/stations", "", [401, 401, 403, 200, 200]),
      ("POST", "/keys", `{"holder":{"station":"WEL"}}`, [401, 401, 403, 403, 201]),
      ("GET", "/keys", "", [401, 401, 403, 403, 200]),
      ("DELETE", "/keys/none", "", [401, 401, 403, 403, 404]),
      (
        "POST",
        "/stations/WEL/files",
        file("live", [record("00", 1, "")]),
        [401, 401, 201, 403, 403],
      ),
      (
        "POST",
        "/stations/AKL/files",
        file("live", [record("00", 1, "")]),
        [401, 401, 403, 403, 403],
      ),
    ]

    for (method, path, body, statuses) in routes {
      for at, caller in callers {
        expect caller.call(method, path, body).status() == statuses[at]
      }
    }
  })
}

test "a file is stored once, however it's laid out" with scenarios {
  with_server(() => {
    wel = new_station("WEL")
    body = file("live", [record("00", 10, "a"), record("01", 10, "b")])
    first = upload(wel, body)
    expect first.status() == 201 and first.int_at("record_count") == 2

    kill()
    start([])
    again = upload(wel, body.replace(",", ", ").replace(`"rate":10`, `"rate":10.0`))
    expect again.status() == 200 and again.body == first.body
    expect upload(wel, body.replace("live", "card")).status() == 201
  })
}

test "when one file is sent twice at once, only one of them stores it" with scenarios {
  with_server(() => {
    wel = new_station("WEL")
    body = file("live", [record("00", 10, "a")])
    statuses = simulate(only: [], () => tasks.map_index(2, _ => upload(wel, body).status()))
    expect statuses.sorted() == [200, 201]
  })
}

test "a file with a bad record is refused, and the reply names the record" with scenarios {
  with_server(() => {
    wel = new_station("WEL")
    good = record("00", 10, "a")
    faults = [
      (`"HHZ"`, `"hhz"`),
      ("2026", "1949"),
      ("2026-01-01T00:00:00", "2199-12-31T23:59:59.5"),
      ("00Z", "00"),
      (`"sample_count":10`, `"sample_count":0`),
      (`"rate":10`, `"rate":0`),
      (`"rate":10`, `"rate":-10`),
      (`"rate":10`, `"rate":0.0166666666667`),
      ("YQ==", "not base64"),
    ]

    for (right, wrong) in faults {
      refused = upload(wel, file("live", [good, good.replace(right, wrong)]))
      expect refused.status() == 400 and refused.text_at("field").starts_with("records[1]")
    }

    expect upload(wel, file("live", [])).status() == 400
    expect upload(wel, file("best", [good])).status() == 400
  })
}
