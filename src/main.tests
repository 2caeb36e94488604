// These tests run the real server on a simulated network, disk and clock.
import json
import server/scenarios { Reply, TestClient, anonymous, as_user, kill, start }

const technician_token = "a-technicians-long-token"

fn with_server(scene: fn()) {
  scenarios.run(main, settings: ["TECHNICIANS=tess:{technician_token}"], scene)
}

fn with_key(name: Str, key: Str) -> TestClient {
  as_user(name).with_header("authorization", "Bearer {key}")
}

fn technician() -> TestClient { with_key("tess", technician_token) }

fn issue_key(kind: Str, name: Str) -> Reply {
  technician().post("/keys", json.object().object("holder", json.object().put(kind, name)).finish())
}

fn new_researcher(name: Str) -> TestClient {
  with_key(name, issue_key("researcher", name).text_at("key"))
}

fn new_station(code: Str) -> TestClient {
  expect technician().post("/stations", json.object().put("code", code).finish()).status() == 201
  with_key(code, issue_key("station", code).text_at("key"))
}

test "a technician registers a station once, and it survives a crash" with scenarios {
  with_server(() => {
    expect anonymous().post("/stations", `{"code":"WEL"}`).status() == 401
    expect technician().post("/stations", `{"code":"wel"}`).status() == 400
    expect technician().post("/stations", `{"code":"WEL"}`).status() == 201

    kill()
    start([])
    expect technician().post("/stations", `{"code":"WEL"}`).status() == 409
  })
}

test "a key works until it's revoked, and is shown only once" with scenarios {
  with_server(() => {
    issued = issue_key("researcher", "rae")
    rae = with_key("rae", issued.text_at("key"))
    expect rae.get("/stations").status() == 200

    listed = technician().get("/keys")
    expect listed.text_at("items.0.holder.researcher") == "rae"
    expect not listed.contains(issued.text_at("key"))

    expect technician().delete("/keys/{issued.text_at("id")}").status() == 204
    expect technician().delete("/keys/{issued.text_at("id")}").status() == 404
    expect rae.get("/stations").status() == 401
  })
}

test "a station has to be registered before it gets a key" with scenarios {
  with_server(() => { expect issue_key("station", "WEL").status() == 404 })
}

test "each route lets in only those whose job it is" with scenarios {
  with_server(() => {
    (wel, rae) = (new_station("WEL"), new_researcher("rae"))
    callers = [anonymous(), with_key("forger", "a-made-up-long-token"), wel, rae, technician()]
    routes: List<(Text, Text, Text, [Int; 5])> = [
      ("POST", "/stations", `{"code":"AKL"}`, [401, 401, 403, 403, 201]),
      ("GET", "/stations", "", [401, 401, 403, 200, 200]),
      ("POST", "/keys", `{"holder":{"station":"WEL"}}`, [401, 401, 403, 403, 201]),
      ("GET", "/keys", "", [401, 401, 403, 403, 200]),
      ("DELETE", "/keys/none", "", [401, 401, 403, 403, 404]),
    ]

    for (method, path, body, statuses) in routes {
      for at, caller in callers {
        expect caller.call(method, path, body).status() == statuses[at]
      }
    }
  })
}
