// Scenes of stations, keys, and who may call each route.
import tasks
import server/scenarios { anonymous, start, wait }
import server/two_worlds
import ./client {
  at, correct, correction, corrections_path, crash_and_restart, file, flag, issue_key,
  new_researcher, new_station, record, segments_of, technician, ten_seconds, two_records, upload,
  window_path, with_key,
}
import ../main { with_server }

test "a technician registers a station once, and it survives a crash" with scenarios {
  with_server(() => {
    expect anonymous().post("/stations", `{"code":"WEL"}`).status() == 401
    expect technician().post("/stations", `{"code":"wel"}`).status() == 400
    expect technician().post("/stations", `{"code":"WEL"}`).status() == 201

    crash_and_restart()
    expect technician().post("/stations", `{"code":"WEL"}`).status() == 409
  })
}

test "a station has to be registered before it gets a key" with scenarios {
  with_server(() => { expect issue_key("station", "WEL").status() == 404 })
}

test "a key works until it's revoked, and is shown only once" with scenarios {
  with_server(() => {
    issued = issue_key("researcher", "rae")
    rae = with_key("rae", issued.text_at("key"))
    expect rae.get("/stations").status() == 200

    listed = technician().get("/keys")
    expect listed.text_at("items.0.holder.researcher") == "rae"
    expect not listed.contains(issued.text_at("key"))

    expect technician().delete("/keys/{issued.text_at("id")}").status() == 204
    expect technician().delete("/keys/{issued.text_at("id")}").status() == 404
    expect rae.get("/stations").status() == 401
  })
}

test "a key outlasts the technician who issued it, until another revokes it" with scenarios {
  with_server(() => {
    expect technician().post("/stations", `{"code":"WEL"}`).status() == 201
    issued = issue_key("station", "WEL")
    start(["TECHNICIANS=uma:another-technicians-token"])
    (wel, uma) =
      (with_key("WEL", issued.text_at("key")), with_key("uma", "another-technicians-token"))

    expect technician().get("/keys").status() == 401
    expect upload(wel, file("card", [ten_seconds("00", "a")])).status() == 201
    expect uma.get("/keys").text_at("items.0.issued_by") == "tess"

    expect uma.delete("/keys/{issued.text_at("id")}").status() == 204
    expect upload(wel, file("card", [ten_seconds("10", "b")])).status() == 401
  })
}

test "an upload that's still arriving when its key is revoked isn't stored" with scenarios {
  with_server(() => {
    _ = new_station("WEL")
    issued = issue_key("station", "WEL")
    slow = with_key("WEL", issued.text_at("key")).with_slow_body(10s)
    statuses = tasks.map_index(2, i => {
      if i == 0 { return upload(slow, two_records(0)).status() }
      wait(5s)
      technician().delete("/keys/{issued.text_at("id")}").status()
    })

    expect statuses == [401, 204]
    expect segments_of(technician().get(window_path("00", "02"))) == ["00-02 no_data"]
  })
}

test "each route lets in only those whose job it is" with scenarios {
  with_server(() => {
    (wel, rae) = (new_station("WEL"), new_researcher("rae"))
    callers = [anonymous(), with_key("forger", "a-made-up-long-token"), wel, rae, technician()]
    routes: List<(Text, Text, Text, [Int; 5])> = [
      ("POST", "/stations", `{"code":"AKL"}`, [401, 401, 403, 403, 201]),
      ("GET", "/stations", "", [401, 401, 403, 200, 200]),
      ("GET", "/stations/WEL/channels", "", [401, 401, 403, 200, 200]),
      ("POST", "/keys", `{"holder":{"station":"WEL"}}`, [401, 401, 403, 403, 201]),
      ("GET", "/keys", "", [401, 401, 403, 403, 200]),
      ("DELETE", "/keys/none", "", [401, 401, 403, 403, 404]),
      ("POST", "/stations/WEL/clock-flags", flag("00", "01"), [401, 401, 403, 403, 201]),
      ("GET", "/stations/WEL/clock-flags", "", [401, 401, 403, 200, 200]),
      ("DELETE", "/stations/WEL/clock-flags/none", "", [401, 401, 403, 403, 404]),
      (
        "POST",
        corrections_path,
        correction(at("00"), at("01"), `"offset":1`),
        [401, 401, 403, 403, 201],
      ),
      ("GET", corrections_path, "", [401, 401, 403, 200, 200]),
      ("DELETE", "{corrections_path}/none", "", [401, 401, 403, 403, 404]),
      ("GET", window_path("00", "01"), "", [401, 401, 403, 200, 200]),
      (
        "POST",
        "/stations/WEL/files",
        file("live", [record("00", 1, "")]),
        [401, 401, 201, 403, 403],
      ),
      (
        "POST",
        "/stations/AKL/files",
        file("live", [record("00", 1, "")]),
        [401, 401, 403, 403, 403],
      ),
    ]

    for (method, path, body, statuses) in routes {
      for at, caller in callers {
        expect caller.call(method, path, body).status() == statuses[at]
      }
    }
  })
}

test "neither a stranger nor another station can tell what a station has stored" with scenarios {
  set_time_limit(5m)
  two_worlds.run(with_server, worlds => {
    (wel, akl, rae) = (new_station("WEL"), new_station("AKL"), new_researcher("rae"))
    body = file("live", [record("00", 10, "a")])
    _ = worlds.secretly(owner: rae, outsiders: [akl, anonymous()], () => {
      expect technician().post("/stations/WEL/clock-flags", flag("05", "06")).status() == 201
      expect correct("00", "01", 2).status() == 201
      upload(wel, body)
    })

    // Sending the same file mustn't show that it's already there.
    expect akl.post("/stations/WEL/files", body).status() == 403
    expect upload(akl, body).status() == 201
    worlds.also_get([window_path("00", "10")])
  })
}
