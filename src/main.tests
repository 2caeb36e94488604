// These tests run the real server on a simulated network, disk and clock.
import codec
import json
import random
import tasks
import server/access_test { Customer }
import server/request_search
import server/scenarios { Reply, TestClient, anonymous, as_user, kill, start, wait }
import server/two_worlds
import ./model { Fault, File, Model, Question, Shift, time_at }
import ./timing { Rate }

const technician_token = "a-technicians-long-token"

const technicians = "TECHNICIANS=tess:{technician_token}"

fn with_server(scene: fn()) { scenarios.run(main, settings: [technicians], scene) }

fn with_quota(bytes: Int, scene: fn()) {
  scenarios.run(main, settings: [technicians, "STATION_QUOTA={bytes}"], scene)
}

// Runs the scene once the server has started on a data folder that an earlier release saved. With
// `has_faults`, it runs many times, and something different fails during each of those starts.
fn with_old_data(saved: [(Str, [u8])], has_faults: Bool = false, scene: fn()) {
  paths = saved.map(((name, _)) => "old/{name}")
  files = List.filled_by(paths.size, i => (paths[i][..], saved[i].1[..]))
  scenarios.run(main, settings: [technicians], files: files, () => {
    // It begins on an empty folder, since `simulate` doesn't wait for a first start.
    kill()
    if has_faults { simulate(() => start(["DATA=old"])) } else { start(["DATA=old"]) }
    scene()
  })
}

fn crash_and_restart() {
  kill()
  start([])
}

fn with_key(name: Str, key: Str) -> TestClient {
  as_user(name).with_header("authorization", "Bearer {key}")
}

fn technician() -> TestClient { with_key("tess", technician_token) }

fn issue_key(kind: Str, name: Str) -> Reply {
  technician().post("/keys", json.object().object("holder", json.object().put(kind, name)).finish())
}

fn new_researcher(name: Str) -> TestClient {
  with_key(name, issue_key("researcher", name).text_at("key"))
}

fn new_station(code: Str) -> TestClient {
  expect technician().post("/stations", json.object().put("code", code).finish()).status() == 201
  with_key(code, issue_key("station", code).text_at("key"))
}

// A time in the first minute of 2026.
fn at(seconds: Str) -> Text { "2026-01-01T00:00:{seconds}Z" }

fn record_stamped(
  stamp: Str,
  sample_count: Int,
  payload: [u8],
  rate: Rate = 10,
  channel: Str = "HHZ",
) -> Text {
  "\{\"channel\":\"{channel}\",\"start\":\"{stamp}\",\"sample_count\":{sample_count},"
    + "\"rate\":{rate.text().without_trailing_zeros()},\"payload\":\"{codec.base64(payload)}\"}"
}

// `start` is in seconds, as for `at`.
fn record(
  start: Str,
  sample_count: Int,
  payload: [u8],
  rate: Rate = 10,
  channel: Str = "HHZ",
) -> Text {
  record_stamped(at(start), sample_count, payload, rate, channel)
}

// A record of 1,000 samples.
fn ten_seconds(start: Str, payload: Str) -> Text { record(start, 1_000, payload, rate: 100) }

// Any `revision` is written into the JSON as it is.
fn file(quality: Str, records: [Text], revision: Str? = none) -> Text {
  field = if revision is some(number) { "\"revision\":{number}," } else { "" }
  "\{\"quality\":\"{quality}\",{field}\"records\":[{records.join(",")}]}"
}

fn upload(station: TestClient, body: Str) -> Reply {
  station.post("/stations/{station.name}/files", body)
}

fn flag(start: Str, end: Str, reason: Str = "no GPS lock") -> Text {
  json.object().put("start", at(start)).put("end", at(end)).put("reason", reason).finish()
}

const corrections_path = "/stations/WEL/clock-corrections"

// `offsets` is written into the JSON as it is.
fn correction(start: Str, end: Str, offsets: Str) -> Text {
  "\{\"start\":\"{start}\",\"end\":\"{end}\",{offsets},\"reason\":\"no GPS lock\"}"
}

fn correct(start: Str, end: Str, offset: Int) -> Reply {
  technician().post(corrections_path, correction(at(start), at(end), "\"offset\":{offset}"))
}

fn window_path(start: Str, end: Str) -> Text {
  "/stations/WEL/channels/HHZ/window?start={at(start)}&end={at(end)}"
}

// Describes each segment in a line, with its record's payload standing for the record.
fn segments_of(reply: Reply) -> List<Text> {
  List.filled_by(reply.int_at("segments.size"), i => {
    (start, end) = (reply.text_at("segments.{i}.start"), reply.text_at("segments.{i}.end"))
    span = "{start}-{end}".replace("2026-01-01T00:00:", "").replace("Z", "")
    if reply.text_at("segments.{i}.type") == "gap" {
      return "{span} {reply.text_at("segments.{i}.reason")}"
    }

    encoded = reply.text_at("records.{reply.int_at("segments.{i}.record")}.payload")
    payload = codec.from_base64(encoded) else panic("a payload is base64")
    (skip, keep) = (reply.int_at("segments.{i}.skip"), reply.int_at("segments.{i}.keep"))
    "{span} {payload.utf8_lossy()} skip {skip} keep {keep}"
  })
}

test "a technician registers a station once, and it survives a crash" with scenarios {
  with_server(() => {
    expect anonymous().post("/stations", `{"code":"WEL"}`).status() == 401
    expect technician().post("/stations", `{"code":"wel"}`).status() == 400
    expect technician().post("/stations", `{"code":"WEL"}`).status() == 201

    crash_and_restart()
    expect technician().post("/stations", `{"code":"WEL"}`).status() == 409
  })
}

test "a key works until it's revoked, and is shown only once" with scenarios {
  with_server(() => {
    issued = issue_key("researcher", "rae")
    rae = with_key("rae", issued.text_at("key"))
    expect rae.get("/stations").status() == 200

    listed = technician().get("/keys")
    expect listed.text_at("items.0.holder.researcher") == "rae"
    expect not listed.contains(issued.text_at("key"))

    expect technician().delete("/keys/{issued.text_at("id")}").status() == 204
    expect technician().delete("/keys/{issued.text_at("id")}").status() == 404
    expect rae.get("/stations").status() == 401
  })
}

test "a station has to be registered before it gets a key" with scenarios {
  with_server(() => { expect issue_key("station", "WEL").status() == 404 })
}

test "each route lets in only those whose job it is" with scenarios {
  with_server(() => {
    (wel, rae) = (new_station("WEL"), new_researcher("rae"))
    callers = [anonymous(), with_key("forger", "a-made-up-long-token"), wel, rae, technician()]
    routes: List<(Text, Text, Text, [Int; 5])> = [
      ("POST", "/stations", `{"code":"AKL"}`, [401, 401, 403, 403, 201]),
      ("GET", "/stations", "", [401, 401, 403, 200, 200]),
      ("GET", "/stations/WEL/channels", "", [401, 401, 403, 200, 200]),
      ("POST", "/keys", `{"holder":{"station":"WEL"}}`, [401, 401, 403, 403, 201]),
      ("GET", "/keys", "", [401, 401, 403, 403, 200]),
      ("DELETE", "/keys/none", "", [401, 401, 403, 403, 404]),
      ("POST", "/stations/WEL/clock-flags", flag("00", "01"), [401, 401, 403, 403, 201]),
      ("GET", "/stations/WEL/clock-flags", "", [401, 401, 403, 200, 200]),
      ("DELETE", "/stations/WEL/clock-flags/none", "", [401, 401, 403, 403, 404]),
      (
        "POST",
        corrections_path,
        correction(at("00"), at("01"), `"offset":1`),
        [401, 401, 403, 403, 201],
      ),
      ("GET", corrections_path, "", [401, 401, 403, 200, 200]),
      ("DELETE", "{corrections_path}/none", "", [401, 401, 403, 403, 404]),
      ("GET", window_path("00", "01"), "", [401, 401, 403, 200, 200]),
      (
        "POST",
        "/stations/WEL/files",
        file("live", [record("00", 1, "")]),
        [401, 401, 201, 403, 403],
      ),
      (
        "POST",
        "/stations/AKL/files",
        file("live", [record("00", 1, "")]),
        [401, 401, 403, 403, 403],
      ),
    ]

    for (method, path, body, statuses) in routes {
      for at, caller in callers {
        expect caller.call(method, path, body).status() == statuses[at]
      }
    }
  })
}

test "neither a stranger nor another station can tell what a station has stored" with scenarios {
  set_time_limit(5m)
  two_worlds.run(with_server, worlds => {
    (wel, akl, rae) = (new_station("WEL"), new_station("AKL"), new_researcher("rae"))
    body = file("live", [record("00", 10, "a")])
    _ = worlds.secretly(owner: rae, outsiders: [akl, anonymous()], () => {
      expect technician().post("/stations/WEL/clock-flags", flag("05", "06")).status() == 201
      expect correct("00", "01", 2).status() == 201
      upload(wel, body)
    })

    // Sending the same file mustn't show that it's already there.
    expect akl.post("/stations/WEL/files", body).status() == 403
    expect upload(akl, body).status() == 201
    worlds.also_get([window_path("00", "10")])
  })
}

test "a file is stored once, however it's laid out" with scenarios {
  with_server(() => {
    wel = new_station("WEL")
    body = file("live", [record("00", 10, "a"), record("01", 10, "b")])
    first = upload(wel, body)
    expect first.status() == 201 and first.int_at("record_count") == 2

    crash_and_restart()
    again = upload(wel, body.replace(",", ", ").replace(`"rate":10`, `"rate":10.0`))
    expect again.status() == 200 and again.body == first.body
    expect upload(wel, body.replace("live", "card")).status() == 201
  })
}

test "when one file is sent twice at once, only one of them stores it" with scenarios {
  with_server(() => {
    wel = new_station("WEL")
    body = file("live", [record("00", 10, "a")])
    statuses = simulate(only: [], () => tasks.map_index(2, _ => upload(wel, body).status()))
    expect statuses.sorted() == [200, 201]
  })
}

test "a file with a bad record is refused, and the reply names the record" with scenarios {
  with_server(() => {
    wel = new_station("WEL")
    good = record("00", 10, "a")
    faults = [
      (`"HHZ"`, `"hhz"`),
      ("2026", "1949"),
      ("2026-01-01T00:00:00", "2199-12-31T23:59:59.5"),
      ("00Z", "00"),
      (`"sample_count":10`, `"sample_count":0`),
      (`"rate":10`, `"rate":0`),
      (`"rate":10`, `"rate":-10`),
      (`"rate":10`, `"rate":0.0166666666667`),
      ("YQ==", "not base64"),
    ]

    for (right, wrong) in faults {
      refused = upload(wel, file("live", [good, good.replace(right, wrong)]))
      expect refused.status() == 400 and refused.text_at("field").starts_with("records[1]")
    }

    expect upload(wel, file("live", [])).status() == 400
    expect upload(wel, file("best", [good])).status() == 400
  })
}

test "a card wins where it overlaps live data, whichever arrives first" with scenarios {
  with_server(() => {
    wel = new_station("WEL")
    var files = [
      file("live", [record("00", 100, "live-1"), record("15", 50, "live-2")]),
      file("card", [record("03", 40, "card")]),
    ]

    if each(false, true) { files.reverse() }
    for body in files { expect upload(wel, body).status() == 201 }

    reply = new_researcher("rae").get(window_path("01", "30"))
    expect reply.json_at("next") == "null" and reply.text_at("end") == at("30")
    expect reply.int_at("records.size") == 3 and reply.int_at("runs.size") == 2
    expect reply.json_at("runs.0")
      == `{"start":"2026-01-01T00:00:01Z","end":"2026-01-01T00:00:10Z","rate":10.000000000,`
        + `"sample_count":90,"segments":[0,1,2]}`
    expect segments_of(reply) == [
      "01-03 live-1 skip 10 keep 20",
      "03-07 card skip 0 keep 40",
      "07-10 live-1 skip 70 keep 30",
      "10-15 no_data",
      "15-20 live-2 skip 0 keep 50",
      "20-30 no_data",
    ]
  })
}

test "a record comes back as it was sent, and only for its own channel" with scenarios {
  with_server(() => {
    every_byte = List.filled_by(256, i => u8(i))
    sent = record("00.000000001", 10, every_byte)
    other_channel = record("00", 50, "b", channel: "HHZ2")
    id = upload(new_station("WEL"), file("card", [other_channel, sent])).text_at("id")
    expect upload(new_station("WEL2"), file("reviewed", [record("00", 50, "c")])).status() == 201

    expect technician().get(window_path("00", "05")).json_at("records")
      == `[{"file":"ID","position":1,"quality":"card","revision":0,`.replace("ID", id)
        + `"start":"2026-01-01T00:00:00.000000001Z",`
        + `"stamped_start":"2026-01-01T00:00:00.000000001Z","correction":null,`
        + `"sample_count":10,"rate":10.000000000,"is_flagged":false,"overlaps_own_file":false,`
        + `"payload":"BYTES"}]`.replace("BYTES", codec.base64(every_byte))
  })
}

test "a window needs a registered station, and a start before its end" with scenarios {
  with_server(() => {
    expect technician().get(window_path("00", "01")).status() == 404
    _ = new_station("WEL")
    expect segments_of(technician().get(window_path("00", "01"))) == ["00-01 no_data"]
    for path in [window_path("01", "01"), window_path("02", "01"), window_path("00", "xx")] {
      expect technician().get(path).status() == 400
    }

    expect technician().get(window_path("00", "01").replace("2026", "2200")).status() == 400
  })
}

test "a flag is listed under its station until it's withdrawn" with scenarios {
  with_server(() => {
    expect technician().post("/stations/WEL/clock-flags", flag("00", "01")).status() == 404
    (_, _) = (new_station("WEL"), new_station("AKL"))
    expect technician().post("/stations/WEL/clock-flags", flag("01", "01")).status() == 400

    added = technician().post("/stations/WEL/clock-flags", flag("00", "01"))
    expect added.status() == 201 and added.text_at("flagged_by") == "tess"
    expect technician().get("/stations/WEL/clock-flags").json_at("items.0") == added.body
    expect technician().get("/stations/AKL/clock-flags").int_at("items.size") == 0

    id = added.text_at("id")
    expect technician().delete("/stations/AKL/clock-flags/{id}").status() == 404
    expect technician().delete("/stations/WEL/clock-flags/{id}").status() == 204
    expect technician().get("/stations/WEL/clock-flags").int_at("items.size") == 0
  })
}

test "a correction is listed under its station until it's withdrawn" with scenarios {
  with_server(() => {
    expect correct("00", "01", 1).status() == 404
      and technician().get(corrections_path).status() == 404
    (_, _) = (new_station("WEL"), new_station("AKL"))

    (added, later) = (correct("12", "32", -2), correct("00", "12", 0))
    expect added.status() == 201 and added.text_at("corrected_at").starts_with("2027-")
    expect ["start", "end", "reason", "corrected_by"].map(field => added.text_at(field))
      == [at("12"), at("32"), "no GPS lock", "tess"]
    expect added.json_at("offset") == "-2.000000000"
      and added.json_at("end_offset") == "-2.000000000"

    first = technician().get("{corrections_path}?limit=1")
    expect first.json_at("items") == "[{added.body}]"
    expect technician().get("{corrections_path}?from={first.text_at("next")}").json_at("items")
      == "[{later.body}]"

    elsewhere = corrections_path.replace("WEL", "AKL")
    expect technician().get(elsewhere).int_at("items.size") == 0
    expect technician().post(elsewhere, correction(at("12"), at("32"), `"offset":1`)).status()
      == 201

    id = added.text_at("id")
    expect technician().delete("{elsewhere}/{id}").status() == 404
    expect technician().delete("{corrections_path}/{id}").status() == 204
    expect technician().get(corrections_path).json_at("items") == "[{later.body}]"
    expect correct("12", "32", -3).status() == 201
  })
}

test "a correction needs offsets within the limits, and a period of its own" with scenarios {
  with_server(() => {
    _ = new_station("WEL")
    cases: List<(Str, Str, Str, Int, Str?)> = [
      ("00:00", "01:40", `"offset":0,"end_offset":0.100000001`, 400, "end_offset"),
      ("00:00", "01:40", `"offset":0,"end_offset":-0.100000001`, 400, "end_offset"),
      ("00:00", "01:40", `"offset":0,"end_offset":0.1`, 201, none),
      ("01:39", "03:20", `"offset":0`, 409, none),
      ("01:40", "03:20", `"offset":0`, 201, none),
      ("00:10", "00:20", `"offset":0`, 409, none),
      ("05:00", "06:40", `"offset":8000000001`, 400, "offset"),
      ("05:00", "06:40", `"offset":0.0000000001`, 400, "offset"),
      ("05:00", "06:40", `"offset":1e-10`, 400, "offset"),
      ("05:00", "06:40", `"offset":-8e9,"end_offset":-8000000000.000000001`, 400, "end_offset"),
      ("05:00", "06:40", `"offset":-1e9,"end_offset":1e9`, 400, "end_offset"),
      ("05:00", "06:40", `"offset":1,"end_offset":null`, 400, "end_offset"),
      ("05:00", "06:40", `"end_offset":0`, 400, "offset"),
      ("05:00", "05:00", `"offset":0`, 400, "end"),
      ("05:00", "06:40", `"offset":"1"`, 400, "offset"),
    ]

    for (from, to, offsets, status, field) in cases {
      body = correction("2026-01-01T00:{from}Z", "2026-01-01T00:{to}Z", offsets)
      reply = technician().post(corrections_path, body)
      expect reply.status() == status
      if field is some(name) { expect reply.text_at("field") == name }
    }

    expect new_researcher("rae").get(corrections_path).int_at("items.size") == 2
    largest = correction(
      "2027-01-01T00:00:00Z",
      "2200-01-01T00:00:00Z",
      each(`"offset":8e9`, `"offset":-8e9`),
    )
    expect technician().post(corrections_path, largest.replace("2200", "2201")).status() == 400
    expect technician().post(corrections_path, largest.replace("no GPS lock", "")).status() == 400
    expect technician().post(corrections_path, largest).status() == 201
  })
}

test "of two corrections that overlap and are made at once, only one stands" with scenarios {
  with_server(() => {
    _ = new_station("WEL")
    statuses =
      simulate(only: [], () => tasks.map_index(2, i => correct("0{i}", "1{i}", i).status()))
    expect statuses.sorted() == [201, 409]
    expect technician().get(corrections_path).int_at("items.size") == 1
  })
}

test "a flagged record is served only on request, and a worse one stands in for it" with scenarios {
  with_server(() => {
    wel = new_station("WEL")
    added = technician().post("/stations/WEL/clock-flags", flag("01", "02"))
    expect upload(wel, file("card", [record("00", 100, "bad"), record("10", 10, "ok")])).status()
      == 201
    expect upload(wel, file("live", [record("06", 20, "live")])).status() == 201

    // The flag is outside this window, but the record that it touches isn't.
    path = window_path("04", "12")
    for query in ["", "&include_flagged=false"] {
      reply = technician().get("{path}{query}")
      expect reply.json_at("clock_flags.0") == added.body
        and not reply.contains(codec.base64("bad"))
      expect segments_of(reply) == [
        "04-06 clock_fault",
        "06-08 live skip 0 keep 20",
        "08-10 clock_fault",
        "10-11 ok skip 0 keep 10",
        "11-12 no_data",
      ]
    }

    asked = technician().get("{path}&include_flagged=true")
    whole: List<Text> = ["04-10 bad skip 40 keep 60", "10-11 ok skip 0 keep 10", "11-12 no_data"]
    expect segments_of(asked) == whole
    expect asked.json_at("records.0.is_flagged") == "true"
    expect asked.json_at("records.1.is_flagged") == "false"

    expect technician().delete("/stations/WEL/clock-flags/{added.text_at("id")}").status() == 204
    expect segments_of(technician().get(path)) == whole
  })
}

test "a flag covers neither a record that only touches it, nor another station" with scenarios {
  with_server(() => {
    (wel, _) = (new_station("WEL"), new_station("AKL"))
    expect upload(wel, file("live", [record("00", 10, "a"), record("02", 10, "b")])).status() == 201
    expect technician().post("/stations/WEL/clock-flags", flag("01", "02")).status() == 201
    expect technician().post("/stations/AKL/clock-flags", flag("00", "03")).status() == 201

    reply = technician().get(window_path("00", "03"))
    expect segments_of(reply)
      == ["00-01 a skip 0 keep 10", "01-02 no_data", "02-03 b skip 0 keep 10"]
    expect reply.int_at("clock_flags.size") == 1
  })
}

test "at equal quality the longer run wins, even where the window shows little of it"
    with scenarios {
  with_server(() => {
    wel = new_station("WEL")
    short = "short-{each(0..4)}"  // The file's hash varies with this, and mustn't decide.
    expect upload(wel, file("live", [record("02", 20, short)])).status() == 201
    long = [record("00", 10, "a"), record("01", 10, "b"), record("02", 10, "c")]
    expect upload(wel, file("live", long)).status() == 201

    expect segments_of(technician().get(window_path("02", "04")))
      == ["02-03 c skip 0 keep 10", "03-04 {short} skip 10 keep 10"]
  })
}

test "jitter between files makes no gap, lets in no worse source and costs no sample"
    with scenarios {
  with_server(() => {
    wel = new_station("WEL")
    if each(false, true) {
      expect upload(wel, file("live", [record("00", 30, "live")])).status() == 201
    }

    expect upload(wel, file("card", [record("00", 10, "a")])).status() == 201
    expect upload(wel, file("card", [record("01.02", 10, "late")])).status() == 201
    expect upload(wel, file("reviewed", [record("01.99", 11, "early")])).status() == 201

    expect segments_of(technician().get(window_path("00", "03"))) == [
      "00-01.02 a skip 0 keep 10",
      "01.02-01.99 late skip 0 keep 10",
      "01.99-03 early skip 0 keep 10",
    ]

    // Neither record overlaps this window, but it's still inside their run.
    expect segments_of(technician().get(window_path("01.005", "01.015")))
      == ["01.005-01.015 a skip 10 keep 0"]
  })
}

test "a record that's outranked or withheld doesn't open a hole where two others meet"
    with scenarios {
  with_server(() => {
    wel = new_station("WEL")
    expect upload(wel, file("card", [record("00", 10, "card", rate: 1)])).status() == 201
    expect upload(wel, file("live", [record("00.8", 30, "live", rate: 1)])).status() == 201
    expect technician().post("/stations/WEL/clock-flags", flag("45", "46")).status() == 201
    unserved = each(
      file("live", [record("10.4", 10, "short", rate: 1)]),
      file("card", [record("10.4", 40, "flagged", rate: 1)]),
    )
    expect upload(wel, unserved).status() == 201

    reply = technician().get(window_path("00", "25"))
    expect segments_of(reply) == ["00-10 card skip 0 keep 10", "10-25 live skip 9 keep 15"]
    expect reply.int_at("runs.size") == 1 and reply.int_at("runs.0.sample_count") == 25
  })
}

test "time that trimming leaves without a sample is a gap" with scenarios {
  with_server(() => {
    // Each record is stamped 0.04 s after the last, and outranks it before its first sample's
    // middle.
    creeping = List.filled_by(500, i => {
      record("{(i / 25).zero_pad(2)}.{(i % 25 * 4).zero_pad(2)}", 10, "{i}")
    })

    expect upload(new_station("WEL"), file("card", creeping)).status() == 201
    expect segments_of(technician().get(window_path("01", "19"))) == ["01-19 no_samples"]
    expect segments_of(technician().get(window_path("00", "20.96")))
      == ["00-19.96 no_samples", "19.96-20.96 499 skip 0 keep 10"]
  })
}

test "jitter before a withheld record is withheld too, and its flag is shown" with scenarios {
  with_server(() => {
    records = [record("00", 10, "a"), record("01.01", 10, "b"), record("01.04", 10, "c")]
    expect upload(new_station("WEL"), file("live", records)).status() == 201
    expect technician().post("/stations/WEL/clock-flags", flag("02", "03")).status() == 201

    expect segments_of(technician().get(window_path("00", "02")))
      == ["00-01 a skip 0 keep 10", "01-02 clock_fault"]
    expect technician().get(window_path("01", "01.005")).int_at("clock_flags.size") == 1
  })
}

test "a record that a clock stamped like another of its file says so, and has its own run"
    with scenarios {
  with_server(() => {
    body = file("card", [
      ten_seconds("00", "a"),
      ten_seconds("10", "b"),
      ten_seconds("10", "c"),
      ten_seconds("20", "d"),
    ])
    expect upload(new_station("WEL"), body).status() == 201
    reply = technician().get(window_path("00", "30"))
    expect reply.int_at("records.size") == 3 and reply.int_at("runs.size") == 3
    for i, position in [0, 2, 3] {
      expect reply.int_at("records.{i}.position") == position
      expect reply.json_at("records.{i}.overlaps_own_file") == "{position == 2}"
      expect reply.int_at("runs.{i}.sample_count") == 1_000
    }
  })
}

// What the last release without marks saved, once WEL had uploaded the next test's file.
const unmarked_data = embed "../testdata/before-marks/"

test "a file that was stored before there were marks gets them, whatever fails on the way"
    with scenarios {
  set_time_limit(5m)
  with_old_data(unmarked_data, has_faults: true, () => {
    wel = with_key("WEL", issue_key("station", "WEL").text_at("key"))
    whole = technician().get(window_path("00", "25"))
    expect [0, 1, 2].map(i => whole.json_at("records.{i}.overlaps_own_file"))
      == ["false", "true", "true"]
    expect [0, 1, 2].map(i => whole.int_at("runs.{i}.sample_count")) == [1_000, 500, 1_000]
    expect technician().get(window_path("11", "12")).json_at("records")
      == "[{whole.json_at("records.1")}]"

    again = upload(wel, file("card", [
      ten_seconds("00", "a"),
      ten_seconds("10", "b"),
      ten_seconds("15", "c"),
    ]))
    expect again.status() == 200 and again.text_at("id") == whole.text_at("records.0.file")

    crash_and_restart()
    expect technician().post("/stations/WEL/clock-flags", flag("24", "25")).status() == 201
    flagged = technician().get(window_path("10", "25"))
    expect segments_of(flagged) == ["10-20 b skip 0 keep 1000", "20-25 clock_fault"]
    expect flagged.json_at("records.0") == whole.json_at("records.1")
  })
}

test "a correction closes a gap at once, outlasts a crash, and can be left out or withdrawn"
    with scenarios {
  with_server(() => {
    expect upload(
      new_station("WEL"),
      file("card", [ten_seconds("00", "a"), ten_seconds("12", "b"), ten_seconds("22", "c")]),
    ).status() == 201
    path = window_path("00", "32")
    (stamped, channels) = (technician().get(path), technician().get("/stations/WEL/channels"))
    expect segments_of(stamped)[1] == "10-12 no_data"
      and stamped.json_at("clock_corrections") == "[]"

    added = correct("12", "32", -2)
    if each(false, true) { crash_and_restart() }

    whole = technician().get(path)
    expect whole.int_at("runs.size") == 1 and whole.int_at("runs.0.sample_count") == 3_000
    expect whole.text_at("runs.0.start") == at("00")
      and segments_of(whole)[3..] == ["30-32 no_data"]
    expect whole.json_at("records.0.correction") == "null"

    short = technician().get(window_path("10.5", "11"))
    expect segments_of(short) == ["10.5-11 b skip 50 keep 50"]
      and short.int_at("records.0.position") == 1
    expect ["start", "stamped_start", "correction"].map(field => short.text_at("records.0.{field}"))
      == [at("10"), at("12"), added.text_at("id")]
    expect short.json_at("clock_corrections") == "[{added.body}]"

    expect technician().get("/stations/WEL/channels").body == channels.body
    expect technician().get("{path}&corrected=false").body == stamped.body
    for status in [204, 404] {
      expect technician().delete("{corrections_path}/{added.text_at("id")}").status() == status
    }

    expect technician().get(path).body == stamped.body
  })
}

test "a clock that reset to 1970 can be corrected" with scenarios {
  with_server(() => {
    epoch = "1970-01-01T00:00:00Z"
    body = file("card", [record_stamped(epoch, 1_000, "a", rate: 100)])
    expect upload(new_station("WEL"), body).status() == 201
    that_day = correction(epoch, "1970-01-02T00:00:00Z", `"offset":1767225600`)
    expect technician().post(corrections_path, that_day).status() == 201
    if each(false, true) { crash_and_restart() }

    reply = technician().get(window_path("00", "10"))
    expect segments_of(reply) == ["00-10 a skip 0 keep 1000"]
    expect reply.text_at("records.0.start") == at("00")
      and reply.text_at("records.0.stamped_start") == epoch
    expect segments_of(technician().get(window_path("00", "10").replace("2026", "1970")))
      == ["1970-01-01T00:00:00-1970-01-01T00:00:10 no_data"]
  })
}

test "the largest offsets are accepted, and take no record out of the years allowed"
    with scenarios {
  with_server(() => {
    expect upload(new_station("WEL"), file("card", [ten_seconds("00", "a")])).status() == 201
    refusals = [
      (`"offset":8000000000.000000001`, "offset"),
      (`"offset":-8000000000.000000001`, "offset"),
      (`"offset":-8000000000,"end_offset":8000000000`, "end_offset"),
    ]

    for (offsets, field) in refusals {
      refused = technician().post(corrections_path, correction(at("00"), at("10"), offsets))
      expect refused.status() == 400 and refused.text_at("field") == field
    }

    for offset in [8_000_000_000, -8_000_000_000] {
      added = correct("00", "10", offset)
      expect added.status() == 201
      reply = technician().get(window_path("00", "10"))
      expect segments_of(reply) == ["00-10 a skip 0 keep 1000"]
      expect reply.json_at("records.0.correction") == "null"
      expect technician().delete("{corrections_path}/{added.text_at("id")}").status() == 204
    }
  })
}

// What the last release without corrections saved, once WEL had uploaded records at 0, 10 and 15.
const uncorrected_data = embed "../testdata/before-corrections/"

test "a file that was stored before there were corrections can be moved, and keeps its marks"
    with scenarios {
  with_old_data(uncorrected_data, () => {
    expect correct("15", "16", 5).status() == 201

    reply = technician().get(window_path("00", "30"))
    expect segments_of(reply)
      == ["00-10 a skip 0 keep 1000", "10-20 b skip 0 keep 1000", "20-30 c skip 0 keep 1000"]
    expect [0, 1, 2].map(i => reply.json_at("records.{i}.overlaps_own_file"))
      == ["false", "true", "true"]
    expect reply.int_at("runs.size") == 3
  })
}

// testdata/before-revisions has this file, so what it holds mustn't change.
fn original_0_to_10(revision: Str? = none) -> Text {
  file("reviewed", [ten_seconds("00", "A")], revision)
}

fn mend_1_to_6(revision: Str = "1") -> Text {
  file("reviewed", [record("01", 500, "B", rate: 100)], revision)
}

fn expect_mend_inside_original(reply: Reply) {
  expect segments_of(reply)
    == ["00-01 A skip 0 keep 100", "01-06 B skip 0 keep 500", "06-10 A skip 600 keep 400"]
  expect reply.int_at("runs.size") == 1 and reply.int_at("runs.0.sample_count") == 1_000
  expect [0, 1].map(i => reply.int_at("records.{i}.revision")) == [0, 1]
}

test "a higher revision wins however short its run, whichever arrives first" with scenarios {
  with_server(() => {
    wel = new_station("WEL")
    var files = [original_0_to_10(), mend_1_to_6()]
    if each(false, true) { files.reverse() }
    for body in files { expect upload(wel, body).status() == 201 }
    expect_mend_inside_original(technician().get(window_path("00", "10")))

    crash_and_restart()
    expect_mend_inside_original(technician().get(window_path("00", "10")))
  })
}

test "revisions may skip numbers, and arrive out of order or at once" with scenarios {
  with_server(() => {
    wel = new_station("WEL")
    files = [
      original_0_to_10(),
      mend_1_to_6(),
      file("reviewed", [record("02", 100, "C", rate: 100)], revision: "10"),
      file("reviewed", [record("02.5", 300, "D", rate: 100)], revision: "2"),
    ]

    statuses = if each(false, true) {
      simulate(only: [], () => tasks.map_index(4, i => upload(wel, files[i]).status()))
    } else {
      files.map(body => upload(wel, body).status())
    }

    expect statuses == [201, 201, 201, 201]
    expect segments_of(technician().get(window_path("00", "10"))) == [
      "00-01 A skip 0 keep 100",
      "01-02 B skip 0 keep 100",
      "02-03 C skip 0 keep 100",
      "03-05.5 D skip 50 keep 250",
      "05.5-06 B skip 450 keep 50",
      "06-10 A skip 600 keep 400",
    ]
  })
}

test "at equal revisions the longer run wins" with scenarios {
  with_server(() => {
    wel = new_station("WEL")
    for body in [original_0_to_10(revision: "3"), mend_1_to_6(revision: "3")] {
      expect upload(wel, body).status() == 201
    }

    expect segments_of(technician().get(window_path("00", "10"))) == ["00-10 A skip 0 keep 1000"]
  })
}

test "a higher revision wins where a correction puts it" with scenarios {
  with_server(() => {
    wel = new_station("WEL")
    (stamp, after) = ("2026-01-01T00:01:40Z", "2026-01-01T00:01:41Z")
    late = file("card", [record_stamped(stamp, 200, "second", rate: 100)], revision: "1")
    for body in [file("card", [ten_seconds("00", "first")]), late] {
      expect upload(wel, body).status() == 201
    }

    expect technician().post(corrections_path, correction(stamp, after, `"offset":-96`)).status()
      == 201
    path = window_path("00", "10")
    expect segments_of(technician().get(path)) == [
      "00-04 first skip 0 keep 400",
      "04-06 second skip 0 keep 200",
      "06-10 first skip 600 keep 400",
    ]
    expect segments_of(technician().get("{path}&corrected=false"))
      == ["00-10 first skip 0 keep 1000"]
  })
}

test "a revision is a whole number from 0 to 1,000,000" with scenarios {
  with_server(() => {
    wel = new_station("WEL")
    for wrong in ["-1", "1.5", `"1"`, "null", "1000001", "4294967297", "1e30", "true", "[1]"] {
      refused = upload(wel, original_0_to_10(revision: wrong))
      expect refused.status() == 400 and refused.text_at("field") == "revision"
    }

    expect upload(wel, original_0_to_10(revision: "-1")).contains("must be 0 to 1000000")
    expect technician().get("/stations/WEL/channels").int_at("items.size") == 0
    expect upload(wel, original_0_to_10(revision: "1000000")).status() == 201
    expect technician().get(window_path("00", "10")).int_at("records.0.revision") == 1_000_000
  })
}

test "the same records with another revision are another file, and 0 is the same as none"
    with scenarios {
  with_server(() => {
    wel = new_station("WEL")
    (first, zero) = (upload(wel, original_0_to_10()), upload(wel, original_0_to_10(revision: "0")))
    expect first.status() == 201 and zero.status() == 200 and zero.body == first.body

    (later, again) =
      (upload(wel, original_0_to_10(revision: "1")), upload(wel, original_0_to_10(revision: "1")))
    expect later.status() == 201 and later.text_at("id") != first.text_at("id")
    expect again.status() == 200 and again.body == later.body
    expect technician().get("/stations/WEL/channels").int_at("items.0.record_count") == 2

    reply = technician().get(window_path("00", "10"))
    expect reply.int_at("records.size") == 1 and reply.int_at("records.0.revision") == 1
    expect reply.text_at("records.0.file") == later.text_at("id")
  })
}

test "each revision counts toward the quota" with scenarios {
  with_quota(514, () => {
    wel = new_station("WEL")
    expect ["0", "1", "2", "1"].map(
      revision => upload(wel, original_0_to_10(revision: revision)).status()
    ) == [201, 201, 409, 200]
  })
}

// What the last release without revisions saved, once WEL had uploaded the original, and the id it
// gave.
const unrevised_data = embed "../testdata/before-revisions/"
const unrevised_id = "3fff343f908d0cfb2113358e956eed01fc99d5196f556842766ed389e74569c3"

test "a file that was stored before there were revisions keeps its id, and can be mended"
    with scenarios {
  with_old_data(unrevised_data, () => {
    wel = with_key("WEL", issue_key("station", "WEL").text_at("key"))
    again = upload(wel, original_0_to_10())
    expect again.status() == 200 and again.text_at("id") == unrevised_id

    expect upload(wel, mend_1_to_6()).status() == 201
    expect_mend_inside_original(technician().get(window_path("00", "10")))

    crash_and_restart()
    expect_mend_inside_original(technician().get(window_path("00", "10")))
  })
}

test "a window that's read during an upload and a correction shows each whole or not at all"
    with scenarios {
  with_server(() => {
    wel = new_station("WEL")
    replies = simulate(only: [], () => tasks.map_index(3, i => match i {
      0 => upload(wel, two_records(0))
      1 => correct("00", "02", -1)
      else => technician().get(window_path("00", "01"))
    }))

    served = if replies[2].int_at("clock_corrections.size") == 1 { "second-0" } else { "first-0" }
    seen = segments_of(replies[2])
    expect seen == ["00-01 no_data"] or seen == ["00-01 {served} skip 0 keep 10"]
    expect segments_of(technician().get(window_path("00", "01")))
      == ["00-01 second-0 skip 0 keep 10"]
  })
}

test "a station's channels are listed with the time that they reach over" with scenarios {
  with_server(() => {
    expect technician().get("/stations/WEL/channels").status() == 404
    wel = new_station("WEL")
    north = record("30", 10, "n", channel: "HHN")
    expect upload(wel, file("live", [record("05", 10, "a"), north, record("08", 10, "b")])).status()
      == 201
    expect upload(wel, file("card", [record("02", 10, "c")])).status() == 201

    first = technician().get("/stations/WEL/channels?limit=1")
    expect first.int_at("items.size") == 1 and first.text_at("items.0.code") == "HHN"
    expect technician().get("/stations/WEL/channels?from={first.text_at("next")}").json_at("items")
      == `[{"code":"HHZ","start":"2026-01-01T00:00:02Z","end":"2026-01-01T00:00:09Z","record_count":3}]`
  })
}

test "uploads at the same time can't take a station past its quota" with scenarios {
  with_quota(514, () => {
    (wel, akl) = (new_station("WEL"), new_station("AKL"))
    bodies = List.filled_by(3, i => file("live", [record("0{i}", 10, "a")]))  // 257 bytes each
    statuses = simulate(only: [], () => tasks.map_index(3, i => upload(wel, bodies[i]).status()))
    expect statuses.sorted() == [201, 201, 409]

    // A file that's already stored takes no more room, and other stations have their own.
    expect bodies.map(body => upload(wel, body).status()).sorted() == [200, 200, 409]
    expect upload(akl, bodies[0]).status() == 201
  })
}

// The second of two records tells whether a file was saved in part.
fn two_records(i: Int) -> Text {
  file("live", [record("{i}0", 10, "first-{i}"), record("{i}1", 10, "second-{i}")])
}

// This runs many times, each with a different crash, power loss, full disk or failed sync.
test "whatever fails, a file is kept whole or not at all, and kept if it was acknowledged"
    with scenarios {
  set_time_limit(5m)
  with_server(() => {
    wel = new_station("WEL")
    replies = simulate(() => tasks.map_index(2, i => upload(wel, two_records(i))))

    for i, reply in replies {
      path = window_path("{i}0", "{i}2")
      whole = ["{i}0-{i}1 first-{i} skip 0 keep 10", "{i}1-{i}2 second-{i} skip 0 keep 10"]
      is_kept = segments_of(technician().get(path)) == whole
      if not is_kept {
        expect reply.end is not :status(201)
        expect segments_of(technician().get(path)) == ["{i}0-{i}2 no_data"]
      }

      expect upload(wel, two_records(i)).status() == if is_kept { 200 } else { 201 }
      expect segments_of(technician().get(path)) == whole
    }

    expect technician().get("/stations/WEL/channels").int_at("items.0.record_count") == 4
  })
}

test "a window that's read during an upload and a flag shows each whole or not at all"
    with scenarios {
  with_server(() => {
    wel = new_station("WEL")
    replies = simulate(only: [], () => tasks.map_index(3, i => match i {
      0 => upload(wel, two_records(0))
      1 => technician().post("/stations/WEL/clock-flags", flag("00", "01"))
      else => technician().get(window_path("00", "02"))
    }))

    seen = segments_of(replies[2])
    is_flagged = replies[2].int_at("clock_flags.size") == 1
    first = if is_flagged { "00-01 clock_fault" } else { "00-01 first-0 skip 0 keep 10" }
    expect seen == ["00-02 no_data"] or seen == [first, "01-02 second-0 skip 0 keep 10"]
  })
}

test "an upload that's still arriving when its key is revoked isn't stored" with scenarios {
  with_server(() => {
    _ = new_station("WEL")
    issued = issue_key("station", "WEL")
    slow = with_key("WEL", issued.text_at("key")).with_slow_body(10s)
    statuses = tasks.map_index(2, i => {
      if i == 0 { return upload(slow, two_records(0)).status() }
      wait(5s)
      technician().delete("/keys/{issued.text_at("id")}").status()
    })

    expect statuses == [401, 204]
    expect segments_of(technician().get(window_path("00", "02"))) == ["00-02 no_data"]
  })
}

fn upload_drawn(station: TestClient, drawn: File) -> Reply {
  records = drawn.records.map(sent => {
    record_stamped("{time_at(sent.start)}", sent.count, sent.payload, sent.rate(), sent.channel)
  })

  revision = "{drawn.revision}"
  upload(
    station,
    file(drawn.quality(), records, if drawn.revision == 0 { none } else { revision[..] }),
  )
}

fn flag_drawn(fault: Fault) -> Reply {
  period = json.object().put("start", time_at(fault.start)).put("end", time_at(fault.end))
  technician().post("/stations/WEL/clock-flags", period.put("reason", "drift").finish())
}

fn correct_drawn(shift: Shift) -> Reply {
  offset = "\"offset\":{F64(shift.offset) / 10.0}"
  technician()
    .post(corrections_path, correction("{time_at(shift.start)}", "{time_at(shift.end)}", offset))
}

fn path_of(asked: Question) -> Text {
  "/stations/WEL/channels/HHZ/window?start={time_at(asked.start)}&end={time_at(asked.end)}"
    + (if asked.include_flagged { "&include_flagged=true" } else { "" })
    + if asked.corrected { "" } else { "&corrected=false" }
}

test "the server agrees with the plain model after each upload, flag, withdrawal and crash" (
  seed: u64,
) with scenarios {
  set_time_limit(5m)
  with_server(() => {
    (wel, rae) = (new_station("WEL"), new_researcher("rae"))
    var rng = random.new(seed), plain = Model {}
    for _ in 0..17 {
      match rng.below(14) {
        0..=5 => {
          drawn = plain.draw_file(edit rng)
          is_new = not plain.files.any(known => File { ..known, id: "" } == drawn)
          reply = upload_drawn(wel, drawn)
          expect reply.status() == if is_new { 201 } else { 200 }
          if is_new { plain.files.push(File { ..drawn, id: reply.text_at("id") }) }
        }
        6 | 7 => {
          drawn = model.draw_fault(edit rng)
          plain.faults.push(Fault { ..drawn, id: flag_drawn(drawn).text_at("id") })
        }
        8 => if plain.faults.pop() is some(fault) {
          expect technician().delete("/stations/WEL/clock-flags/{fault.id}").status() == 204
        }
        9..=11 => {
          drawn = plain.draw_shift(edit rng)
          is_free = not plain.shifts.any(other => other.touches(drawn.start, drawn.end))
          reply = correct_drawn(drawn)
          expect reply.status() == if is_free { 201 } else { 409 }
          if is_free {
            plain.shifts.push(Shift { ..drawn, id: reply.text_at("id") })
          }
        }
        12 => if not plain.shifts.is_empty() {
          shift = plain.shifts.remove(rng.below(plain.shifts.size))
          expect technician().delete("{corrections_path}/{shift.id}").status() == 204
        }
        else => crash_and_restart()
      }

      plain.check(plain.draw_question(edit rng), asked => rae.get(path_of(asked)).body)
    }
  })
}

// Takes each route through a request that works, for the search to vary.
fn set_up_station(name: Str) -> Customer {
  code = name.upper_ascii()
  (station, researcher) = (new_station(code), new_researcher(name))
  _ = upload(station, two_records(0))
  _ = technician().post("/stations/{code}/clock-flags", flag("00", "01"))
  drift = correction(at("01"), at("02"), `"offset":0.5,"end_offset":0.501`)
  _ = technician().post("/stations/{code}/clock-corrections", drift)
  _ = researcher.get(window_path("00", "02").replace("WEL", code))
  Customer { people: [technician(), researcher, station] }
}

test "no sequence of requests breaks a rule or panics" (seed: request_search.Seed) with scenarios {
  set_time_limit(5m)
  request_search.run(with_server, seed, set_up_station)
}

test "a window ignores a parameter that it doesn't know, and refuses one that's given twice"
    with scenarios {
  with_server(() => {
    expect upload(new_station("WEL"), file("card", [ten_seconds("00", "a")])).status() == 201
    expect correct("00", "10", 2).status() == 201

    misspelt = technician().get("{window_path("00", "12")}&corected=false")
    expect misspelt.status() == 200
    expect segments_of(misspelt) == ["00-02 no_data", "02-12 a skip 0 keep 1000"]

    repeated = technician().get("{window_path("00", "12")}&corrected=false&corrected=true")
    expect repeated.status() == 400 and repeated.text_at("field") == "corrected"
  })
}

test "a file is the same however its times are spelled" with scenarios {
  with_server(() => {
    wel = new_station("WEL")
    first = upload(wel, file("card", [ten_seconds("00", "a")]))
    expect first.status() == 201

    spellings: List<Text> = [
      "2025-12-31T23:59:60Z", "2026-01-01T13:00:00+13:00", "2026-01-01T00:00:00.0000000009Z",
    ]
    for spelling in spellings {
      again = upload(wel, file("card", [record_stamped(spelling, 1_000, "a", rate: 100)]))
      expect again.status() == 200 and again.text_at("id") == first.text_at("id")
    }
  })
}

test "a flag's reason has 1 to 500 bytes" with scenarios {
  with_server(() => {
    _ = new_station("WEL")
    (path, longest) = ("/stations/WEL/clock-flags", "é".repeat(250))
    expect technician().post(path, flag("00", "01", longest)).status() == 201
    for reason in ["{longest}a", ""] {
      refused = technician().post(path, flag("00", "01", reason))
      expect refused.status() == 400 and refused.text_at("field") == "reason"
    }
  })
}

test "a page of the list of flags has a limit of 1 to 1,000" with scenarios {
  with_server(() => {
    _ = new_station("WEL")
    expect technician().get("/stations/WEL/clock-flags?limit=1000").status() == 200
    for limit in [0, 1_001] {
      refused = technician().get("/stations/WEL/clock-flags?limit={limit}")
      expect refused.status() == 400 and refused.text_at("field") == "limit"
    }
  })
}

test "a key outlasts the technician who issued it, until another revokes it" with scenarios {
  with_server(() => {
    expect technician().post("/stations", `{"code":"WEL"}`).status() == 201
    issued = issue_key("station", "WEL")
    start(["TECHNICIANS=uma:another-technicians-token"])
    (wel, uma) =
      (with_key("WEL", issued.text_at("key")), with_key("uma", "another-technicians-token"))

    expect technician().get("/keys").status() == 401
    expect upload(wel, file("card", [ten_seconds("00", "a")])).status() == 201
    expect uma.get("/keys").text_at("items.0.issued_by") == "tess"

    expect uma.delete("/keys/{issued.text_at("id")}").status() == 204
    expect upload(wel, file("card", [ten_seconds("10", "b")])).status() == 401
  })
}
