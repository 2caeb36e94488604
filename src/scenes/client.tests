// What the scenes in this folder send to the server, and how they read its replies. Each scene runs
// the real server on a simulated network, disk and clock, by way of a helper in main.tests.
import codec
import json
import server/scenarios { Reply, TestClient, as_user, kill, start }
import ../timing { Rate }

pub const technician_token = "a-technicians-long-token"

pub fn crash_and_restart() {
  kill()
  start([])
}

pub fn with_key(name: Str, key: Str) -> TestClient {
  as_user(name).with_header("authorization", "Bearer {key}")
}

pub fn technician() -> TestClient { with_key("tess", technician_token) }

pub fn issue_key(kind: Str, name: Str) -> Reply {
  technician().post("/keys", json.object().object("holder", json.object().put(kind, name)).finish())
}

pub fn new_researcher(name: Str) -> TestClient {
  with_key(name, issue_key("researcher", name).text_at("key"))
}

pub fn new_station(code: Str) -> TestClient {
  expect technician().post("/stations", json.object().put("code", code).finish()).status() == 201
  with_key(code, issue_key("station", code).text_at("key"))
}

// A time in the first minute of 2026.
pub fn at(seconds: Str) -> Text { "2026-01-01T00:00:{seconds}Z" }

pub fn record_stamped(
  stamp: Str,
  sample_count: Int,
  payload: [u8],
  rate: Rate = 10,
  channel: Str = "HHZ",
) -> Text {
  "\{\"channel\":\"{channel}\",\"start\":\"{stamp}\",\"sample_count\":{sample_count},"
    + "\"rate\":{rate.text().without_trailing_zeros()},\"payload\":\"{codec.base64(payload)}\"}"
}

// `start` is in seconds, as for `at`.
pub fn record(
  start: Str,
  sample_count: Int,
  payload: [u8],
  rate: Rate = 10,
  channel: Str = "HHZ",
) -> Text {
  record_stamped(at(start), sample_count, payload, rate, channel)
}

// A record of 1,000 samples.
pub fn ten_seconds(start: Str, payload: Str) -> Text { record(start, 1_000, payload, rate: 100) }

// Any `revision` is written into the JSON as it is.
pub fn file(quality: Str, records: [Text], revision: Str? = none) -> Text {
  field = if revision is some(number) { "\"revision\":{number}," } else { "" }
  "\{\"quality\":\"{quality}\",{field}\"records\":[{records.join(",")}]}"
}

// The second of two records tells whether a file was saved in part.
pub fn two_records(i: Int) -> Text {
  file("live", [record("{i}0", 10, "first-{i}"), record("{i}1", 10, "second-{i}")])
}

pub fn upload(station: TestClient, body: Str) -> Reply {
  station.post("/stations/{station.name}/files", body)
}

pub fn flag(start: Str, end: Str, reason: Str = "no GPS lock") -> Text {
  json.object().put("start", at(start)).put("end", at(end)).put("reason", reason).finish()
}

pub const corrections_path = "/stations/WEL/clock-corrections"

// `offsets` is written into the JSON as it is.
pub fn correction(start: Str, end: Str, offsets: Str) -> Text {
  "\{\"start\":\"{start}\",\"end\":\"{end}\",{offsets},\"reason\":\"no GPS lock\"}"
}

pub fn correct(start: Str, end: Str, offset: Int) -> Reply {
  technician().post(corrections_path, correction(at(start), at(end), "\"offset\":{offset}"))
}

pub fn window_path(start: Str, end: Str) -> Text {
  "/stations/WEL/channels/HHZ/window?start={at(start)}&end={at(end)}"
}

// Describes each segment in a line, with its record's payload standing for the record.
pub fn segments_of(reply: Reply) -> List<Text> {
  List.filled_by(reply.int_at("segments.size"), i => {
    (start, end) = (reply.text_at("segments.{i}.start"), reply.text_at("segments.{i}.end"))
    span = "{start}-{end}".replace("2026-01-01T00:00:", "").replace("Z", "")
    if reply.text_at("segments.{i}.type") == "gap" {
      return "{span} {reply.text_at("segments.{i}.reason")}"
    }

    encoded = reply.text_at("records.{reply.int_at("segments.{i}.record")}.payload")
    payload = codec.from_base64(encoded) else panic("a payload is base64")
    (skip, keep) = (reply.int_at("segments.{i}.skip"), reply.int_at("segments.{i}.keep"))
    "{span} {payload.utf8_lossy()} skip {skip} keep {keep}"
  })
}
