// Scenes of correcting a clock.
import tasks
import server/scenarios
import ./client {
  at, correct, correction, corrections_path, crash_and_restart, file, new_researcher, new_station,
  record_stamped, segments_of, technician, ten_seconds, two_records, upload, window_path,
}
import ../main { with_server }

test "a correction is listed under its station until it's withdrawn" with scenarios {
  with_server(() => {
    expect correct("00", "01", 1).status() == 404
      and technician().get(corrections_path).status() == 404
    (_, _) = (new_station("WEL"), new_station("AKL"))

    (added, later) = (correct("12", "32", -2), correct("00", "12", 0))
    expect added.status() == 201 and added.text_at("corrected_at").starts_with("2027-")
    expect ["start", "end", "reason", "corrected_by"].map(field => added.text_at(field))
      == [at("12"), at("32"), "no GPS lock", "tess"]
    expect added.json_at("offset") == "-2.000000000"
      and added.json_at("end_offset") == "-2.000000000"

    first = technician().get("{corrections_path}?limit=1")
    expect first.json_at("items") == "[{added.body}]"
    expect technician().get("{corrections_path}?from={first.text_at("next")}").json_at("items")
      == "[{later.body}]"

    elsewhere = corrections_path.replace("WEL", "AKL")
    expect technician().get(elsewhere).int_at("items.size") == 0
    expect technician().post(elsewhere, correction(at("12"), at("32"), `"offset":1`)).status()
      == 201

    id = added.text_at("id")
    expect technician().delete("{elsewhere}/{id}").status() == 404
    expect technician().delete("{corrections_path}/{id}").status() == 204
    expect technician().get(corrections_path).json_at("items") == "[{later.body}]"
    expect correct("12", "32", -3).status() == 201
  })
}

test "a correction needs offsets within the limits, and a period of its own" with scenarios {
  with_server(() => {
    _ = new_station("WEL")
    cases: List<(Str, Str, Str, Int, Str?)> = [
      ("00:00", "01:40", `"offset":0,"end_offset":0.100000001`, 400, "end_offset"),
      ("00:00", "01:40", `"offset":0,"end_offset":-0.100000001`, 400, "end_offset"),
      ("00:00", "01:40", `"offset":0,"end_offset":0.1`, 201, none),
      ("01:39", "03:20", `"offset":0`, 409, none),
      ("01:40", "03:20", `"offset":0`, 201, none),
      ("00:10", "00:20", `"offset":0`, 409, none),
      ("05:00", "06:40", `"offset":8000000001`, 400, "offset"),
      ("05:00", "06:40", `"offset":0.0000000001`, 400, "offset"),
      ("05:00", "06:40", `"offset":1e-10`, 400, "offset"),
      ("05:00", "06:40", `"offset":-8e9,"end_offset":-8000000000.000000001`, 400, "end_offset"),
      ("05:00", "06:40", `"offset":-1e9,"end_offset":1e9`, 400, "end_offset"),
      ("05:00", "06:40", `"offset":1,"end_offset":null`, 400, "end_offset"),
      ("05:00", "06:40", `"end_offset":0`, 400, "offset"),
      ("05:00", "05:00", `"offset":0`, 400, "end"),
      ("05:00", "06:40", `"offset":"1"`, 400, "offset"),
    ]

    for (from, to, offsets, status, field) in cases {
      body = correction("2026-01-01T00:{from}Z", "2026-01-01T00:{to}Z", offsets)
      reply = technician().post(corrections_path, body)
      expect reply.status() == status
      if field is some(name) { expect reply.text_at("field") == name }
    }

    expect new_researcher("rae").get(corrections_path).int_at("items.size") == 2
    largest = correction(
      "2027-01-01T00:00:00Z",
      "2200-01-01T00:00:00Z",
      each(`"offset":8e9`, `"offset":-8e9`),
    )
    expect technician().post(corrections_path, largest.replace("2200", "2201")).status() == 400
    expect technician().post(corrections_path, largest.replace("no GPS lock", "")).status() == 400
    expect technician().post(corrections_path, largest).status() == 201
  })
}

test "of two corrections that overlap and are made at once, only one stands" with scenarios {
  with_server(() => {
    _ = new_station("WEL")
    statuses =
      simulate(only: [], () => tasks.map_index(2, i => correct("0{i}", "1{i}", i).status()))
    expect statuses.sorted() == [201, 409]
    expect technician().get(corrections_path).int_at("items.size") == 1
  })
}

test "a correction closes a gap at once, outlasts a crash, and can be left out or withdrawn"
    with scenarios {
  with_server(() => {
    expect upload(
      new_station("WEL"),
      file("card", [ten_seconds("00", "a"), ten_seconds("12", "b"), ten_seconds("22", "c")]),
    ).status() == 201
    path = window_path("00", "32")
    (stamped, channels) = (technician().get(path), technician().get("/stations/WEL/channels"))
    expect segments_of(stamped)[1] == "10-12 no_data"
      and stamped.json_at("clock_corrections") == "[]"

    added = correct("12", "32", -2)
    if each(false, true) { crash_and_restart() }

    whole = technician().get(path)
    expect whole.int_at("runs.size") == 1 and whole.int_at("runs.0.sample_count") == 3_000
    expect whole.text_at("runs.0.start") == at("00")
      and segments_of(whole)[3..] == ["30-32 no_data"]
    expect whole.json_at("records.0.correction") == "null"

    short = technician().get(window_path("10.5", "11"))
    expect segments_of(short) == ["10.5-11 b skip 50 keep 50"]
      and short.int_at("records.0.position") == 1
    expect ["start", "stamped_start", "correction"].map(field => short.text_at("records.0.{field}"))
      == [at("10"), at("12"), added.text_at("id")]
    expect short.json_at("clock_corrections") == "[{added.body}]"

    expect technician().get("/stations/WEL/channels").body == channels.body
    expect technician().get("{path}&corrected=false").body == stamped.body
    for status in [204, 404] {
      expect technician().delete("{corrections_path}/{added.text_at("id")}").status() == status
    }

    expect technician().get(path).body == stamped.body
  })
}

test "a clock that reset to 1970 can be corrected" with scenarios {
  with_server(() => {
    epoch = "1970-01-01T00:00:00Z"
    body = file("card", [record_stamped(epoch, 1_000, "a", rate: 100)])
    expect upload(new_station("WEL"), body).status() == 201
    that_day = correction(epoch, "1970-01-02T00:00:00Z", `"offset":1767225600`)
    expect technician().post(corrections_path, that_day).status() == 201
    if each(false, true) { crash_and_restart() }

    reply = technician().get(window_path("00", "10"))
    expect segments_of(reply) == ["00-10 a skip 0 keep 1000"]
    expect reply.text_at("records.0.start") == at("00")
      and reply.text_at("records.0.stamped_start") == epoch
    expect segments_of(technician().get(window_path("00", "10").replace("2026", "1970")))
      == ["1970-01-01T00:00:00-1970-01-01T00:00:10 no_data"]
  })
}

test "the largest offsets are accepted, and take no record out of the years allowed"
    with scenarios {
  with_server(() => {
    expect upload(new_station("WEL"), file("card", [ten_seconds("00", "a")])).status() == 201
    refusals = [
      (`"offset":8000000000.000000001`, "offset"),
      (`"offset":-8000000000.000000001`, "offset"),
      (`"offset":-8000000000,"end_offset":8000000000`, "end_offset"),
    ]

    for (offsets, field) in refusals {
      refused = technician().post(corrections_path, correction(at("00"), at("10"), offsets))
      expect refused.status() == 400 and refused.text_at("field") == field
    }

    for offset in [8_000_000_000, -8_000_000_000] {
      added = correct("00", "10", offset)
      expect added.status() == 201
      reply = technician().get(window_path("00", "10"))
      expect segments_of(reply) == ["00-10 a skip 0 keep 1000"]
      expect reply.json_at("records.0.correction") == "null"
      expect technician().delete("{corrections_path}/{added.text_at("id")}").status() == 204
    }
  })
}

test "a window that's read during an upload and a correction shows each whole or not at all"
    with scenarios {
  with_server(() => {
    wel = new_station("WEL")
    replies = simulate(only: [], () => tasks.map_index(3, i => match i {
      0 => upload(wel, two_records(0))
      1 => correct("00", "02", -1)
      else => technician().get(window_path("00", "01"))
    }))

    served = if replies[2].int_at("clock_corrections.size") == 1 { "second-0" } else { "first-0" }
    seen = segments_of(replies[2])
    expect seen == ["00-01 no_data"] or seen == ["00-01 {served} skip 0 keep 10"]
    expect segments_of(technician().get(window_path("00", "01")))
      == ["00-01 second-0 skip 0 keep 10"]
  })
}
