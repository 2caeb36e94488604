// Scenes of flagging a clock.
import codec
import tasks
import server/scenarios
import ./client {
  file, flag, new_station, record, segments_of, technician, two_records, upload, window_path,
}
import ../main { with_server }

test "a flag is listed under its station until it's withdrawn" with scenarios {
  with_server(() => {
    expect technician().post("/stations/WEL/clock-flags", flag("00", "01")).status() == 404
    (_, _) = (new_station("WEL"), new_station("AKL"))
    expect technician().post("/stations/WEL/clock-flags", flag("01", "01")).status() == 400

    added = technician().post("/stations/WEL/clock-flags", flag("00", "01"))
    expect added.status() == 201 and added.text_at("flagged_by") == "tess"
    expect technician().get("/stations/WEL/clock-flags").json_at("items.0") == added.body
    expect technician().get("/stations/AKL/clock-flags").int_at("items.size") == 0

    id = added.text_at("id")
    expect technician().delete("/stations/AKL/clock-flags/{id}").status() == 404
    expect technician().delete("/stations/WEL/clock-flags/{id}").status() == 204
    expect technician().get("/stations/WEL/clock-flags").int_at("items.size") == 0
  })
}

test "a flag's reason has 1 to 500 bytes" with scenarios {
  with_server(() => {
    _ = new_station("WEL")
    (path, longest) = ("/stations/WEL/clock-flags", "é".repeat(250))
    expect technician().post(path, flag("00", "01", longest)).status() == 201
    for reason in ["{longest}a", ""] {
      refused = technician().post(path, flag("00", "01", reason))
      expect refused.status() == 400 and refused.text_at("field") == "reason"
    }
  })
}

test "a page of the list of flags has a limit of 1 to 1,000" with scenarios {
  with_server(() => {
    _ = new_station("WEL")
    expect technician().get("/stations/WEL/clock-flags?limit=1000").status() == 200
    for limit in [0, 1_001] {
      refused = technician().get("/stations/WEL/clock-flags?limit={limit}")
      expect refused.status() == 400 and refused.text_at("field") == "limit"
    }
  })
}

test "a flagged record is served only on request, and a worse one stands in for it" with scenarios {
  with_server(() => {
    wel = new_station("WEL")
    added = technician().post("/stations/WEL/clock-flags", flag("01", "02"))
    expect upload(wel, file("card", [record("00", 100, "bad"), record("10", 10, "ok")])).status()
      == 201
    expect upload(wel, file("live", [record("06", 20, "live")])).status() == 201

    // The flag is outside this window, but the record that it touches isn't.
    path = window_path("04", "12")
    for query in ["", "&include_flagged=false"] {
      reply = technician().get("{path}{query}")
      expect reply.json_at("clock_flags.0") == added.body
        and not reply.contains(codec.base64("bad"))
      expect segments_of(reply) == [
        "04-06 clock_fault",
        "06-08 live skip 0 keep 20",
        "08-10 clock_fault",
        "10-11 ok skip 0 keep 10",
        "11-12 no_data",
      ]
    }

    asked = technician().get("{path}&include_flagged=true")
    whole: List<Text> = ["04-10 bad skip 40 keep 60", "10-11 ok skip 0 keep 10", "11-12 no_data"]
    expect segments_of(asked) == whole
    expect asked.json_at("records.0.is_flagged") == "true"
    expect asked.json_at("records.1.is_flagged") == "false"

    expect technician().delete("/stations/WEL/clock-flags/{added.text_at("id")}").status() == 204
    expect segments_of(technician().get(path)) == whole
  })
}

test "a flag covers neither a record that only touches it, nor another station" with scenarios {
  with_server(() => {
    (wel, _) = (new_station("WEL"), new_station("AKL"))
    expect upload(wel, file("live", [record("00", 10, "a"), record("02", 10, "b")])).status() == 201
    expect technician().post("/stations/WEL/clock-flags", flag("01", "02")).status() == 201
    expect technician().post("/stations/AKL/clock-flags", flag("00", "03")).status() == 201

    reply = technician().get(window_path("00", "03"))
    expect segments_of(reply)
      == ["00-01 a skip 0 keep 10", "01-02 no_data", "02-03 b skip 0 keep 10"]
    expect reply.int_at("clock_flags.size") == 1
  })
}

test "jitter before a withheld record is withheld too, and its flag is shown" with scenarios {
  with_server(() => {
    records = [record("00", 10, "a"), record("01.01", 10, "b"), record("01.04", 10, "c")]
    expect upload(new_station("WEL"), file("live", records)).status() == 201
    expect technician().post("/stations/WEL/clock-flags", flag("02", "03")).status() == 201

    expect segments_of(technician().get(window_path("00", "02")))
      == ["00-01 a skip 0 keep 10", "01-02 clock_fault"]
    expect technician().get(window_path("01", "01.005")).int_at("clock_flags.size") == 1
  })
}

test "a window that's read during an upload and a flag shows each whole or not at all"
    with scenarios {
  with_server(() => {
    wel = new_station("WEL")
    replies = simulate(only: [], () => tasks.map_index(3, i => match i {
      0 => upload(wel, two_records(0))
      1 => technician().post("/stations/WEL/clock-flags", flag("00", "01"))
      else => technician().get(window_path("00", "02"))
    }))

    seen = segments_of(replies[2])
    is_flagged = replies[2].int_at("clock_flags.size") == 1
    first = if is_flagged { "00-01 clock_fault" } else { "00-01 first-0 skip 0 keep 10" }
    expect seen == ["00-02 no_data"] or seen == [first, "01-02 second-0 skip 0 keep 10"]
  })
}
