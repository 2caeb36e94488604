// Scenes of asking for a window, and of which records serve it.
import codec
import server/scenarios
import ./client {
  at, correct, file, flag, new_researcher, new_station, record, segments_of, technician,
  ten_seconds, upload, window_path,
}
import ../main { with_server }

test "a window needs a registered station, and a start before its end" with scenarios {
  with_server(() => {
    expect technician().get(window_path("00", "01")).status() == 404
    _ = new_station("WEL")
    expect segments_of(technician().get(window_path("00", "01"))) == ["00-01 no_data"]
    for path in [window_path("01", "01"), window_path("02", "01"), window_path("00", "xx")] {
      expect technician().get(path).status() == 400
    }

    expect technician().get(window_path("00", "01").replace("2026", "2200")).status() == 400
  })
}

test "a window ignores a parameter that it doesn't know, and refuses one that's given twice"
    with scenarios {
  with_server(() => {
    expect upload(new_station("WEL"), file("card", [ten_seconds("00", "a")])).status() == 201
    expect correct("00", "10", 2).status() == 201

    misspelt = technician().get("{window_path("00", "12")}&corected=false")
    expect misspelt.status() == 200
    expect segments_of(misspelt) == ["00-02 no_data", "02-12 a skip 0 keep 1000"]

    repeated = technician().get("{window_path("00", "12")}&corrected=false&corrected=true")
    expect repeated.status() == 400 and repeated.text_at("field") == "corrected"
  })
}

test "a record comes back as it was sent, and only for its own channel" with scenarios {
  with_server(() => {
    every_byte = List.filled_by(256, i => u8(i))
    sent = record("00.000000001", 10, every_byte)
    other_channel = record("00", 50, "b", channel: "HHZ2")
    id = upload(new_station("WEL"), file("card", [other_channel, sent])).text_at("id")
    expect upload(new_station("WEL2"), file("reviewed", [record("00", 50, "c")])).status() == 201

    expect technician().get(window_path("00", "05")).json_at("records")
      == `[{"file":"ID","position":1,"quality":"card","revision":0,`.replace("ID", id)
        + `"start":"2026-01-01T00:00:00.000000001Z",`
        + `"stamped_start":"2026-01-01T00:00:00.000000001Z","correction":null,`
        + `"sample_count":10,"rate":10.000000000,"is_flagged":false,"overlaps_own_file":false,`
        + `"payload":"BYTES"}]`.replace("BYTES", codec.base64(every_byte))
  })
}

test "a card wins where it overlaps live data, whichever arrives first" with scenarios {
  with_server(() => {
    wel = new_station("WEL")
    var files = [
      file("live", [record("00", 100, "live-1"), record("15", 50, "live-2")]),
      file("card", [record("03", 40, "card")]),
    ]

    if each(false, true) { files.reverse() }
    for body in files { expect upload(wel, body).status() == 201 }

    reply = new_researcher("rae").get(window_path("01", "30"))
    expect reply.json_at("next") == "null" and reply.text_at("end") == at("30")
    expect reply.int_at("records.size") == 3 and reply.int_at("runs.size") == 2
    expect reply.json_at("runs.0")
      == `{"start":"2026-01-01T00:00:01Z","end":"2026-01-01T00:00:10Z","rate":10.000000000,`
        + `"sample_count":90,"segments":[0,1,2]}`
    expect segments_of(reply) == [
      "01-03 live-1 skip 10 keep 20",
      "03-07 card skip 0 keep 40",
      "07-10 live-1 skip 70 keep 30",
      "10-15 no_data",
      "15-20 live-2 skip 0 keep 50",
      "20-30 no_data",
    ]
  })
}

test "at equal quality the longer chain wins, even where the window shows little of it"
    with scenarios {
  with_server(() => {
    wel = new_station("WEL")
    short = "short-{each(0..4)}"  // The file's hash varies with this, and mustn't decide.
    expect upload(wel, file("live", [record("02", 20, short)])).status() == 201
    long = [record("00", 10, "a"), record("01", 10, "b"), record("02", 10, "c")]
    expect upload(wel, file("live", long)).status() == 201

    expect segments_of(technician().get(window_path("02", "04")))
      == ["02-03 c skip 0 keep 10", "03-04 {short} skip 10 keep 10"]
  })
}

test "jitter between files makes no gap, lets in no worse source and costs no sample"
    with scenarios {
  with_server(() => {
    wel = new_station("WEL")
    if each(false, true) {
      expect upload(wel, file("live", [record("00", 30, "live")])).status() == 201
    }

    expect upload(wel, file("card", [record("00", 10, "a")])).status() == 201
    expect upload(wel, file("card", [record("01.02", 10, "late")])).status() == 201
    expect upload(wel, file("reviewed", [record("01.99", 11, "early")])).status() == 201

    expect segments_of(technician().get(window_path("00", "03"))) == [
      "00-01.02 a skip 0 keep 10",
      "01.02-01.99 late skip 0 keep 10",
      "01.99-03 early skip 0 keep 10",
    ]

    // Neither record overlaps this window, but it's still inside their run.
    expect segments_of(technician().get(window_path("01.005", "01.015")))
      == ["01.005-01.015 a skip 10 keep 0"]
  })
}

test "a record that's outranked or withheld doesn't open a hole where two others meet"
    with scenarios {
  with_server(() => {
    wel = new_station("WEL")
    expect upload(wel, file("card", [record("00", 10, "card", rate: 1)])).status() == 201
    expect upload(wel, file("live", [record("00.8", 30, "live", rate: 1)])).status() == 201
    expect technician().post("/stations/WEL/clock-flags", flag("45", "46")).status() == 201
    unserved = each(
      file("live", [record("10.4", 10, "short", rate: 1)]),
      file("card", [record("10.4", 40, "flagged", rate: 1)]),
    )
    expect upload(wel, unserved).status() == 201

    reply = technician().get(window_path("00", "25"))
    expect segments_of(reply) == ["00-10 card skip 0 keep 10", "10-25 live skip 9 keep 15"]
    expect reply.int_at("runs.size") == 1 and reply.int_at("runs.0.sample_count") == 25
  })
}

test "time that trimming leaves without a sample is a gap" with scenarios {
  with_server(() => {
    // Each record is stamped 0.04 s after the last, and outranks it before its first sample's
    // middle.
    creeping = List.filled_by(500, i => {
      record("{(i / 25).zero_pad(2)}.{(i % 25 * 4).zero_pad(2)}", 10, "{i}")
    })

    expect upload(new_station("WEL"), file("card", creeping)).status() == 201
    expect segments_of(technician().get(window_path("01", "19"))) == ["01-19 no_samples"]
    expect segments_of(technician().get(window_path("00", "20.96")))
      == ["00-19.96 no_samples", "19.96-20.96 499 skip 0 keep 10"]
  })
}

test "a record that a clock stamped like another of its file says so, and has its own run"
    with scenarios {
  with_server(() => {
    body = file("card", [
      ten_seconds("00", "a"),
      ten_seconds("10", "b"),
      ten_seconds("10", "c"),
      ten_seconds("20", "d"),
    ])
    expect upload(new_station("WEL"), body).status() == 201
    reply = technician().get(window_path("00", "30"))
    expect reply.int_at("records.size") == 3 and reply.int_at("runs.size") == 3
    for i, position in [0, 2, 3] {
      expect reply.int_at("records.{i}.position") == position
      expect reply.json_at("records.{i}.overlaps_own_file") == "{position == 2}"
      expect reply.int_at("runs.{i}.sample_count") == 1_000
    }
  })
}
