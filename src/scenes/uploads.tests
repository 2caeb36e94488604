// Scenes of uploading a file, and of what's then stored.
import tasks
import server/scenarios
import ./client {
  crash_and_restart, file, new_station, record, record_stamped, segments_of, technician,
  ten_seconds, two_records, upload, window_path,
}
import ../main { with_quota, with_server }

test "a file is stored once, however it's laid out" with scenarios {
  with_server(() => {
    wel = new_station("WEL")
    body = file("live", [record("00", 10, "a"), record("01", 10, "b")])
    first = upload(wel, body)
    expect first.status() == 201 and first.int_at("record_count") == 2

    crash_and_restart()
    again = upload(wel, body.replace(",", ", ").replace(`"rate":10`, `"rate":10.0`))
    expect again.status() == 200 and again.body == first.body
    expect upload(wel, body.replace("live", "card")).status() == 201
  })
}

test "a file is the same however its times are spelled" with scenarios {
  with_server(() => {
    wel = new_station("WEL")
    first = upload(wel, file("card", [ten_seconds("00", "a")]))
    expect first.status() == 201

    spellings: List<Text> = [
      "2025-12-31T23:59:60Z", "2026-01-01T13:00:00+13:00", "2026-01-01T00:00:00.0000000009Z",
    ]
    for spelling in spellings {
      again = upload(wel, file("card", [record_stamped(spelling, 1_000, "a", rate: 100)]))
      expect again.status() == 200 and again.text_at("id") == first.text_at("id")
    }
  })
}

test "when one file is sent twice at once, only one of them stores it" with scenarios {
  with_server(() => {
    wel = new_station("WEL")
    body = file("live", [record("00", 10, "a")])
    statuses = simulate(only: [], () => tasks.map_index(2, _ => upload(wel, body).status()))
    expect statuses.sorted() == [200, 201]
  })
}

test "a file with a bad record is refused, and the reply names the record" with scenarios {
  with_server(() => {
    wel = new_station("WEL")
    good = record("00", 10, "a")
    faults = [
      (`"HHZ"`, `"hhz"`),
      ("2026", "1949"),
      ("2026-01-01T00:00:00", "2199-12-31T23:59:59.5"),
      ("00Z", "00"),
      (`"sample_count":10`, `"sample_count":0`),
      (`"rate":10`, `"rate":0`),
      (`"rate":10`, `"rate":-10`),
      (`"rate":10`, `"rate":0.0166666666667`),
      ("YQ==", "not base64"),
    ]

    for (right, wrong) in faults {
      refused = upload(wel, file("live", [good, good.replace(right, wrong)]))
      expect refused.status() == 400 and refused.text_at("field").starts_with("records[1]")
    }

    expect upload(wel, file("live", [])).status() == 400
    expect upload(wel, file("best", [good])).status() == 400
  })
}

test "a station's channels are listed with the time that they reach over" with scenarios {
  with_server(() => {
    expect technician().get("/stations/WEL/channels").status() == 404
    wel = new_station("WEL")
    north = record("30", 10, "n", channel: "HHN")
    expect upload(wel, file("live", [record("05", 10, "a"), north, record("08", 10, "b")])).status()
      == 201
    expect upload(wel, file("card", [record("02", 10, "c")])).status() == 201

    first = technician().get("/stations/WEL/channels?limit=1")
    expect first.int_at("items.size") == 1 and first.text_at("items.0.code") == "HHN"
    expect technician().get("/stations/WEL/channels?from={first.text_at("next")}").json_at("items")
      == `[{"code":"HHZ","start":"2026-01-01T00:00:02Z","end":"2026-01-01T00:00:09Z","record_count":3}]`
  })
}

test "uploads at the same time can't take a station past its quota" with scenarios {
  with_quota(514, () => {
    (wel, akl) = (new_station("WEL"), new_station("AKL"))
    bodies = List.filled_by(3, i => file("live", [record("0{i}", 10, "a")]))  // 257 bytes each
    statuses = simulate(only: [], () => tasks.map_index(3, i => upload(wel, bodies[i]).status()))
    expect statuses.sorted() == [201, 201, 409]

    // A file that's already stored takes no more room, and other stations have their own.
    expect bodies.map(body => upload(wel, body).status()).sorted() == [200, 200, 409]
    expect upload(akl, bodies[0]).status() == 201
  })
}

// This runs many times, each with a different crash, power loss, full disk or failed sync.
test "whatever fails, a file is kept whole or not at all, and kept if it was acknowledged"
    with scenarios {
  set_time_limit(5m)
  with_server(() => {
    wel = new_station("WEL")
    replies = simulate(() => tasks.map_index(2, i => upload(wel, two_records(i))))

    for i, reply in replies {
      path = window_path("{i}0", "{i}2")
      whole = ["{i}0-{i}1 first-{i} skip 0 keep 10", "{i}1-{i}2 second-{i} skip 0 keep 10"]
      is_kept = segments_of(technician().get(path)) == whole
      if not is_kept {
        expect reply.end is not :status(201)
        expect segments_of(technician().get(path)) == ["{i}0-{i}2 no_data"]
      }

      expect upload(wel, two_records(i)).status() == if is_kept { 200 } else { 201 }
      expect segments_of(technician().get(path)) == whole
    }

    expect technician().get("/stations/WEL/channels").int_at("items.0.record_count") == 4
  })
}
