// Scenes of mending a file with a higher revision.
import tasks
import server/scenarios { Reply }
import ./client {
  correction, corrections_path, crash_and_restart, file, new_station, record, record_stamped,
  segments_of, technician, ten_seconds, upload, window_path,
}
import ../main { with_quota, with_server }

// testdata/before-revisions has this file, so what it holds mustn't change.
pub fn original_0_to_10(revision: Str? = none) -> Text {
  file("reviewed", [ten_seconds("00", "A")], revision)
}

pub fn mend_1_to_6(revision: Str = "1") -> Text {
  file("reviewed", [record("01", 500, "B", rate: 100)], revision)
}

pub fn expect_mend_inside_original(reply: Reply) {
  expect segments_of(reply)
    == ["00-01 A skip 0 keep 100", "01-06 B skip 0 keep 500", "06-10 A skip 600 keep 400"]
  expect reply.int_at("runs.size") == 1 and reply.int_at("runs.0.sample_count") == 1_000
  expect [0, 1].map(i => reply.int_at("records.{i}.revision")) == [0, 1]
}

test "a revision is a whole number from 0 to 1,000,000" with scenarios {
  with_server(() => {
    wel = new_station("WEL")
    for wrong in ["-1", "1.5", `"1"`, "null", "1000001", "4294967297", "1e30", "true", "[1]"] {
      refused = upload(wel, original_0_to_10(revision: wrong))
      expect refused.status() == 400 and refused.text_at("field") == "revision"
    }

    expect upload(wel, original_0_to_10(revision: "-1")).contains("must be 0 to 1000000")
    expect technician().get("/stations/WEL/channels").int_at("items.size") == 0
    expect upload(wel, original_0_to_10(revision: "1000000")).status() == 201
    expect technician().get(window_path("00", "10")).int_at("records.0.revision") == 1_000_000
  })
}

test "the same records with another revision are another file, and 0 is the same as none"
    with scenarios {
  with_server(() => {
    wel = new_station("WEL")
    (first, zero) = (upload(wel, original_0_to_10()), upload(wel, original_0_to_10(revision: "0")))
    expect first.status() == 201 and zero.status() == 200 and zero.body == first.body

    (later, again) =
      (upload(wel, original_0_to_10(revision: "1")), upload(wel, original_0_to_10(revision: "1")))
    expect later.status() == 201 and later.text_at("id") != first.text_at("id")
    expect again.status() == 200 and again.body == later.body
    expect technician().get("/stations/WEL/channels").int_at("items.0.record_count") == 2

    reply = technician().get(window_path("00", "10"))
    expect reply.int_at("records.size") == 1 and reply.int_at("records.0.revision") == 1
    expect reply.text_at("records.0.file") == later.text_at("id")
  })
}

test "each revision counts toward the quota" with scenarios {
  with_quota(514, () => {
    wel = new_station("WEL")
    expect ["0", "1", "2", "1"].map(
      revision => upload(wel, original_0_to_10(revision: revision)).status()
    ) == [201, 201, 409, 200]
  })
}

test "a higher revision wins however short its chain, whichever arrives first" with scenarios {
  with_server(() => {
    wel = new_station("WEL")
    var files = [original_0_to_10(), mend_1_to_6()]
    if each(false, true) { files.reverse() }
    for body in files { expect upload(wel, body).status() == 201 }
    expect_mend_inside_original(technician().get(window_path("00", "10")))

    crash_and_restart()
    expect_mend_inside_original(technician().get(window_path("00", "10")))
  })
}

test "revisions may skip numbers, and arrive out of order or at once" with scenarios {
  with_server(() => {
    wel = new_station("WEL")
    files = [
      original_0_to_10(),
      mend_1_to_6(),
      file("reviewed", [record("02", 100, "C", rate: 100)], revision: "10"),
      file("reviewed", [record("02.5", 300, "D", rate: 100)], revision: "2"),
    ]

    statuses = if each(false, true) {
      simulate(only: [], () => tasks.map_index(4, i => upload(wel, files[i]).status()))
    } else {
      files.map(body => upload(wel, body).status())
    }

    expect statuses == [201, 201, 201, 201]
    expect segments_of(technician().get(window_path("00", "10"))) == [
      "00-01 A skip 0 keep 100",
      "01-02 B skip 0 keep 100",
      "02-03 C skip 0 keep 100",
      "03-05.5 D skip 50 keep 250",
      "05.5-06 B skip 450 keep 50",
      "06-10 A skip 600 keep 400",
    ]
  })
}

test "at equal revisions the longer chain wins" with scenarios {
  with_server(() => {
    wel = new_station("WEL")
    for body in [original_0_to_10(revision: "3"), mend_1_to_6(revision: "3")] {
      expect upload(wel, body).status() == 201
    }

    expect segments_of(technician().get(window_path("00", "10"))) == ["00-10 A skip 0 keep 1000"]
  })
}

test "a higher revision wins where a correction puts it" with scenarios {
  with_server(() => {
    wel = new_station("WEL")
    (stamp, after) = ("2026-01-01T00:01:40Z", "2026-01-01T00:01:41Z")
    late = file("card", [record_stamped(stamp, 200, "second", rate: 100)], revision: "1")
    for body in [file("card", [ten_seconds("00", "first")]), late] {
      expect upload(wel, body).status() == 201
    }

    expect technician().post(corrections_path, correction(stamp, after, `"offset":-96`)).status()
      == 201
    path = window_path("00", "10")
    expect segments_of(technician().get(path)) == [
      "00-04 first skip 0 keep 400",
      "04-06 second skip 0 keep 200",
      "06-10 first skip 600 keep 400",
    ]
    expect segments_of(technician().get("{path}&corrected=false"))
      == ["00-10 first skip 0 keep 1000"]
  })
}
