// Scenes of starting on the data folders that earlier releases saved.
import server/scenarios
import ./client {
  correct, crash_and_restart, file, flag, issue_key, segments_of, technician, ten_seconds, upload,
  window_path, with_key,
}
import ./revisions { expect_mend_inside_original, mend_1_to_6, original_0_to_10 }
import ../main { start_on_old_data, with_old_data }

// What the last release without marks saved, once WEL had uploaded records at 0, 10 and 15.
const unmarked_data = embed "../../testdata/before-marks/"

// What the last release without corrections saved, once WEL had uploaded records at 0, 10 and 15.
const uncorrected_data = embed "../../testdata/before-corrections/"

// What the last release without revisions saved, once WEL had uploaded the original, and the id it
// gave.
const unrevised_data = embed "../../testdata/before-revisions/"
const unrevised_id = "3fff343f908d0cfb2113358e956eed01fc99d5196f556842766ed389e74569c3"

test "a file that was stored before there were marks gets them, whatever fails on the way"
    with scenarios {
  set_time_limit(5m)
  with_old_data(unmarked_data, () => {
    simulate(() => start_on_old_data())
    wel = with_key("WEL", issue_key("station", "WEL").text_at("key"))
    whole = technician().get(window_path("00", "25"))
    expect [0, 1, 2].map(i => whole.json_at("records.{i}.overlaps_own_file"))
      == ["false", "true", "true"]
    expect [0, 1, 2].map(i => whole.int_at("runs.{i}.sample_count")) == [1_000, 500, 1_000]
    expect technician().get(window_path("11", "12")).json_at("records")
      == "[{whole.json_at("records.1")}]"

    again = upload(wel, file("card", [
      ten_seconds("00", "a"),
      ten_seconds("10", "b"),
      ten_seconds("15", "c"),
    ]))
    expect again.status() == 200 and again.text_at("id") == whole.text_at("records.0.file")

    crash_and_restart()
    expect technician().post("/stations/WEL/clock-flags", flag("24", "25")).status() == 201
    flagged = technician().get(window_path("10", "25"))
    expect segments_of(flagged) == ["10-20 b skip 0 keep 1000", "20-25 clock_fault"]
    expect flagged.json_at("records.0") == whole.json_at("records.1")
  })
}

test "a file that was stored before there were corrections can be moved, and keeps its marks"
    with scenarios {
  with_old_data(uncorrected_data, () => {
    start_on_old_data()
    expect correct("15", "16", 5).status() == 201

    reply = technician().get(window_path("00", "30"))
    expect segments_of(reply)
      == ["00-10 a skip 0 keep 1000", "10-20 b skip 0 keep 1000", "20-30 c skip 0 keep 1000"]
    expect [0, 1, 2].map(i => reply.json_at("records.{i}.overlaps_own_file"))
      == ["false", "true", "true"]
    expect reply.int_at("runs.size") == 3
  })
}

test "a file that was stored before there were revisions keeps its id, and can be mended"
    with scenarios {
  with_old_data(unrevised_data, () => {
    start_on_old_data()
    wel = with_key("WEL", issue_key("station", "WEL").text_at("key"))
    again = upload(wel, original_0_to_10())
    expect again.status() == 200 and again.text_at("id") == unrevised_id

    expect upload(wel, mend_1_to_6()).status() == 201
    expect_mend_inside_original(technician().get(window_path("00", "10")))

    crash_and_restart()
    expect_mend_inside_original(technician().get(window_path("00", "10")))
  })
}
