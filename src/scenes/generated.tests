// Scenes whose requests are generated, and that go through all of the routes.
import json
import random
import server/access_test { Customer }
import server/request_search
import server/scenarios { Reply, TestClient }
import ./client {
  at, correction, corrections_path, crash_and_restart, file, flag, new_researcher, new_station,
  record_stamped, technician, two_records, upload, window_path,
}
import ../main { with_server }
import ../model { Fault, File, Model, Question, Shift, time_at }

fn upload_drawn(station: TestClient, drawn: File) -> Reply {
  records = drawn.records.map(sent => {
    record_stamped("{time_at(sent.start)}", sent.count, sent.payload, sent.rate(), sent.channel)
  })

  revision = "{drawn.revision}"
  upload(
    station,
    file(drawn.quality(), records, if drawn.revision == 0 { none } else { revision[..] }),
  )
}

fn flag_drawn(fault: Fault) -> Reply {
  period = json.object().put("start", time_at(fault.start)).put("end", time_at(fault.end))
  technician().post("/stations/WEL/clock-flags", period.put("reason", "drift").finish())
}

fn correct_drawn(shift: Shift) -> Reply {
  offset = "\"offset\":{F64(shift.offset) / 10.0}"
  technician()
    .post(corrections_path, correction("{time_at(shift.start)}", "{time_at(shift.end)}", offset))
}

fn path_of(asked: Question) -> Text {
  "/stations/WEL/channels/HHZ/window?start={time_at(asked.start)}&end={time_at(asked.end)}"
    + (if asked.include_flagged { "&include_flagged=true" } else { "" })
    + if asked.corrected { "" } else { "&corrected=false" }
}

// Takes each route through a request that works, for the search to vary.
fn set_up_station(name: Str) -> Customer {
  code = name.upper_ascii()
  (station, researcher) = (new_station(code), new_researcher(name))
  _ = upload(station, two_records(0))
  _ = technician().post("/stations/{code}/clock-flags", flag("00", "01"))
  drift = correction(at("01"), at("02"), `"offset":0.5,"end_offset":0.501`)
  _ = technician().post("/stations/{code}/clock-corrections", drift)
  _ = researcher.get(window_path("00", "02").replace("WEL", code))
  Customer { people: [technician(), researcher, station] }
}

test "the server agrees with the plain model after each upload, flag, withdrawal and crash" (
  seed: u64,
) with scenarios {
  set_time_limit(5m)
  with_server(() => {
    (wel, rae) = (new_station("WEL"), new_researcher("rae"))
    var rng = random.new(seed), plain = Model {}
    for _ in 0..17 {
      match rng.below(14) {
        0..=5 => {
          drawn = plain.draw_file(edit rng)
          is_new = not plain.files.any(known => File { ..known, id: "" } == drawn)
          reply = upload_drawn(wel, drawn)
          expect reply.status() == if is_new { 201 } else { 200 }
          if is_new { plain.files.push(File { ..drawn, id: reply.text_at("id") }) }
        }
        6 | 7 => {
          drawn = model.draw_fault(edit rng)
          plain.faults.push(Fault { ..drawn, id: flag_drawn(drawn).text_at("id") })
        }
        8 => if plain.faults.pop() is some(fault) {
          expect technician().delete("/stations/WEL/clock-flags/{fault.id}").status() == 204
        }
        9..=11 => {
          drawn = plain.draw_shift(edit rng)
          is_free = not plain.shifts.any(other => other.touches(drawn.start, drawn.end))
          reply = correct_drawn(drawn)
          expect reply.status() == if is_free { 201 } else { 409 }
          if is_free {
            plain.shifts.push(Shift { ..drawn, id: reply.text_at("id") })
          }
        }
        12 => if not plain.shifts.is_empty() {
          shift = plain.shifts.remove(rng.below(plain.shifts.size))
          expect technician().delete("{corrections_path}/{shift.id}").status() == 204
        }
        else => crash_and_restart()
      }

      plain.check(plain.draw_question(edit rng), asked => rae.get(path_of(asked)).body)
    }
  })
}

test "no sequence of requests breaks a rule or panics" (seed: request_search.Seed) with scenarios {
  set_time_limit(5m)
  request_search.run(with_server, seed, set_up_station)
}
