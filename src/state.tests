// These tests break each rule in `State.rules` on purpose. The routes never do, so nothing else
// would notice if a rule were weakened.

import ./access { ResearcherName }
import ./codes { Code }
import ./fixtures { add_correction, add_file, add_flag, line_over, new_state, record_of, seconds }
import ./offsets { OffsetLine }
import ./sources { SourceRecord }
import ./timing { Timing }

type Caller { id: Text, role: Int }

const technician = Caller { id: "tess", role: 2 }
const researcher = Caller { id: "researcher:rae", role: 1 }
const station = Caller { id: "station:WEL", role: 0 }

const registered = Station { registered_at: Moment.epoch() }

fn key_for(name: ResearcherName) -> Key {
  Key { hash: name, holder: :researcher(name), issued_by: "tess", issued_at: Moment.epoch() }
}

fn line_at(start: Int) -> OffsetLine { line_over(seconds(start, start + 1), 1) }

fn record_at(start: u8) -> SourceRecord {
  record_of(Timing { start, sample_count: 1, rate: 1 }, [1])
}

// Returns whether the rules let the caller make this edit to a State that has a row in each table.
fn is_allowed(caller: Caller, make_edit: fn(edit State)) -> Bool {
  var before = new_state()
  before.keys.put("old", key_for("rae"))
  add_flag(edit before, "old", seconds(0, 1))
  add_correction(edit before, "old", line_at(0))
  add_file(edit before.archive, :live, [record_at(0)])

  var after = copy before, tx = saved_state.fake_tx(caller.id, Moment.epoch(), caller.role)
  make_edit(edit after)
  saved_state.run_rules(before, after, edit tx)
  tx.broken_rule is none
}

test "only a technician registers a station, and it stays" {
  expect is_allowed(technician, state => state.stations.put("AKL", registered))
  expect not is_allowed(each(researcher, station), state => state.stations.put("AKL", registered))
  expect not is_allowed(technician, state => state.stations.remove("WEL"))
}

test "only a technician issues or revokes a key" {
  caller = each(technician, researcher, station)
  expect is_allowed(caller, state => state.keys.put("new", key_for("bo"))) == (caller == technician)
  expect is_allowed(caller, state => state.keys.remove("old")) == (caller == technician)
}

test "only a technician flags a clock or withdraws a flag" {
  caller = each(technician, researcher, station)
  expect is_allowed(caller, state => add_flag(edit state, "new", seconds(0, 1)))
    == (caller == technician)
  expect is_allowed(caller, state => state.flags.remove(("WEL", "old"))) == (caller == technician)
}

test "a station has at most 10,000 flags" {
  expect is_allowed(
    technician,
    state => for i in 1..10_000 { add_flag(edit state, "{i}", seconds(0, 1)) },
  )
  expect not is_allowed(
    technician,
    state => for i in 1..10_001 { add_flag(edit state, "{i}", seconds(0, 1)) },
  )
}

test "only a technician makes or withdraws a correction" {
  caller = each(technician, researcher, station)
  expect is_allowed(caller, state => add_correction(edit state, "new", line_at(1)))
    == (caller == technician)
  expect is_allowed(caller, state => state.corrections.remove(("WEL", "old")))
    == (caller == technician)
}

test "a station has at most 10,000 corrections" {
  expect is_allowed(
    technician,
    state => for i in 1..10_000 { add_correction(edit state, "{i}", line_at(i)) },
  )
  expect not is_allowed(
    technician,
    state => for i in 1..10_001 { add_correction(edit state, "{i}", line_at(i)) },
  )
}

test "what's archived is never changed or removed" {
  expect not is_allowed(each(technician, station), state => state.archive = Archive())
}

test "only a station adds to its own data" {
  caller = each(station, technician, researcher)
  code: Code = each("WEL", "AKL")
  expect is_allowed(
    caller,
    state => add_file(edit state.archive, :live, [record_at(1)], station: code),
  ) == (caller == station and code == "WEL")
}
