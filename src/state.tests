// These tests break each rule in `State.rules` on purpose. The routes never do, so nothing else
// would notice if a rule were weakened.

import ./access { ResearcherName }
import ./codes { Code }
import ./offsets { OffsetLine }
import ./sources { Source, SourceRecord }
import ./spans { Span }
import ./timing { Timing }

type Caller { id: Text, role: Int }

const technician = Caller { id: "tess", role: 2 }
const researcher = Caller { id: "researcher:rae", role: 1 }
const station = Caller { id: "station:WEL", role: 0 }

const registered = Station { registered_at: Moment.epoch() }

fn key_for(name: ResearcherName) -> Key {
  Key { hash: name, holder: :researcher(name), issued_by: "tess", issued_at: Moment.epoch() }
}

fn add_flag(edit state: State, id: Str) {
  period = Span { start: 0, end: 1 }
  flag = Flag { period, reason: "drift", flagged_by: "tess", flagged_at: Moment.epoch() }
  state.flags.put(("WEL", id), flag)
}

fn add_correction(edit state: State, start: Int) {
  line = OffsetLine { period: Span { start, end: start + 1 }, offset: 1, end_offset: 1 }
  correction = Correction {
    line,
    reason: "late",
    corrected_by: "tess",
    corrected_at: Moment.epoch(),
  }

  state.corrections.put(("WEL", "{start}"), correction)
}

fn add_file(edit state: State, code: Code, start: u8) {
  timing = Timing { start, sample_count: 1, rate: 1 }
  record = SourceRecord { channel: "HHZ", timing, payload: [1] }
  source = Source { station: code, quality: :live, records: [record] }
  state.archive.add(source, source.id(), Moment.epoch())
}

// Returns whether the rules let the caller make this edit to a State that has a row in each table.
fn is_allowed(caller: Caller, make_edit: fn(edit State)) -> Bool {
  var before = State {}
  before.stations.put("WEL", registered)
  before.keys.put("old", key_for("rae"))
  add_flag(edit before, "old")
  add_correction(edit before, 0)
  add_file(edit before, "WEL", 0)

  var after = copy before, tx = saved_state.fake_tx(caller.id, Moment.epoch(), caller.role)
  make_edit(edit after)
  saved_state.run_rules(before, after, edit tx)
  tx.broken_rule is none
}

test "only a technician registers a station, and it stays" {
  expect is_allowed(technician, state => state.stations.put("AKL", registered))
  expect not is_allowed(each(researcher, station), state => state.stations.put("AKL", registered))
  expect not is_allowed(technician, state => state.stations.remove("WEL"))
}

test "only a technician issues or revokes a key" {
  caller = each(technician, researcher, station)
  expect is_allowed(caller, state => state.keys.put("new", key_for("bo"))) == (caller == technician)
  expect is_allowed(caller, state => state.keys.remove("old")) == (caller == technician)
}

test "only a technician flags a clock or withdraws a flag" {
  caller = each(technician, researcher, station)
  expect is_allowed(caller, state => add_flag(edit state, "new")) == (caller == technician)
  expect is_allowed(caller, state => state.flags.remove(("WEL", "old"))) == (caller == technician)
}

test "a station has at most 10,000 flags" {
  expect is_allowed(technician, state => for i in 1..10_000 { add_flag(edit state, "{i}") })
  expect not is_allowed(technician, state => for i in 1..10_001 { add_flag(edit state, "{i}") })
}

test "only a technician makes or withdraws a correction" {
  caller = each(technician, researcher, station)
  expect is_allowed(caller, state => add_correction(edit state, 1)) == (caller == technician)
  expect is_allowed(caller, state => state.corrections.remove(("WEL", "0")))
    == (caller == technician)
}

test "a station has at most 10,000 corrections" {
  expect is_allowed(technician, state => for i in 1..10_000 { add_correction(edit state, i) })
  expect not is_allowed(technician, state => for i in 1..10_001 { add_correction(edit state, i) })
}

test "what's archived is never changed or removed" {
  expect not is_allowed(each(technician, station), state => state.archive = Archive())
}

test "only a station adds to its own data" {
  expect is_allowed(station, state => add_file(edit state, "WEL", 1))
  expect not is_allowed(station, state => add_file(edit state, "AKL", 1))
  expect not is_allowed(each(technician, researcher), state => add_file(edit state, "WEL", 1))
}
