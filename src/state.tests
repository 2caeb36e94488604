// These tests break each rule in `State.rules` on purpose. The routes never do, so nothing else
// would notice if a rule were weakened.

import ./access { ResearcherName }

type Caller { id: Text, role: Int }

const technician = Caller { id: "tess", role: 2 }
const researcher = Caller { id: "researcher:rae", role: 1 }
const station = Caller { id: "station:WEL", role: 0 }

const registered = Station { registered_at: Moment.epoch() }

fn key_for(name: ResearcherName) -> Key {
  Key { hash: name, holder: :researcher(name), issued_by: "tess", issued_at: Moment.epoch() }
}

// Returns whether the rules let the caller make this edit to a State that has a row in each table.
fn is_allowed(caller: Caller, make_edit: fn(edit State)) -> Bool {
  var before = State {}
  before.stations.put("WEL", registered)
  before.keys.put("old", key_for("rae"))

  var after = copy before, tx = saved_state.fake_tx(caller.id, Moment.epoch(), caller.role)
  make_edit(edit after)
  saved_state.run_rules(before, after, edit tx)
  tx.broken_rule is none
}

test "only a technician registers a station, and it stays" {
  expect is_allowed(technician, state => state.stations.put("AKL", registered))
  expect not is_allowed(each(researcher, station), state => state.stations.put("AKL", registered))
  expect not is_allowed(technician, state => state.stations.remove("WEL"))
}

test "only a technician issues or revokes a key" {
  caller = each(technician, researcher, station)
  expect is_allowed(caller, state => state.keys.put("new", key_for("bo"))) == (caller == technician)
  expect is_allowed(caller, state => state.keys.remove("old")) == (caller == technician)
}
