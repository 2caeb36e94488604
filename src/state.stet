// The stored data, and the rules that every change to it has to pass.
import error
import server/saved_state { Tx }
import server/store
import ./access { Holder }
import ./archive { Archive }
import ./clock_corrections { Correction }
import ./clock_flags { Flag }

pub data Station { registered_at: Moment }

pub data Key { hash: Text, holder: Holder, issued_by: Text, issued_at: Moment }
pub data KeyIndexes { hash: store.Index<Text> }

KeyIndexes is store.Indexes<Text, Key> {
  fn add_keys(edit self, _id: Text, key: Key) { @hash.add_unique(key.hash) }
}

pub type State {
  pub stations: store.Table<Text, Station> = store.Table(),  // by code
  pub keys: store.Table<Text, Key, store.InMemory, KeyIndexes> = store.Table(),  // by id
  pub flags: store.Table<(Text, Text), Flag> = store.Table(),  // by station and id
  pub corrections: store.Table<(Text, Text), Correction> = store.Table(),  // by station and id
  pub archive: Archive = Archive(),
}

pub State is store.Tables

pub const database = saved_state.Database<State>.new()

pub fn State.check_registered(self, station: Str) {
  if not @stations.has(station) { fail error.not_found("there's no such station") }
}

// All of a station's flags or corrections, with their ids.
pub fn rows_of_station<Row: Copy + Owned + Equal>(
  table: store.Table<(Text, Text), Row>,
  station: Str,
) -> List<(Text, Row)> {
  claim every id: Text {
    if table.row((station, id)) is some(row) {
      any (listed_id, listed) in result { listed_id == id and listed == row }
    }
  }

  claim every (id, listed) in result { table.row((station, id)) == listed }

  rows = table.all().under(station).to_list()
  prove every (key, row) in rows { key.0 == station and table.row(key) == row }

  rows.map((((_, id), row)) => (id, row))
}

pub State is saved_state.Stored {
  // A key may be revoked while a request that used it is still running.
  fn check_caller(self, user: saved_state.AppUser, _now: Moment) {
    hash = user.key_hash else return
    if @keys.find(it => it.hash, hash) is none { fail error.new(401, code: "key_revoked") }
  }

  fn rules(before: State, after: State, edit tx: Tx) {
    // A new table won't compile until it's listed here.
    State { stations, keys, flags, corrections, archive } = after
    is_technician = tx.role >= access.technician_role

    stations_stay = stations.all_changes(before.stations, (_, old_station, _) => {
      old_station is none and is_technician
    })

    tx.guard_rule("only a technician registers a station, and it stays", stations_stay)

    keys_by_technician = keys.all_changes(before.keys, (_, _, _) => is_technician)
    tx.guard_rule("only a technician issues or revokes a key", keys_by_technician)

    flags_by_technician = flags.all_changes(before.flags, (_, _, _) => is_technician)
    tx.guard_rule("only a technician flags a clock or withdraws a flag", flags_by_technician)

    few_flags = flags.all_changes(before.flags, ((station, _), _, _) => {
      flags.count_under(station) <= clock_flags.max_per_station
    })

    tx.guard_rule("a station's flags are limited", few_flags, message: "It has too many flags.")

    corrected_by_technician =
      corrections.all_changes(before.corrections, (_, _, _) => is_technician)
    tx.guard_rule("only a technician makes or withdraws a correction", corrected_by_technician)

    few_corrections = corrections.all_changes(before.corrections, ((station, _), _, _) => {
      corrections.count_under(station) <= clock_corrections.max_per_station
    })

    tx.guard_rule(
      "a station's corrections are limited",
      few_corrections,
      message: "It has too many corrections.",
    )

    archive_stays = archive.keeps_all_of(before.archive)
    kept_archive = tx.keeps_rule("what's archived is never changed or removed", archive_stays)
    proved require kept_archive

    own_data =
      archive.differs_only_for(before.archive, code => access.station_id(code) == tx.user_id)
    tx.guard_rule("only a station adds to its own data", own_data)

    // Replies rely on these. Only tests skip them, as package.stet makes sure.
    if not tx.skips_proof {
      proved require if before.archive.is_valid() { archive.is_valid() }
      proved require if clock_corrections.are_apart(before) { clock_corrections.are_apart(after) }
      proved require if before.archive.has_marked_old_files
          and before.archive.is_valid()
          and before.archive.has_right_marks() {
        archive.has_right_marks()
      }
    }
  }
}

pub proof fn new_archive_is_valid() {
  claim State {}.archive.is_valid()
  claim State {}.archive.has_right_marks()
}

pub proof fn new_corrections_are_apart() { claim clock_corrections.are_apart(State {}) }
