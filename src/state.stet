// The stored data, and the rules that every change to it has to pass.
import server/saved_state { Tx }
import server/store
import ./access

pub data Station { registered_at: Moment }

pub type State {
  pub stations: store.Table<Text, Station> = store.Table(),  // by code
}

pub State is store.Tables

pub const database = saved_state.Database<State>.new()

pub State is saved_state.Stored {
  fn rules(before: State, after: State, edit tx: Tx) {
    // A new table won't compile until it's listed here.
    State { stations } = after
    is_technician = tx.role >= access.technician_role

    stations_stay = stations.all_changes(before.stations, (_, old_station, _) => {
      old_station is none and is_technician
    })

    tx.guard_rule("only a technician registers a station, and it stays", stations_stay)
  }
}
