// A server that archives seismic records, and serves them for any window of time. NOTES.md lists
// the rules that must always hold, and README.md says how each is checked.

import cores
import settings
import system
import server/config
import server/http
import server/saved_state
import server/saved_state_disk
import ./access
import ./clock_corrections
import ./clock_flags
import ./keys
import ./state { database }
import ./stations
import ./upgrade
import ./uploads
import ./windows

fn add_routes(edit router: http.Router<Text>) {
  stations.add_routes(edit router)
  keys.add_routes(edit router)
  uploads.add_routes(edit router)
  windows.add_routes(edit router)
  clock_flags.add_routes(edit router)
  clock_corrections.add_routes(edit router)
  router.health("/healthz", () => true)
}

fn main() {
  system.private_file_modes()  // so that this machine's other users can't read what it saves
  host = settings.host("HOST") else "127.0.0.1"
  port = settings.port("PORT") else 8080
  technicians = config.tokens_from_env("TECHNICIANS")
  quota = uploads.Quota.from_settings()
  http_config = http.Config {
    max_body: 65_536,
    staff_role: access.technician_role,
    logged_params: ["id"],
  }

  // Check the settings first, since opening the data may upgrade it, and that can't be undone.
  http_config.validate(host)
  with saved_state.Store = saved_state_disk.open(database), settings.Given = settings.give(quota) {
    upgrade.mark_old_files()
    cores.each(config.core_count(port), _ => {
      http.serve(
        host,
        port,
        http_config,
        request => access.sign_in(technicians, request),
        http.coded_errors,
        add_routes,
        store: database.upkeep(),
      )
    })
  }
}
