// The ways that a scene can start the real server. The scenes are in scenes/, by subject.
import server/scenarios { kill, start }
import ./scenes/client { technician_token }

const technicians = "TECHNICIANS=tess:{technician_token}"

pub fn with_server(scene: fn()) { scenarios.run(main, settings: [technicians], scene) }

pub fn with_quota(bytes: Int, scene: fn()) {
  scenarios.run(main, settings: [technicians, "STATION_QUOTA={bytes}"], scene)
}

// Runs the scene once the server has started on a data folder that an earlier release saved. With
// `has_faults`, it runs many times, and something different fails during each of those starts.
pub fn with_old_data(saved: [(Str, [u8])], has_faults: Bool = false, scene: fn()) {
  paths = saved.map(((name, _)) => "old/{name}")
  files = List.filled_by(paths.size, i => (paths[i][..], saved[i].1[..]))
  scenarios.run(main, settings: [technicians], files: files, () => {
    // It begins on an empty folder, since `simulate` doesn't wait for a first start.
    kill()
    if has_faults { simulate(() => start(["DATA=old"])) } else { start(["DATA=old"]) }
    scene()
  })
}
