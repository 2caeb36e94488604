// The ways that a scene can start the real server. The scenes are in scenes/, by subject.
import server/scenarios { kill, start }
import ./scenes/client { technician_token }

const technicians = "TECHNICIANS=tess:{technician_token}"

pub fn with_server(scene: fn()) { scenarios.run(main, settings: [technicians], scene) }

pub fn with_quota(bytes: Int, scene: fn()) {
  scenarios.run(main, settings: [technicians, "STATION_QUOTA={bytes}"], scene)
}

// Runs the scene with the server stopped, beside a data folder that an earlier release saved. The
// scene calls `start_on_old_data`, so that it can choose whether anything fails during that start.
pub fn with_old_data(saved: [(Str, [u8])], scene: fn()) {
  paths = saved.map(((name, _)) => "old/{name}")
  files = List.filled_by(paths.size, i => (paths[i][..], saved[i].1[..]))
  scenarios.run(main, settings: [technicians], files: files, () => {
    // It begins on an empty folder, since `simulate` doesn't wait for a first start.
    kill()
    scene()
  })
}

pub fn start_on_old_data() { start(["DATA=old"]) }
