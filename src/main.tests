// The ways to start the real server for a scene, on a simulated network, disk and clock. The scenes
// are in scenes/, with a file for each subject.
import server/scenarios

const server_settings: List<Text> = [
  "REGISTRAR_NAME=registrar",
  "REGISTRAR_PASSWORD=registrar password",
]

pub fn with_server(steps: fn()) { scenarios.run(main, settings: server_settings, steps) }

pub fn with_unstarted_server(steps: fn()) {
  scenarios.run(main, autostart: false, settings: server_settings, steps)
}

// Runs the server with lower limits on its store, which a scene can reach in a few requests.
pub fn with_limited_store(options: saved_state.Options, steps: fn()) {
  scenarios.run(() => exit_code_with(options), settings: server_settings, steps)
}

fn exit_code_with(options: saved_state.Options) -> u8 {
  serve(options) catch _ { return 1 }
  0
}
