// A scene runs the real server on a simulated network, disk and clock. The scenes are in
// src/scenes, with a file for each subject. They start it from here, since `main` is private.
import server/scenarios

pub fn with_server(scene: fn()) {
  tokens = [
    "DESIGNER_TOKENS=dee:dee-0123456789abcdef",
    "ENGINEER_TOKENS=eng:eng-0123456789abcdef",
    "MANAGER_TOKENS=max:max-0123456789abcdef",
  ]
  scenarios.run(main, settings: tokens, scene)
}
