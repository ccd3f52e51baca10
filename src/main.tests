// The tests that run the real main are in scenes/, a file for each subject. Only this module can
// see main, so they start it from here.
import server/scenarios

pub fn on_machine(scene: fn()) {
  scenarios.run(main, autostart: false, files: [("notes", "a\nb\n"), ("new", "")], scene)
}
