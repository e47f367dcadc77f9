// Runs the real main, for the tests in end_to_end/. It has to be here, since main is private.
import server/scenarios

// Runs the scene on a machine that has the editor installed, and an empty working folder.
pub fn on_machine(scene: fn()) { scenarios.run(main, autostart: false, scene) }
