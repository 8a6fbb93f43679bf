// The tests of the commands are in tests/commands/. They come here to run main, which is private.
import server/scenarios

// Runs the scene on a simulated machine that has the real main, and these files.
pub fn with_machine(files: [(Str, [u8])], scene: fn()) {
  scenarios.run(main, autostart: false, files: files, scene)
}
