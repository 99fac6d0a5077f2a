// The tests that run the real main are in scenarios/, with a file for each subject. Start with
// console.tests there, which shows how they make a folder.
import server/scenarios { write_file }

// Starts a simulated machine that has these files in its folder "in".
pub fn with_files(files: Map<Text, Text>, scene: fn()) {
  scenarios.run(main, autostart: false, () => {
    for name, text in files { write_file("in/{name}", text) }
    scene()
  })
}
