// Runs the real main on a simulated machine, for the tests in end_to_end/, which has a file for
// each subject.
import server/scenarios { CommandResult, write_file }

// Runs a scene on a machine that has the tool, and no files.
pub fn with_tool(scene: fn()) { scenarios.run(main, autostart: false, () => scene()) }

// A listing, and a features file for it.
pub data Sample { listing: Str, features: Str = "end" }

// Runs a scene with the sample in table.txt and spare.txt.
pub fn with_sample(sample: Sample, scene: fn()) {
  with_tool(() => {
    write_file("table.txt", sample.listing)
    write_file("spare.txt", sample.features)
    scene()
  })
}

// For a test that provides the ports itself.
pub fn run_main() -> u8 { main() }

pub fn refused(exit_code: Int, message: Str) -> CommandResult {
  CommandResult { exit_code, stderr: "winnow: {message}\n" }
}

// slow/too_large.sh has whole commands at these sizes.
test "an image has to be smaller than 4 GiB" {
  expect refuse_if_too_large(4_294_967_295) succeeds
  expect refuse_if_too_large(4_294_967_296) fails Failure {
    trouble: :too_large,
    message: "the image would have 4294967296 bytes, and has to be smaller than 4 GiB",
  }
}
