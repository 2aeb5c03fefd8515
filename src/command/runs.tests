// Runs the real main on a simulated machine, for the tests in this folder and in main.tests.
import server/scenarios { CommandResult, run_command }
import /src/main

pub const evening: [u8] = embed "../../examples/evening.song"
pub const evening_voiced: Str = embed "../../examples/evening.out"

pub const duet = "part High C4 C5\npart Low C3 C4\n"
pub const trio = "part Soprano C4 A5\npart Alto G3 D5\npart Bass F2 C4\n"
pub const quartet = "part Soprano C4 A5\npart Alto G3 D5\npart Tenor C3 G4\npart Bass F2 C4\n"

pub fn with_files(files: [(Str, [u8])], scene: fn()) {
  scenarios.run(main.main, autostart: false, files: files, scene)
}

pub fn with_tool(scene: fn()) { with_files([], scene) }

pub fn refusal(exit_code: u8, message: Str) -> CommandResult {
  CommandResult { exit_code, stderr: "voicer: {message}\n" }
}

pub fn expect_voiced(song: Str, lines: Str) {
  with_tool(() => {
    expect run_command("", input: song) == CommandResult { stdout: "{lines}\n" }
  })
}

pub fn expect_pasted_back(heading: Str, chords: Str) {
  with_tool(() => {
    voiced = run_command("", input: heading + chords)
    expect voiced.exit_code == 0
    expect run_command("", input: heading + voiced.stdout) == voiced
  })
}
