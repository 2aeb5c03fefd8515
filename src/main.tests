// These tests run the real main on a simulated machine.
import server/scenarios { CommandResult, run_command }

const evening: [u8] = embed "../examples/evening.song"
const evening_voiced: Str = embed "../examples/evening.out"
const duet = "part High C4 C5\npart Low C3 C4\n"

fn with_tool(scene: fn()) {
  files: [(Str, [u8])] = [("evening", evening), ("binary", [0xff])]
  scenarios.run(main, autostart: false, files: files, scene)
}

fn refusal(exit_code: u8, message: Str) -> CommandResult {
  CommandResult { exit_code, stderr: "voicer: {message}\n" }
}

test "the example is voiced, from a file or standard input" with scenarios {
  with_tool(() => {
    voiced = CommandResult { stdout: evening_voiced }
    expect run_command("evening") == voiced
    expect run_command("", input: evening) == voiced
    expect run_command("-", input: evening) == voiced
  })
}

test "the output can be pasted back, to fix every note" with scenarios {
  with_tool(() => {
    text = evening.utf8_lossy()
    (heading, _) = text.cut_text("\nchords")
    expect run_command("", input: "{heading}\n{evening_voiced}").stdout == evening_voiced
  })
}

test "a fixed note keeps its spelling, and the others take the chord's" with scenarios {
  with_tool(() => {
    expect run_command("", input: "{duet}chords (Cb,Gb)\nHigh F#4").stdout
      == "chords  (Cb,Gb)\nHigh    F#4\nLow     Cb4\n\n# Cost 0, with 0 semitones of movement\n"
  })
}

test "a chord that can't be reached is named, with the reason" with scenarios {
  with_tool(() => {
    start = "{duet}forbid leaps over 4\nchords C C\nHigh C4 C4\nchords C G/B\nHigh . "
    named = "chord 4 (G/B, number 2 on line 6) can't be reached:"
    expect run_command("", input: "{start}D5")
      == refusal(1, "{named} the fixed note for High is outside that part's range")
    expect run_command("", input: "{start}D4\nLow . G3")
      == refusal(1, "{named} no voicing of it fits the ranges, the fixed notes and the rules")
    expect run_command("", input: "{start}C5") == refusal(
      1,
      "{named} it has 1 voicing, but every way there needs a forbidden leap or parallel",
    )
  })
}

test "a song that can't be read or added up is refused" with scenarios {
  with_tool(() => {
    expect run_command("missing") == refusal(2, "missing: no such file or folder")
    expect run_command("binary") == refusal(2, "the song isn't UTF-8 text")
    expect run_command("", input: "{duet}chords") == refusal(2, "line 3: expected some chords")
    expect run_command("", input: "{duet}charge 4294967295 for crossing\nchords{" C".repeat(300)}")
      == refusal(2, "the points are too high to add up over so long a song. Scale them down")
    expect run_command("evening evening").exit_code == 2
  })
}
