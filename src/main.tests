// These tests run the real main on a simulated machine.
import sim
import server/scenarios { CommandResult, run_command }
import ./command/runs {
  duet, expect_pasted_back, expect_voiced, quartet, refusal, with_files, with_tool,
}

const evening: [u8] = embed "../examples/evening.song"
const evening_voiced: Str = embed "../examples/evening.out"

test "the example is voiced, from a file or standard input" with scenarios {
  with_files([("evening", evening)], () => {
    voiced = CommandResult { stdout: evening_voiced }
    expect run_command("evening") == voiced
    expect run_command("", input: evening) == voiced
    expect run_command("-", input: evening) == voiced
  })
}

test "the output can be pasted back, to fix every note" with scenarios {
  with_tool(() => {
    text = evening.utf8_lossy()
    (heading, _) = text.cut_text("\nchords")
    expect run_command("", input: "{heading}\n{evening_voiced}").stdout == evening_voiced
  })
}

test "so can a name that has a mark for the direction of its text" with scenarios {
  expect_pasted_back("part אלט\u{200e} G3 D5\n", each("chords C", "chords (C,D,E,F#,G#,Bb)"))
}

test "so can a note that has any number of sharps" with scenarios {
  expect_pasted_back(duet, "chords C{"#".repeat(2000)}")
}

test "any name can be pasted back, unless it's refused for a control character" (drawn: Text)
    with scenarios {
  odd = sim.one_of(["", "\u{200f}", "\u{61c}", "\u{200c}", "\u{a0}", "低", "\u{301}", "\u{feff}"])
  control = sim.one_of(["", "", "", "\u{0}", "\u{1b}", "\u{85}", "\u{2028}", "\u{202e}"])
  name = "{odd}P{drawn.words().list().join("")}{control}{odd}"
  heading = "{duet}part {name} C3 C5\n"
  chord =
    "{sim.one_of(["C", "F#m7"])} C{sim.one_of(["#", "b"]).repeat(Sim.below(1 << Sim.below(13)))}"
  _ = songs.parse("{heading}chords C") catch _ {
    expect name.char_list()
      .any(c => c.is_unsafe_to_print() and not "\u{61c}\u{200e}\u{200f}".contains("{c}"))
    return
  }

  expect_pasted_back(heading, "chords {chord}")
}

test "a fixed note keeps its spelling, and the others take the chord's" with scenarios {
  with_tool(() => {
    expect run_command("", input: "{duet}chords (Cb,Gb)\nHigh F#4").stdout
      == "chords  (Cb,Gb)\nHigh    F#4\nLow     Cb4\n\n# Cost 0, with 0 semitones of movement\n"
  })
}

test "a chord that can't be reached is named, with the reason" with scenarios {
  with_tool(() => {
    start = "{duet}forbid leaps over 4\nchords C C\nHigh C4 C4\nchords C G/B\nHigh . "
    named = "chord 4 (G/B, number 2 on line 6) can't be reached:"
    expect run_command("", input: "{start}D5")
      == refusal(1, "{named} the fixed note for High is outside that part's range")
    expect run_command("", input: "{start}D4\nLow . G3")
      == refusal(1, "{named} no voicing of it fits the ranges, the fixed notes and the rules")
    expect run_command("", input: "{start}C5") == refusal(
      1,
      "{named} it has 1 voicing, but every way there needs a forbidden leap or parallel",
    )
  })
}

test "a song that can't be read or added up is refused" with scenarios {
  with_files([("evening", evening), ("binary", [0xff])], () => {
    expect run_command("missing") == refusal(2, "missing: no such file or folder")
    expect run_command("binary") == refusal(2, "the song isn't UTF-8 text")
    expect run_command("", input: "{duet}chords") == refusal(2, "line 3: expected some chords")
    expect run_command("", input: "{duet}charge 4294967295 for crossing\nchords{" C".repeat(300)}")
      == refusal(2, "the points are too high to add up over so long a song. Scale them down")
    expect run_command("evening evening").exit_code == 2
  })
}

test "a forbidden leap is named before a later note that's out of range" with scenarios {
  song = quartet + """
    forbid crossing
    forbid leaps over 7 in Bass
    chords F F C F
    Soprano A4 A4 G4 F6
    Bass F2 F3 . .
    """
  with_tool(() => {
    named = "chord 2 (F, number 2 on line 7) can't be reached:"
    expect run_command("", input: song) == refusal(
      1,
      "{named} it has 5 voicings, but every way there needs a forbidden leap or parallel",
    )
  })
}

test "a chord that can't be reached is named before a later parallel between fixed notes"
    with scenarios {
  song = quartet + """
    forbid crossing
    forbid parallel octaves in Soprano Bass
    forbid inversions
    charge 1 for leaps over 0
    forbid leaps over 1 in Tenor
    chords F G F C
    Soprano A4 B4 F5 C5
    Tenor A3 . . .
    Bass . . F3 C3
    """
  with_tool(() => {
    named = "chord 2 (G, number 2 on line 10) can't be reached:"
    expect run_command("", input: song) == refusal(
      1,
      "{named} it has 15 voicings, but every way there needs a forbidden leap or parallel",
    )
  })
}

test "fixed octaves are no parallel if they move apart, or stay where they are" with scenarios {
  song = quartet + """
    forbid crossing
    forbid parallel octaves in Soprano Bass
    charge 1 for leaps over 0
    chords F C C7 F
    Soprano F5 C5 C5 A4
    Alto A4 . G4 F4
    Tenor . . G3 F3
    Bass F2 C3 C3 .
    """
  with_tool(() => {
    expect run_command("", input: song).stdout == """
      chords   F   C   C7  F
      Soprano  F5  C5  C5  A4
      Alto     A4  G4  G4  F4
      Tenor    C3  E3  G3  F3
      Bass     F2  C3  C3  C3

      # Cost 28, with 28 semitones of movement
      #  28  charge 1 for leaps over 0 (x28)

      """
  })
}

const octet_song = """
  part S1 C4 A5
  part S2 C4 G5
  part A1 G3 D5
  part A2 F3 C5
  part T1 C3 A4
  part T2 C3 G4
  part B1 G2 E4
  part B2 E2 C4
  charge 5 for crossing
  forbid leaps over 12
  charge 1 for leaps over 2
  charge 6 for parallel fifths
  forbid parallel octaves in S1 B2
  charge 3 for upper gaps over 9
  charge 2 for gaps under 1
  charge 8 for inversions
  reward 2 for parallel thirds in S1 S2
  chords F F/A F Dm F Bb F/A F
  S1 C5 A4 A4 A4 A4 Bb4 A4 C5
  chords F Gm F Bb F Bb C Gm7
  S1 C5 D5 A4 D5 C5 Bb4 G4 G4

  """

// The plain search would take this test far past its time limit.
test "a mistyped note at the end of a large choir's song is named without a long wait"
    with scenarios {
  (note, reason) = each(
    ("F6", "the fixed note for S1 is outside that part's range"),
    ("A5", "it has 120,632 voicings, but every way there needs a forbidden leap or parallel"),
  )

  with_tool(() => {
    expect run_command("", input: "{octet_song}chords F\nS1 {note}\n")
      == refusal(1, "chord 17 (F, number 1 on line 22) can't be reached: {reason}")
  })
}

fn read_outcome(path: Path, batch_size: Size) -> Text {
  song = read_song(path, batch_size) catch songs.SongError(e) { return e.message() }
  "{song.parts.map(part => part.name)} {song.singers} {song.rules.size} {song.order} {song.lines}"
}

test "a file that's read in batches gives the same song, or the same mistake"
    with Fs, Disk, FileInfo, FileControl = system.FakeDisk.new() {
  ending = each(
    List<u8>(),
    copy "part Late C2 C3".bytes,
    copy "chords H".bytes,
    copy "part Late C3 C5 octave above Bass".bytes,
    copy "part Late C3 C5 octave above Nobody".bytes,
    concat(["chords H\n", "part Late"]),
    concat(["part Late\n", evening[300..], [0xff]]),
  )
  io.save("song", concat([evening, ending]))
  expect read_outcome("song", each(1, 50, 400)) == read_outcome("song", 1 << 20)
}
