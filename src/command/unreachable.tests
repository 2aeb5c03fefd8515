// Chords that can't be reached: which one is named, and for what reason.
import server/scenarios { run_command }
import ./runs { duet, quartet, refusal, with_tool }

test "a chord that can't be reached is named, with the reason" with scenarios {
  with_tool(() => {
    start = "{duet}forbid leaps over 4\nchords C C\nHigh C4 C4\nchords C G/B\nHigh . "
    named = "chord 4 (G/B, number 2 on line 6) can't be reached:"
    expect run_command("", input: "{start}D5")
      == refusal(1, "{named} the fixed note for High is outside that part's range")
    expect run_command("", input: "{start}D4\nLow . G3")
      == refusal(1, "{named} no voicing of it fits the ranges, the fixed notes and the rules")
    expect run_command("", input: "{start}C5") == refusal(
      1,
      "{named} it has 1 voicing, but every way there needs a forbidden leap or parallel",
    )
  })
}

test "a forbidden leap is named before a later note that's out of range" with scenarios {
  song = quartet + """
    forbid crossing
    forbid leaps over 7 in Bass
    chords F F C F
    Soprano A4 A4 G4 F6
    Bass F2 F3 . .
    """
  with_tool(() => {
    named = "chord 2 (F, number 2 on line 7) can't be reached:"
    expect run_command("", input: song) == refusal(
      1,
      "{named} it has 5 voicings, but every way there needs a forbidden leap or parallel",
    )
  })
}

test "a chord that can't be reached is named before a later parallel between fixed notes"
    with scenarios {
  song = quartet + """
    forbid crossing
    forbid parallel octaves in Soprano Bass
    forbid inversions
    charge 1 for leaps over 0
    forbid leaps over 1 in Tenor
    chords F G F C
    Soprano A4 B4 F5 C5
    Tenor A3 . . .
    Bass . . F3 C3
    """
  with_tool(() => {
    named = "chord 2 (G, number 2 on line 10) can't be reached:"
    expect run_command("", input: song) == refusal(
      1,
      "{named} it has 15 voicings, but every way there needs a forbidden leap or parallel",
    )
  })
}

const octet_song = """
  part S1 C4 A5
  part S2 C4 G5
  part A1 G3 D5
  part A2 F3 C5
  part T1 C3 A4
  part T2 C3 G4
  part B1 G2 E4
  part B2 E2 C4
  charge 5 for crossing
  forbid leaps over 12
  charge 1 for leaps over 2
  charge 6 for parallel fifths
  forbid parallel octaves in S1 B2
  charge 3 for upper gaps over 9
  charge 2 for gaps under 1
  charge 8 for inversions
  reward 2 for parallel thirds in S1 S2
  chords F F/A F Dm F Bb F/A F
  S1 C5 A4 A4 A4 A4 Bb4 A4 C5
  chords F Gm F Bb F Bb C Gm7
  S1 C5 D5 A4 D5 C5 Bb4 G4 G4

  """

// The plain search would take this test far past its time limit.
test "a mistyped note at the end of a large choir's song is named without a long wait"
    with scenarios {
  (note, reason) = each(
    ("F6", "the fixed note for S1 is outside that part's range"),
    ("A5", "it has 120,632 voicings, but every way there needs a forbidden leap or parallel"),
  )

  with_tool(() => {
    expect run_command("", input: "{octet_song}chords F\nS1 {note}\n")
      == refusal(1, "chord 17 (F, number 1 on line 22) can't be reached: {reason}")
  })
}
