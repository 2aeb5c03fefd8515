// The rules on leaps, parallels and spacing, and how a result is spelled and totaled.
import server/scenarios { run_command }
import ./runs { duet, expect_voiced, quartet, trio, with_tool }

test "fixed octaves are no parallel if they move apart, or stay where they are" with scenarios {
  song = quartet + """
    forbid crossing
    forbid parallel octaves in Soprano Bass
    charge 1 for leaps over 0
    chords F C C7 F
    Soprano F5 C5 C5 A4
    Alto A4 . G4 F4
    Tenor . . G3 F3
    Bass F2 C3 C3 .
    """
  with_tool(() => {
    expect run_command("", input: song).stdout == """
      chords   F   C   C7  F
      Soprano  F5  C5  C5  A4
      Alto     A4  G4  G4  F4
      Tenor    C3  E3  G3  F3
      Bass     F2  C3  C3  C3

      # Cost 28, with 28 semitones of movement
      #  28  charge 1 for leaps over 0 (x28)

      """
  })
}

test "a fixed note keeps its spelling, and the others take the chord's" with scenarios {
  with_tool(() => {
    expect run_command("", input: "{duet}chords (Cb,Gb)\nHigh F#4").stdout
      == "chords  (Cb,Gb)\nHigh    F#4\nLow     Cb4\n\n# Cost 0, with 0 semitones of movement\n"
  })
}

test "rules on gaps and spread can forbid and charge in one song" with scenarios {
  song = quartet + """
    forbid crossing
    forbid spread over 24
    forbid upper gaps under 3
    charge 2 for gaps over 7
    charge 1 for leaps over 1
    chords Am Dm6 E7 Am
    Soprano C5 B4 B4 A4
    """
  lines = """
    chords   Am  Dm6  E7   Am
    Soprano  C5  B4   B4   A4
    Alto     E4  F4   E4   E4
    Tenor    A3  A3   G#3  A3
    Bass     E3  D3   D3   C3

    # Cost 13, with 11 semitones of movement
    #  10  charge 2 for gaps over 7 (x5)
    #   3  charge 1 for leaps over 1 (x3)
    """
  expect_voiced(song, lines)
}

test "rewards can make the cost negative, and count from one line of chords to the next"
    with scenarios {
  song = trio + """
    forbid crossing
    reward 9 for parallel sixths in Soprano Alto
    reward 1 for gaps over 12
    charge 1 for leaps over 2
    charge 2 for leaps over 4 in Bass
    chords C Dm
    Soprano C5 D5
    chords Em F
    Soprano E5 F5
    """
  lines = """
    chords   C   Dm
    Soprano  C5  D5
    Alto     E4  F4
    Bass     G2  A2

    chords   Em  F
    Soprano  E5  F5
    Alto     G4  A4
    Bass     B2  C3

    # Cost -61, with 15 semitones of movement
    #  -27  reward 9 for parallel sixths in Soprano Alto (x3)
    #  -34  reward 1 for gaps over 12 (x34)
    #    0  charge 1 for leaps over 2 (x0)
    #    0  charge 2 for leaps over 4 in Bass (x0)
    """
  expect_voiced(song, lines)
}

test "six parts earn a high reward at every move, among points that are all tens" with scenarios {
  song = """
    part S1 C4 A5
    part S2 C4 G5
    part A G3 D5
    part T C3 G4
    part B1 G2 E4
    part B2 E2 C4
    charge 50 for crossing
    charge 10 for leaps over 1
    charge 30 for gaps under 1
    charge 80 for inversions
    forbid parallel octaves in T B2
    reward 2000 for parallel thirds in S1 S2
    chords F Gm C7
    S1 A4 Bb4 G4
    S2 F4 . .
    A C4 . .
    T A3 . .
    B1 F3 . .
    B2 F2 . .
    """
  lines = """
    chords  F   Gm   C7
    S1      A4  Bb4  G4
    S2      F4  G4   E4
    A       C4  D4   C4
    T       A3  Bb3  Bb3
    B1      F3  G3   G3
    B2      F2  G2   C3

    # Cost -3870, with 23 semitones of movement
    #      0  charge 50 for crossing (x0)
    #    130  charge 10 for leaps over 1 (x13)
    #      0  charge 30 for gaps under 1 (x0)
    #      0  charge 80 for inversions (x0)
    #  -4000  reward 2000 for parallel thirds in S1 S2 (x2)
    """
  expect_voiced(song, lines)
}

test "a lone part moves by one semitone, from a fixed note that keeps its odd spelling"
    with scenarios {
  song = """
    part Solo C4 C5
    chords (C,E) Fsus4
    Solo Fb4 .
    """
  lines = """
    chords  (C,E)  Fsus4
    Solo    Fb4    F4

    # Cost 0, with 1 semitone of movement
    """
  expect_voiced(song, lines)
}
