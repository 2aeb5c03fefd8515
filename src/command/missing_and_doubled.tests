// The rules on missing and doubled notes, and the `allow` line.
import server/scenarios { run_command }
import ./runs { expect_voiced, quartet, refusal, trio, with_tool }

test "a missing third can be forbidden" with scenarios {
  song = trio + """
    forbid crossing
    forbid inversions
    forbid missing third
    charge 1 for leaps over 2
    chords F C7 F
    Soprano A4 G4 F4
    Alto C4 . .
    Bass F3 . .
    """
  lines = """
    chords   F   C7  F
    Soprano  A4  G4  F4
    Alto     C4  E4  A3
    Bass     F3  C3  F3

    # Cost 13, with 25 semitones of movement
    #  13  charge 1 for leaps over 2 (x13)
    """
  expect_voiced(song, lines)
}

test "a doubled note can be forbidden or rewarded" with scenarios {
  song = quartet + """
    forbid crossing
    forbid doubled E
    reward 2 for doubled root
    charge 1 for leaps over 2
    chords C C
    Soprano C5 E5
    Alto E4 .
    Tenor G3 .
    Bass C3 .
    """
  lines = """
    chords   C   C
    Soprano  C5  E5
    Alto     E4  C4
    Tenor    G3  G3
    Bass     C3  C3

    # Cost 0, with 8 semitones of movement
    #  -4  reward 2 for doubled root (x2)
    #   4  charge 1 for leaps over 2 (x4)
    """
  expect_voiced(song, lines)
}

test "fixed notes count as missing or doubled, by their pitch" with scenarios {
  song = quartet + """
    forbid crossing
    charge 5 for doubled third
    charge 7 for missing ninth
    charge 3 for missing seventh
    charge 1 for doubled Gb
    charge 2 for missing fifth
    chords D Csus2 Bdim (C,E,A#)
    Soprano F#5 C5 B4 C5
    Alto Gb4 G4 D4 G4
    Tenor F#3 G3 D3 E3
    Bass D3 C3 B2 C3
    """
  lines = """
    chords   D    Csus2  Bdim  (C,E,A#)
    Soprano  F#5  C5     B4    C5
    Alto     Gb4  G4     D4    G4
    Tenor    F#3  G3     D3    E3
    Bass     D3   C3     B2    C3

    # Cost 26, with 31 semitones of movement
    #  15  charge 5 for doubled third (x3)
    #   7  charge 7 for missing ninth (x1)
    #   0  charge 3 for missing seventh (x0)
    #   2  charge 1 for doubled Gb (x2)
    #   2  charge 2 for missing fifth (x1)
    """
  expect_voiced(song, lines)
}

test "three parts end on the root, without a fifth, if it's allowed to be missing" with scenarios {
  song = trio + """
    forbid crossing
    charge 8 for inversions
    allow missing fifth
    chords C F
    Soprano G4 F4
    Alto C4 .
    Bass E3 .
    """
  lines = """
    chords   C   F
    Soprano  G4  F4
    Alto     C4  A3
    Bass     E3  F3

    # Cost 8, with 6 semitones of movement
    #  8  charge 8 for inversions (x1)
    #  0  allow missing fifth (x1)
    """
  expect_voiced(song, lines)
}

test "a chord with no room for its third is sung without it, at a price" with scenarios {
  song = """
    part Soprano C4 A5
    part Mezzo B3 F5
    part Alto G3 C5
    forbid crossing
    allow missing third
    allow missing fifth
    charge 20 for missing third
    charge 1 for gaps under 1
    chords Bb F/C C7 F
    Soprano F4 F4 G4 A4
    """
  lines = """
    chords   Bb   F/C  C7  F
    Soprano  F4   F4   G4  A4
    Mezzo    D4   F4   E4  F4
    Alto     Bb3  C4   C4  C4

    # Cost 21, with 11 semitones of movement
    #   0  allow missing third (x1)
    #   0  allow missing fifth (x0)
    #  20  charge 20 for missing third (x1)
    #   1  charge 1 for gaps under 1 (x1)
    """
  expect_voiced(song, lines)
}

test "a required bass and a diminished fifth are sung, whatever is allowed to be missing"
    with scenarios {
  song = quartet + """
    forbid crossing
    allow missing fifth
    allow missing seventh
    charge 1 for leaps over 0
    chords Dm Ddim Dm/A Dm/C
    Soprano D5 D5 D5 D5
    Alto F4 . . .
    Tenor F3 . . .
    Bass D3 . . .
    """
  lines = """
    chords   Dm  Ddim  Dm/A  Dm/C
    Soprano  D5  D5    D5    D5
    Alto     F4  F4    F4    F4
    Tenor    F3  F3    F3    F3
    Bass     D3  Ab2   A2    C3

    # Cost 10, with 10 semitones of movement
    #   0  allow missing fifth (x2)
    #   0  allow missing seventh (x0)
    #  10  charge 1 for leaps over 0 (x10)
    """
  expect_voiced(song, lines)
}

test "forbidding a missing note beats allowing it" with scenarios {
  song = quartet + """
    forbid crossing
    allow missing third
    forbid missing third
    chords F F
    Soprano A4 C5
    Alto F4 F4
    Tenor C4 C4
    Bass F3 F3
    """
  with_tool(() => {
    named = "chord 2 (F, number 2 on line 8) can't be reached:"
    expect run_command("", input: song)
      == refusal(1, "{named} no voicing of it fits the ranges, the fixed notes and the rules")
  })
}

test "forbidding a missing third keeps it when a pasted line leaves too few parts open"
    with scenarios {
  song = quartet + """
    forbid crossing
    forbid inversions
    charge 1 for leaps over 0
    allow missing fifth
    chords G7 F
    Soprano G4 F4
    Tenor F3 F3

    """
  with_tool(() => {
    expect run_command("", input: song).stdout.contains("Alto     B3  C4\n")
    expect run_command("", input: "{song}forbid missing third").stdout == """
      chords   G7  F
      Soprano  G4  F4
      Alto     B3  A3
      Tenor    F3  F3
      Bass     G2  F2

      # Cost 6, with 6 semitones of movement
      #  6  charge 1 for leaps over 0 (x6)
      #  0  allow missing fifth (x2)

      """
  })
}

test "nothing but a missing note can be allowed" with scenarios {
  song = "part Soprano C4 A5\npart Alto G3 D5\nallow missing fifth\nallow doubled third\nchords F\n"
  with_tool(() => {
    expect run_command("", input: song)
      == refusal(2, "line 4: expected 'allow missing NOTE', as in 'allow missing fifth'")
  })
}
