// A required bass that a fixed note already sings, and when an open part may double it.
import server/scenarios { run_command }
import ./runs { expect_voiced, quartet, refusal, trio, with_tool }

test "an open part doubles a slash chord's bass under a melody that has it" with scenarios {
  song = trio + """
    chords F F/C C F
    Soprano A4 C5 G4 A4
    Alto C4 . . .
    Bass F3 . . F3
    """
  lines = """
    chords   F   F/C  C   F
    Soprano  A4  C5   G4  A4
    Alto     C4  A3   C4  C4
    Bass     F3  C3   E3  F3

    # Cost 0, with 26 semitones of movement
    """
  expect_voiced(song, lines)
}

test "four parts leave a note out of a seventh chord to double its bass" with scenarios {
  song = quartet + """
    forbid crossing
    charge 1 for leaps over 2
    chords F C7/G F/A
    Soprano F4 G4 A4
    Bass F3 . .
    """
  lines = """
    chords   F   C7/G  F/A
    Soprano  F4  G4    A4
    Alto     C4  E4    F4
    Tenor    A3  Bb3   C4
    Bass     F3  G3    A3

    # Cost 2, with 16 semitones of movement
    #  2  charge 1 for leaps over 2 (x2)
    """
  expect_voiced(song, lines)
}

test "four parts leave a note out of a seventh chord to double its root, with no inversions"
    with scenarios {
  song = quartet + """
    forbid crossing
    forbid inversions
    charge 3 for upper gaps over 9
    chords F C7 F
    Soprano A4 C5 A4
    Tenor C4 . .
    Bass F3 . .
    """
  lines = """
    chords   F   C7   F
    Soprano  A4  C5   A4
    Alto     F4  E4   F4
    Tenor    C4  Bb3  C4
    Bass     F3  C3   F3

    # Cost 0, with 22 semitones of movement
    #  0  charge 3 for upper gaps over 9 (x0)
    """
  expect_voiced(song, lines)
}

test "three parts can end on the melody's root if inversions are forbidden" with scenarios {
  song = trio + """
    forbid crossing
    forbid inversions
    charge 2 for gaps under 1
    chords C F
    Soprano G4 F4
    Alto E4 .
    """
  lines = """
    chords   C   F
    Soprano  G4  F4
    Alto     E4  C4
    Bass     C3  F3

    # Cost 0, with 11 semitones of movement
    #  0  charge 2 for gaps under 1 (x0)
    """
  expect_voiced(song, lines)
}

test "no note is left out for the bass if there's a part to spare, even to save points"
    with scenarios {
  song = quartet + """
    forbid crossing
    charge 1 for leaps over 0
    chords F5 F/C
    Soprano C5 C5
    Alto F4 .
    Tenor C4 .
    Bass C3 .
    """
  lines = """
    chords   F5  F/C
    Soprano  C5  C5
    Alto     F4  F4
    Tenor    C4  A3
    Bass     C3  C3

    # Cost 3, with 3 semitones of movement
    #  3  charge 1 for leaps over 0 (x3)
    """
  expect_voiced(song, lines)
}

test "no note is left out to join a fixed bass that's listed later" with scenarios {
  song = quartet + """
    forbid crossing
    charge 1 for leaps over 0
    chords C/G C7/G
    Soprano C5 .
    Alto E4 .
    Tenor G3 .
    Bass G3 G3
    """
  lines = """
    chords   C/G  C7/G
    Soprano  C5   C5
    Alto     E4   E4
    Tenor    G3   Bb3
    Bass     G3   G3

    # Cost 3, with 3 semitones of movement
    #  3  charge 1 for leaps over 0 (x3)
    """
  expect_voiced(song, lines)
}

test "charging for inversions doesn't make the root a required bass" with scenarios {
  song = trio + """
    forbid crossing
    charge 8 for inversions
    chords C F
    Soprano G4 F4
    Alto C4 .
    Bass E3 .
    """
  lines = """
    chords   C   F
    Soprano  G4  F4
    Alto     C4  C4
    Bass     E3  A3

    # Cost 16, with 7 semitones of movement
    #  16  charge 8 for inversions (x2)
    """
  expect_voiced(song, lines)
}

test "a chord is refused if no part can reach its bass below the melody" with scenarios {
  with_tool(() => {
    song = "part Soprano C4 A5\npart Alto G3 D5\npart Bass D3 B3\nchords F F/C\nSoprano A4 C5\n"
    named = "chord 2 (F/C, number 2 on line 4) can't be reached:"
    expect run_command("", input: song)
      == refusal(1, "{named} no voicing of it fits the ranges, the fixed notes and the rules")
  })
}

const low_trio = "part Soprano C4 A5\npart Tenor C3 G4\npart Bass F2 C4\nforbid crossing\n"

test "the Bass joins a Tenor that's fixed on a slash chord's bass" with scenarios {
  song = low_trio + """
    chords F/C
    Soprano A4
    Tenor C3
    """
  lines = """
    chords   F/C
    Soprano  A4
    Tenor    C3
    Bass     C3

    # Cost 0, with 0 semitones of movement
    """
  expect_voiced(song, lines)
}

test "the Bass joins a Tenor that's fixed on the root, if inversions are forbidden" with scenarios {
  song = quartet + """
    forbid crossing
    forbid inversions
    charge 2 for gaps under 1
    chords F C7 F
    Soprano A4 . A4
    Alto F4 . F4
    Tenor F3 C3 C3
    """
  lines = """
    chords   F   C7   F
    Soprano  A4  Bb4  A4
    Alto     F4  E4   F4
    Tenor    F3  C3   C3
    Bass     F2  C3   F2

    # Cost 2, with 23 semitones of movement
    #  2  charge 2 for gaps under 1 (x1)
    """
  expect_voiced(song, lines)
}

test "the cost chooses between doubling the bass in unison and an octave below" with scenarios {
  song = quartet + """
    forbid crossing
    charge 1 for leaps over 2
    chords C/G C7/G
    Soprano C5 .
    Alto E4 .
    Tenor G3 G3
    Bass G3 .
    """
  lines = """
    chords   C/G  C7/G
    Soprano  C5   C5
    Alto     E4   E4
    Tenor    G3   G3
    Bass     G3   G3

    # Cost 0, with 0 semitones of movement
    #  0  charge 1 for leaps over 2 (x0)
    """
  expect_voiced(song, lines)
}

test "no note is left out for a unison on the bass if there's a part to spare" with scenarios {
  song = quartet + """
    forbid crossing
    charge 1 for leaps over 0
    chords Am/C F/C
    Soprano C5 .
    Alto A3 .
    Tenor E3 C3
    Bass C3 .
    """
  lines = """
    chords   Am/C  F/C
    Soprano  C5    F5
    Alto     A3    A3
    Tenor    E3    C3
    Bass     C3    C3

    # Cost 9, with 9 semitones of movement
    #  9  charge 1 for leaps over 0 (x9)
    """
  expect_voiced(song, lines)
}

test "a unison on the bass is refused if it's forbidden, or would take a note's place needlessly"
    with scenarios {
  men = "part Tenor1 C3 A4\npart Tenor2 C3 G4\npart Baritone G2 E4\npart Bass F2 C4\n"
  song = each(
    "{low_trio}forbid gaps under 1\nchords F F/C\nSoprano A4 A4\nTenor C4 C3\n",
    "{men}forbid crossing\nchords F F/C\nTenor2 F3 C3\n",
  )

  with_tool(() => {
    named = "chord 2 (F/C, number 2 on line 6) can't be reached:"
    expect run_command("", input: song)
      == refusal(1, "{named} no voicing of it fits the ranges, the fixed notes and the rules")
  })
}
