// The rules on leaps, parallels and spacing, and how a result is spelled and totaled.
import server/scenarios { run_command }
import ./runs { duet, quartet, with_tool }

test "fixed octaves are no parallel if they move apart, or stay where they are" with scenarios {
  song = quartet + """
    forbid crossing
    forbid parallel octaves in Soprano Bass
    charge 1 for leaps over 0
    chords F C C7 F
    Soprano F5 C5 C5 A4
    Alto A4 . G4 F4
    Tenor . . G3 F3
    Bass F2 C3 C3 .
    """
  with_tool(() => {
    expect run_command("", input: song).stdout == """
      chords   F   C   C7  F
      Soprano  F5  C5  C5  A4
      Alto     A4  G4  G4  F4
      Tenor    C3  E3  G3  F3
      Bass     F2  C3  C3  C3

      # Cost 28, with 28 semitones of movement
      #  28  charge 1 for leaps over 0 (x28)

      """
  })
}

test "a fixed note keeps its spelling, and the others take the chord's" with scenarios {
  with_tool(() => {
    expect run_command("", input: "{duet}chords (Cb,Gb)\nHigh F#4").stdout
      == "chords  (Cb,Gb)\nHigh    F#4\nLow     Cb4\n\n# Cost 0, with 0 semitones of movement\n"
  })
}
