// Descants, which sing a part's line an octave higher.
import sim
import server/scenarios { run_command }
import /src/notes
import /src/samples
import ./runs { expect_pasted_back, expect_voiced, quartet, refusal, with_tool }

test "a descant sings its part's line an octave higher, and no rule counts it" with scenarios {
  song = """
    part Descant C4 A5 octave above Tenor
    part Soprano C4 A5
    part Alto G3 D5
    part Tenor C3 G4
    part Bass F2 C4
    forbid crossing
    forbid parallel octaves
    charge 1 for leaps over 2
    charge 8 for inversions
    charge 3 for upper gaps over 9
    chords F Bb F/C C7 F
    Soprano A4 Bb4 A4 G4 F4
    """
  lines = """
    chords   F   Bb   F/C  C7   F
    Descant  C5  D5   C5   Bb4  A4
    Soprano  A4  Bb4  A4   G4   F4
    Alto     F4  F4   F4   E4   C4
    Tenor    C4  D4   C4   Bb3  A3
    Bass     F2  Bb2  C3   C3   F3

    # Cost 8, with 30 semitones of movement
    #  8  charge 1 for leaps over 2 (x8)
    #  0  charge 8 for inversions (x0)
    #  0  charge 3 for upper gaps over 9 (x0)
    """
  expect_voiced(song, lines)
}

test "a part may have several descants, which aren't its neighbors" with scenarios {
  song = """
    part Soprano C4 A5
    part Alto G3 D5
    part Trebles G4 D6 octave above Alto
    part Bass F2 C4
    part Boys F3 C5 octave above Bass
    part Girls E3 D5 octave above Bass
    forbid crossing
    charge 1 for leaps over 0
    charge 2 for doubled root
    charge 3 for parallel octaves
    chords Gb Cb
    Soprano Bb4 Cb5
    Bass Gb3 .
    chords Db7 Gb
    Soprano Cb5 Bb4
    """
  lines = """
    chords   Gb   Cb
    Soprano  Bb4  Cb5
    Alto     Db4  Eb4
    Trebles  Db5  Eb5
    Bass     Gb3  Gb3
    Boys     Gb4  Gb4
    Girls    Gb4  Gb4

    chords   Db7  Gb
    Soprano  Cb5  Bb4
    Alto     Db4  Db4
    Trebles  Db5  Db5
    Bass     F3   Gb3
    Boys     F4   Gb4
    Girls    F4   Gb4

    # Cost 8, with 8 semitones of movement
    #  8  charge 1 for leaps over 0 (x8)
    #  0  charge 2 for doubled root (x0)
    #  0  charge 3 for parallel octaves (x0)
    """
  expect_voiced(song, lines)
}

test "a descant isn't an open part" with scenarios {
  song = """
    part Descant C4 A5 octave above Tenor
    part Tenor C3 G4
    part Bass F2 C4
    forbid crossing
    allow missing seventh
    charge 5 for missing third
    charge 1 for leaps over 0
    chords F C7 F
    Tenor C4 Bb3 A3
    Bass F3 . .
    """
  lines = """
    chords   F   C7   F
    Descant  C5  Bb4  A4
    Tenor    C4  Bb3  A3
    Bass     F3  E3   F3

    # Cost 10, with 5 semitones of movement
    #  0  allow missing seventh (x0)
    #  5  charge 5 for missing third (x1)
    #  5  charge 1 for leaps over 0 (x5)
    """
  expect_voiced(song, lines)
}

const descant = "part Descant C4 A5 octave above Tenor\n"

test "a descant follows a part of the harmony, and no rule can name it" with scenarios {
  (song, message) = each(
    (
      "{quartet}{descant}part Flute C5 A6 octave above Descant\nchords F\n",
      "line 6: 'Descant' is itself a descant, so it can't have one",
    ),
    (
      "{quartet}part Descant C4 A5 octave above Baritone\nchords F\n",
      "line 5: there's no part named 'Baritone'",
    ),
    (
      "{descant}{quartet}forbid leaps over 7 in Descant\nchords F C\n",
      "line 6: 'Descant' is a descant, so no rule counts it",
    ),
  )

  with_tool(() => { expect run_command("", input: song) == refusal(2, message) })
}

test "a chord that would take a descant out of its range can't be reached" with scenarios {
  (range, tenor, reason) = each(
    ("C4 E5", "G4", "the fixed note for Tenor takes Descant outside its range"),
    ("D4 A5", "C3", "the fixed note for Tenor takes Descant outside its range"),
    ("C4 G9", "C5", "the fixed note for Tenor is outside that part's range"),
    (
      "C4 G9",
      "G9",
      "the fixed note for Tenor is outside that part's range, and takes Descant outside its range",
    ),
    ("A5 C7", ".", "no voicing of it fits the ranges, the fixed notes and the rules"),
  )

  song = "{quartet}part Descant {range} octave above Tenor\nchords C\nTenor {tenor}\n"
  with_tool(() => {
    expect run_command("", input: song)
      == refusal(1, "chord 1 (C, number 1 on line 6) can't be reached: {reason}")
  })
}

test "a later chord that takes a descant out of its range is named by its own line" with scenarios {
  song = "{quartet}part Descant C4 E5 octave above Tenor\nchords F C\nchords F\nTenor F4\n"
  with_tool(() => {
    named = "chord 3 (F, number 1 on line 7) can't be reached:"
    expect run_command("", input: song)
      == refusal(1, "{named} the fixed note for Tenor takes Descant outside its range")
  })
}

test "a descant's octave is numbered by its letter, up to the top of the keyboard" with scenarios {
  song = """
    part Low C-1 G9
    part High C-1 G9 octave above Low
    chords C C C C
    Low C-1 B#3 Cb4 G8
    """
  lines = """
    chords  C    C    C    C
    Low     C-1  B#3  Cb4  G8
    High    C0   B#4  Cb5  G9

    # Cost 0, with 117 semitones of movement
    """
  expect_voiced(song, lines)
}

test "a descant's line fixes its part's notes" with scenarios {
  song = """
    part Descant C4 A5 octave above Tenor
    part Soprano C4 A5
    part Alto G3 D5
    part Tenor C3 G4
    part Bass F2 C4
    forbid crossing
    charge 1 for leaps over 2
    charge 8 for inversions
    chords F Bb C7 F
    Descant . A#4 G4 A4
    Soprano A4 Bb4 Bb4 A4
    Tenor C4 . . A3
    """
  lines = """
    chords   F   Bb   C7   F
    Descant  C5  A#4  G4   A4
    Soprano  A4  Bb4  Bb4  A4
    Alto     F4  F4   E4   C4
    Tenor    C4  A#3  G3   A3
    Bass     F3  D3   C3   F3

    # Cost 15, with 24 semitones of movement
    #  7  charge 1 for leaps over 2 (x7)
    #  8  charge 8 for inversions (x1)
    """
  expect_voiced(song, lines)
}

test "if a descant's line and its part's disagree, the later one is the mistake" with scenarios {
  with_tool(() => {
    expect run_command("", input: "{descant}{quartet}chords F C\nTenor A3 G3\nDescant A4 C5\n")
      == refusal(
        2,
        "line 8: Descant has C5 for chord number 2, but an earlier line fixed Tenor's note there as G3",
      )
  })
}

test "a descant's line can be pasted back with the others" with scenarios {
  range = each("C4 A5", "A4 F5")
  expect_pasted_back(
    "part Descant {range} octave above Tenor\n{quartet}part Boys C3 C5 octave above Bass\n"
      + "forbid crossing\nforbid parallel octaves\ncharge 1 for leaps over 2\n",
    each("chords F Bb F/C C7 F", "chords Cb (C,D,E,F#,G#,Bb)\nchords F\nDescant B#4"),
  )
}

// Each row of a song's one table, by its heading.
fn rows_of(printed: Str) -> Map<Text, List<notes.NamedPitch>> {
  (table, _) = printed.cut_text("\n\n")
  var rows = Map<Text, List<notes.NamedPitch>>()
  for line in table.lines()[1..] {
    words = line.words().list()
    rows[words[0]] = words[1..].map(word => notes.parse_pitch(word) else panic("it's a pitch"))
  }

  rows
}

test "any descant is printed in range, an octave above its part, and pastes back" (_run: u16)
    with scenarios {
  var lines = quartet.lines().map(line => Text(line)), leads = List<(Text, Text, Int)>()
  for lead in [("Alto", 67), ("Tenor", 60), ("Tenor", 60), ("Bass", 53)] {
    if Sim.below(2) == 0 { continue }
    (name, low) = ("D{leads.size}", lead.1 + Sim.below(7) - 3)
    range = "{samples.pitch_name(low)} {samples.pitch_name(low + 16)}"
    lines.insert(Sim.below(lines.size + 1), "part {name} {range} octave above {lead.0}")
    leads.push((name, lead.0, low))
  }

  heading = "{lines.join("\n")}\ncharge 1 for leaps over 1\ncharge 3 for parallel octaves\n"
    + "charge 2 for crossing\ncharge 1 for doubled third\n"
  symbols = List.filled_by(1 + Sim.below(3), _ => sim.one_of(["C", "Cb", "G#", "Bbm7", "F#dim"]))
  with_tool(() => {
    voiced = run_command("", input: "{heading}chords {symbols.join(" ")}")
    expect voiced.exit_code == 0
    rows = rows_of(voiced.stdout)
    expect rows.keys() == lines.map(line => Text(line.words().list()[1]))
    for (name, lead, low) in leads {
      expect rows[name] == rows[lead].map(own => notes.NamedPitch { ..own, pitch: own.pitch + 12 })
      expect rows[name].all(own => low <= own.pitch <= low + 16)
    }

    expect run_command("", input: heading + voiced.stdout) == voiced
  })
}
