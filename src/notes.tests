test "pitches have their MIDI numbers" {
  (text, number) = each(
    ("C4", 60),
    ("A4", 69),
    ("Bb3", 58),
    ("F#2", 42),
    ("Cb4", 59),
    ("B#3", 60),
    ("Ebb4", 62),
    ("C-1", 0),
    ("G9", 127),
  )

  named = parse_pitch(text) else panic("it's a pitch")
  expect Int(named.pitch) == number
  expect named.name() == text
}

test "text that isn't a note and an octave on the keyboard isn't a pitch" {
  text = each("", "C", "H4", "c4", "C#b4", "C4x", "G#9", "Cb-1", "C9223372036854775807", "Cé", "é")
  expect parse_pitch(text) is none
}

test "every spelling of every pitch reads back" {
  for fifths in -22..=26 {
    note = Note { fifths }
    expect parse_note(note.name()) == note
    for pitch in Int(note.class())..128 by 12 {
      named = NamedPitch { note, pitch: u8(pitch) }
      expect parse_pitch(named.name()) == named
    }
  }
}

test "a pitch that's read is of its note's class" (fifths: i8, octave: i8) {
  text = "{Note { fifths }.name()}{octave}"
  if parse_pitch(text) is some(named) { expect named.pitch % 12 == named.note.class() }
}
