// Note names such as Bb, and pitches such as Bb3.

// A MIDI note number, in which middle C (C4) is 60.
pub type Pitch = u8 where it <= 127

// A note without its octave or spelling, in semitones above C.
pub type PitchClass = u8 where it < 12

// A spelled note, as its distance from C in fifths: F is -1, G is 1, Bb is -2 and A# is 10. Adding
// an interval in fifths keeps the spelling right, so the third of D is F# and never Gb.
pub data Note { fifths: Int }

// A pitch with the name that it was written by.
pub data NamedPitch { note: Note, pitch: Pitch }

const letters = "FCGDAEB"

pub fn Note.class(self) -> PitchClass {
  claim result == (7 * @fifths).floor_mod(12)

  u8(@fifths.floor_mod(12) * 7 % 12)
}

// The letter's position in `letters`.
fn Note.letter(self) -> Int { (@fifths + 1).floor_mod(7) }

// Flats count as negative sharps.
fn Note.sharps(self) -> Int { (@fifths + 1).floor_div(7) }

// The octave's number belongs to the letter, so Cb is -1 and B# is 12.
fn Note.semitones_above_c(self) -> Int { Note { fifths: @letter() - 1 }.class() + @sharps() }

pub spec fn Note.spelled(self) -> [u8] {
  sharps = (@fifths + 1).floor_div(7)
  [letters.bytes[(@fifths + 1).floor_mod(7)]]
    + repeated_byte('#', max(sharps, 0))
    + repeated_byte('b', max(-sharps, 0))
}

fn Note.add_name(self, edit text: Text) {
  claim text.bytes == (old text).bytes + @spelled()

  text.push_char(Char(letters[@letter()]))
  spec start = text.bytes
  for done in 0..@sharps() {
    invariant text.bytes == start + repeated_byte('#', done)

    text.push('#')
  }

  for _ in @sharps()..0 { text.push('b') }
}

pub fn Note.name(self) -> Text {
  var text = ""
  @add_name(edit text)
  text
}

// Reads a note from the start of `text`, and returns it with the text that follows.
pub fn read_note(text: Str) -> (Note, Str)? {
  letter = try letters.bytes.find(try text.get(0))
  after_sharps = text.skip(1, "#")
  if after_sharps > 1 {
    return (Note { fifths: letter - 1 + 7 * (after_sharps - 1) }, text[after_sharps..])
  }

  after_flats = text.skip(1, "b")
  (Note { fifths: letter - 1 - 7 * (after_flats - 1) }, text[after_flats..])
}

pub fn parse_note(text: Str) -> Note? {
  (note, rest) = try read_note(text)
  if rest.is_empty() { note } else { none }
}

pub fn parse_pitch(text: Str) -> NamedPitch? {
  (note, rest) = try read_note(text)
  octave = Int(try i32.of(try rest.to_int()))
  NamedPitch { note, pitch: try Pitch.of(12 * (octave + 1) + note.semitones_above_c()) }
}

pub spec fn NamedPitch.spelled(self) -> [u8] {
  @note.spelled() + signed_decimal((@pitch - @note.semitones_above_c()).floor_div(12) - 1)
}

pub fn NamedPitch.add_name(self, edit text: Text) {
  claim text.bytes == (old text).bytes + @spelled()

  @note.add_name(edit text)
  text.add_int((Int(@pitch) - @note.semitones_above_c()).floor_div(12) - 1)
}

pub fn NamedPitch.name(self) -> Text {
  claim result.bytes == @spelled()

  var text = ""
  @add_name(edit text)
  text
}
