// Chord symbols such as Bb, Gm7 and F/C, and chords that are spelled out, such as (C,E,Bb).
import ./meaning
import ./notes { Note, PitchClass }

pub data Chord {
  symbol: Text,
  tones: List<Note>,  // The root comes first, and no pitch class comes twice.
  bass: Note?,        // The note after the slash, which is also one of the tones.
}
  where tones.size > 0 and every at, tone in tones {
    every earlier in 0..at { tones[earlier].class() != tone.class() }
  }

// Each tone of a kind of chord, spelled as it is when the root is C.
table tones_on_c(suffix: Str) -> Str? {
  ""      => "C E G"
  "m"     => "C Eb G"
  "dim"   => "C Eb Gb"
  "aug"   => "C E G#"
  "sus2"  => "C D G"
  "sus4"  => "C F G"
  "5"     => "C G"
  "6"     => "C E G A"
  "m6"    => "C Eb G A"
  "7"     => "C E G Bb"
  "maj7"  => "C E G B"
  "m7"    => "C Eb G Bb"
  "m7b5"  => "C Eb Gb Bb"
  "dim7"  => "C Eb Gb Bbb"
  "7sus4" => "C F G Bb"
  "add9"  => "C E G D"
  "9"     => "C E G Bb D"
  "maj9"  => "C E G B D"
  "m9"    => "C Eb G Bb D"
  else    => none
}

fn parse_notes(text: Str, separator: u8) -> List<Note>? {
  require separator < 128

  var parsed = List<Note>()
  for name in text.split(separator) { parsed.push(try notes.parse_note(name)) }
  parsed
}

fn parse_tones(text: Str) -> List<Note>? {
  if text.strip_prefix("(") is some(rest) { return parse_notes(try rest.strip_suffix(")"), ',') }

  (root, suffix) = try notes.read_note(text)
  on_c = try parse_notes(try tones_on_c(suffix), ' ')
  on_c.map(tone => Note { fifths: root.fifths + tone.fifths })
}

pub fn parse(symbol: Str) -> Chord? {
  (body, after_slash) = symbol.cut('/')
  var written = try parse_tones(body), bass: Note? = none
  if after_slash is some(name) {
    note = try notes.parse_note(name)
    written.push(note)
    bass = note
  }

  var tones = List<Note>()
  for note in written {
    if not tones.any(tone => tone.class() == note.class()) { tones.push(note) }
  }

  Chord { symbol, tones, bass }
}

pub fn Chord.root(self) -> Note { @tones[0] }

// The chord's own spelling of a pitch class, or none if that isn't in the chord.
pub fn Chord.tone_of(self, class: PitchClass) -> Note? {
  @tones.first_where(tone => tone.class() == class)
}

// A tone's place in its chord, by how many letters its name is above the root's.
pub table Degree | letters: Int {
  root           | 0
  second         | 1
  third          | 2
  fourth         | 3
  fifth          | 4
  sixth          | 5
  seventh        | 6
}

// How a rule names some of each chord's tones. README.md calls it NOTE.
pub type Selector = degree(Degree) | named(PitchClass)

pub fn parse_selector(word: Str) -> Selector? {
  if word == "ninth" { return :degree(:second) }
  if Degree.from_name(word) is some(degree) { return :degree(degree) }
  :named((try notes.parse_note(word)).class())
}

pub fn Chord.selects(self, selector: Selector, tone: Note) -> Bool {
  claim result == meaning.fits(selector, self, tone)

  fifths = tone.fifths - @root().fifths
  match selector {
    :named(class) => tone.class() == class
    :degree(:root) => fifths == 0
    :degree(:fifth) => fifths == 1
    :degree(degree) => fifths.floor_mod(7) * 4 % 7 == degree.letters  // A fifth is four letters.
  }
}
