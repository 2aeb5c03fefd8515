// A song: the parts, the rules, the chords, and the notes that are fixed under them. reading.stet
// makes one from a file.
import ./chords { Chord }
import ./meaning
import ./notes { NamedPitch, Note, Pitch, PitchClass }
import ./rules { Rule, Spacing }

// It sings some part's line an octave higher, and adds nothing to the harmony.
pub data Descant { name: Text, low: Pitch, high: Pitch }

// One of the parts that make the harmony. The rules and the searches count only these.
pub data Part { name: Text, low: Pitch, high: Pitch, descants: List<Descant> = [] }
  where low <= high

// Whether it has the note an octave above its part's.
pub fn Descant.can_follow(self, pitch: u8) -> Bool { @low <= Int(pitch) + 12 <= @high }

// Whether the part and all its descants would be in range.
pub fn Part.can_take(self, pitch: u8) -> Bool {
  claim result == meaning.is_within(self, pitch)

  @low <= pitch <= @high and @descants.all(descant => descant.can_follow(pitch))
}

// Whoever a `part` line declares, which is one of the song's parts or a descant of that part.
pub data Singer { name: Text, part: Size, is_descant: Bool }

// One chord of the song.
pub data Beat {
  chord: Chord,
  fixed: List<NamedPitch?>,  // One for each part.
}

// A `chords` line, with its number in the file and the position of its first beat.
pub data Line { number: Size, start: Size }

// A long song has the same few beats again and again. So each kind of beat is kept once, and
// whatever depends only on the beat is worked out once.
pub data Song {
  parts: List<Part>,
  singers: List<Singer>,  // In the order that they're declared and printed.
  rules: List<Rule>,
  kinds: List<Beat>,
  order: List<u32>,  // For each beat, its position in `kinds`.
  lines: List<Line>,
}
  where parts.size > 0
    and order.size > 0
    and (every beat in kinds { beat.fixed.size == parts.size })
    and every rule in rules { rule.suits(parts.size) }

pub fn Song.beat(self, at: Size) -> read Beat { @kinds[@order[at]] }

// The line that a beat is on.
pub fn Song.line_of(self, at: Size) -> Line {
  @lines[@lines.partition_point(line => line.start <= at) - 1]
}

// The kinds of the first `beats` chords. They come first, since kinds are numbered as they're met.
pub fn Song.kinds_before(self, beats: Size) -> [Beat] {
  last = @order[..beats].max() else return []
  @kinds[..last + 1]
}

// The song as far as its first `beats` chords.
pub fn Song.opening(self, beats: Size) -> Song {
  require 0 < beats <= @order.size

  Song {
    parts: @parts,
    singers: @singers,
    rules: @rules,
    kinds: @kinds_before(beats).list(),
    order: @order[..beats].list(),
    lines: @lines.filter(line => line.start < beats),
  }
}

// Whether some fixed note is `class`, in any octave.
pub fn Beat.fixes(self, class: PitchClass) -> Bool {
  @fixed.any(fixed => fixed is some(note) and note.pitch % 12 == class)
}

pub fn Song.forbids(self, spacing: Spacing) -> Bool {
  @rules.any(rule => rule.verdict is :forbid and rule.feature == :spacing(spacing))
}

// Whether one of the chord's tones may be left out, however many parts are open.
pub fn Song.allows_missing(self, chord: Chord, tone: Note) -> Bool {
  claim result == meaning.may_be_missing(self, chord, tone)

  @rules.any(
    rule => rule.verdict is :allow
      and rule.feature is :missing(selector)
      and chord.selects(selector, tone)
  )
}

// The note that has to be the chord's lowest, if one has to be.
pub fn Song.required_bass(self, chord: Chord) -> PitchClass? {
  if chord.bass is some(bass) { return bass.class() }
  if @forbids(:inversions) { chord.root().class() } else { none }
}
