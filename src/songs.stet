// A song file: the parts, the rules, the chords, and the notes that are fixed under them.
import hint
import parallel
import ./chords { Chord }
import ./notes { NamedPitch, Pitch, PitchClass }
import ./rules { Rule, Spacing }
import ./lexicon { Lexicon, Links, Word }

pub data Part { name: Text, low: Pitch, high: Pitch } where low <= high

// One chord of the song.
pub data Beat {
  chord: Chord,
  fixed: List<NamedPitch?>,  // One for each part.
}

// A `chords` line, with its number in the file and the position of its first beat.
pub data Line { number: Size, start: Size }

// A long song has the same few beats again and again. So each kind of beat is kept once, and
// whatever depends only on the beat is worked out once.
pub data Song {
  parts: List<Part>,
  rules: List<Rule>,
  kinds: List<Beat>,
  order: List<u32>,  // For each beat, its position in `kinds`.
  lines: List<Line>,
} where every beat in kinds { beat.fixed.size == parts.size }

pub fn Song.beat(self, at: Size) -> read Beat { @kinds[@order[at]] }

// The line that a beat is on.
pub fn Song.line_of(self, at: Size) -> Line {
  @lines[@lines.partition_point(line => line.start <= at) - 1]
}

// Whether some fixed note is `class`, in any octave.
pub fn Beat.fixes(self, class: PitchClass) -> Bool {
  @fixed.any(fixed => fixed is some(note) and note.pitch % 12 == class)
}

pub fn Song.forbids(self, spacing: Spacing) -> Bool {
  @rules.any(rule => rule.verdict is :forbid and rule.feature == :spacing(spacing))
}

// The note that has to be the chord's lowest, if one has to be.
pub fn Song.required_bass(self, chord: Chord) -> PitchClass? {
  if chord.bass is some(bass) { return bass.class() }
  if @forbids(:inversions) { chord.root().class() } else { none }
}

pub type SongError = no_parts | no_chords | on_line(Int, Text)

type Mistake { message: Text }

const keywords: List<Text> = ["part", "chords", "forbid", "charge", "reward"]

// A comment starts with a word that starts with #, since a # inside a word is a sharp.
fn words_of(line: Str) -> List<Str> {
  var words = line.words().list()
  if words.find_where(word => word.starts_with("#")) is some(at) { words.truncate(at) }
  words
}

fn read_pitch(word: Str) -> NamedPitch {
  notes.parse_pitch(word)
    else fail Mistake { message: "'{word}' isn't a pitch from C-1 to G9, such as C4 or Bb3" }
}

fn read_part(words: [Str], earlier: [Part]) -> Part {
  [_, name, lowest, highest] = words
    else fail Mistake { message: "expected 'part NAME LOWEST HIGHEST', as in 'part Alto G3 D5'" }

  if keywords.any(word => word == name) or earlier.any(part => part.name == name) {
    fail Mistake { message: "the name '{name}' is taken" }
  }

  (low, high) = (read_pitch(lowest).pitch, read_pitch(highest).pitch)
  if low > high {
    fail Mistake { message: "a range goes upward, but {lowest} is above {highest}" }
  }

  Part { name, low, high }
}

fn line_number(text: Str, at: Size) -> Int { text[..at].count("\n") + 1 }

// Parts may be declared anywhere, so they're read first.
fn read_parts(text: Str) -> List<Part> {
  var parts = List<Part>(), at: Size = 0
  while text[at..].find_bytes("part") is some(found) {
    start = (text[..at + found].find_last('\n') else -1) + 1
    at = start + text[start..].find_or_end('\n')
    words = words_of(text[start..at])
    if words is not ["part", ..] { continue }
    part = read_part(words, parts) catch e {
      fail SongError.on_line(line_number(text, start), e.message)
    }

    parts.push(part)
  }

  parts
}

// Reads the other lines of one piece of the file, and counts its lines and beats from zero.
//
// A beat is built up a word at a time: its chord, and then each fixed note. Every stage is a draft,
// and a word is only parsed the first time that it's added to a draft.
type Reader {
  part_names: List<Text>,
  part_words: List<Word>,
  lexicon: Lexicon,
  drafts: List<Beat> = [],
  links: Links = Links.new(),  // To the draft that a word makes.
  rules: List<Rule> = [],
  order: List<u32> = [],  // For each beat, its draft.
  lines: List<Line> = [],
  line_count: Size = 0,
  parts_in_row: List<Size> = [],  // The parts that have had a line under the latest chords.
}

fn Reader.new(parts: [Part]) -> Reader {
  var known = Lexicon.new()
  part_words = parts.map(part => known.word(part.name))
  Reader { part_names: parts.map(part => part.name), part_words, lexicon: known }
}

// A link's context is 0 for a chord, and otherwise says which part of which draft the word fixes.
const chord_context: u32 = 0

inline fn note_context(draft: u32, part: Size, parts: Size) -> u32 { u32(1 + draft * parts + part) }

fn Reader.add_draft(edit self, context: u32, word: Word, take beat: Beat) -> u32 {
  draft = u32(@drafts.size)
  @drafts.push(beat)
  @links.add(context, word, draft)
  draft
}

fn Reader.draft_chord(edit self, word: Word) -> u32 {
  hint.no_inline()

  symbol = @lexicon.text(word)
  chord = chords.parse(symbol)
    else fail Mistake { message: "'{symbol}' isn't a chord, such as Gm7, F/C or (C,E,Bb)" }
  @add_draft(chord_context, word, Beat { chord, fixed: List.filled(@part_names.size, none) })
}

fn Reader.draft_note(edit self, draft: u32, part: Size, word: Word) -> u32 {
  hint.no_inline()

  var beat = copy @drafts[draft]
  beat.fixed[part] = read_pitch(@lexicon.text(word))
  @add_draft(note_context(draft, part, @part_names.size), word, beat)
}

fn Reader.add_chords(edit self, symbols: [Word]) {
  if symbols.is_empty() { fail Mistake { message: "expected some chords" } }

  @lines.push(Line { number: @line_count, start: @order.size })
  @parts_in_row.clear()
  for word in symbols {
    draft = @links.get(chord_context, word) else @draft_chord(word)
    @order.push(draft)
  }
}

const chords_word = lexicon.short_word("chords")
const open_word = lexicon.short_word(".")

fn Reader.fix_notes(edit self, part: Size, pitches: [Word]) {
  row = @lines.last() else fail Mistake { message: "fixed notes go under a line of chords" }
  if @parts_in_row.has(part) {
    fail Mistake { message: "{@part_names[part]} already has a line here" }
  }

  needed = @order.size - row.start
  if pitches.size != needed {
    counts = "{pitches.size.with_noun("note", "notes")} for {needed.with_noun("chord", "chords")}"
    fail Mistake {
      message: "{@part_names[part]} has {counts}. Write . for a note that isn't fixed",
    }
  }

  @parts_in_row.push(part)
  for at, word in pitches {
    if word == open_word { continue }
    draft = @order[row.start + at]
    next = @links.get(note_context(draft, part, @part_names.size), word)
      else @draft_note(draft, part, word)
    @order[row.start + at] = next
  }
}

fn Reader.add_other_line(edit self, line: [Word]) {
  hint.no_inline()

  texts = line.map(word => @lexicon.text(word))
  match texts[0][..] {
    "part" => {}
    "forbid" | "charge" | "reward" => {
      rule = rules.parse(texts.map(text => text[..]), @part_names) catch e {
        fail Mistake { message: e.message() }
      }

      @rules.push(rule)
    }
    else => fail Mistake {
      message: "'{texts[0]}' isn't a part's name, or one of {keywords.join(", ")}",
    }
  }
}

fn Reader.add_line(edit self, line: [Word]) {
  first = line.first() else return
  if first == chords_word {
    @add_chords(line[1..])
  } else if @part_words.find(first) is some(part) {
    @fix_notes(part, line[1..])
  } else {
    @add_other_line(line)
  }
}

fn read_piece(text: Str, start: Size, end: Size, parts: [Part]) -> Reader {
  var reader = Reader.new(parts), line = List<Word>(), at = start
  while at < end {
    at = reader.lexicon.read_line(text, at, edit line)
    reader.add_line(line) catch e {
      fail SongError.on_line(line_number(text, start) + reader.line_count, e.message)
    }

    reader.line_count += 1
  }

  reader
}

// Cuts the text into pieces that can be read by themselves, since each starts with some chords.
fn piece_bounds(text: Str, piece_size: Size) -> List<Size> {
  var bounds: List<Size> = [0], at = piece_size
  while at < text.size and text.bytes[at..].find_bytes("\nchords ") is some(found) {
    bounds.push(at + found + 1)
    at += found + 1 + piece_size
  }

  bounds + [text.size]
}

// Gives each draft that's a whole beat a position in `kinds`, and returns those positions.
fn Reader.number_drafts(self, edit kinds: Map<Beat, u32>) -> List<u32> {
  var is_whole = List.filled(@drafts.size, false), numbers = List.filled(@drafts.size, u32(0))
  for draft in @order { is_whole[draft] = true }
  for draft, beat in @drafts {
    if is_whole[draft] { numbers[draft] = kinds.get_or_insert(beat, u32(kinds.size)) }
  }

  numbers
}

fn join(take parts: List<Part>, pieces: [Reader]) -> Song {
  var kinds = Map<Beat, u32>(), starts: List<Int> = [0], lines = List<Line>(), line_count = 0
  numbers = pieces.map(piece => piece.number_drafts(edit kinds))

  lines.reserve_exact(pieces.sum(piece => piece.lines.size))
  for index, piece in pieces {
    for line in piece.lines {
      lines.push(Line { number: line_count + line.number + 1, start: starts[index] + line.start })
    }

    line_count += piece.line_count
    starts.push(starts[index] + piece.order.size)
  }

  var order = List.filled(starts[pieces.size], u32(0))
  parallel.parts(edit order, starts, (index, edit some_kinds) => {
    for at, draft in pieces[index].order { some_kinds[at] = numbers[index][draft] }
  })

  Song { parts, rules: pieces.flat_map(piece => piece.rules), kinds: kinds.keys(), order, lines }
}

// Each core reads about `piece_size` bytes at a time.
pub fn parse(file: Str, piece_size: Size = 256 * 1024) -> Song {
  text = file.trim_prefix("\u{feff}")
  parts = read_parts(text)
  if parts.is_empty() { fail SongError.no_parts }

  bounds = piece_bounds(text, piece_size)
  pieces = parallel.filled_by(
    bounds.size - 1,
    piece => read_piece(text, bounds[piece], bounds[piece + 1], parts),
  )

  song = join(parts, pieces)
  if song.order.is_empty() { fail SongError.no_chords }
  song
}

pub fn SongError.message(self) -> Text {
  match self {
    :no_parts => "there are no parts. Add lines such as 'part Alto G3 D5'"
    :no_chords => "there are no chords. Add a line such as 'chords F Bb C7 F'"
    :on_line(line, message) => "line {line}: {message}"
  }
}
