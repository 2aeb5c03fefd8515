// What the composer reads. The singers' lines are in the song file's own form, so that she can
// paste them back and fix the notes that she likes.
import unicode
import ./arrangements { Arrangement }
import ./notes { NamedPitch }
import ./paths { Path, Voicing }
import ./search { Unreachable }
import ./songs { Beat, Song }

// A fixed note is spelled as she wrote it, and any other as its chord spells it.
fn spelling(beat: Beat, part: Size, pitch: u8) -> NamedPitch {
  if beat.fixed[part] is some(fixed) { return NamedPitch { ..fixed, pitch } }
  note = beat.chord.tone_of(pitch % 12) else panic("a free part sings a tone of the chord")
  NamedPitch { note, pitch }
}

// A column's cell, padded with spaces. It's copied whole, and then the next one overwrites whatever
// wasn't wanted. So its last two bytes are free to say how much of it is.
type Cell = [u8; 16]
const size_byte = 14   // Without the padding.
const width_byte = 15  // With it, or 0 if the column is too wide for a Cell.

// Each column that the song's tables can have, typeset once. The first row has the chord.
type Columns {
  headings: List<List<Cell>>,  // For each row, in as many pieces as it takes.
  cells: List<List<Cell>>,     // For each row, and then each of the path's voicings.
  has_wide: Bool,
}

fn cell_of(text: [u8], width: Size) -> Cell {
  var cell = [u8(' '); 16]
  if width > size_byte { return [0; 16] }
  for at, byte in text { cell[at] = byte }
  (cell[size_byte], cell[width_byte]) = (u8(text.size), u8(width))
  cell
}

// Puts the chord's symbol in the first of `words`, and each part's note in the others.
fn spell_out(song: Song, voicing: Voicing, edit words: [Text]) {
  beat = song.kinds[voicing.kind]
  for edit word in words { word.clear() }
  words[0].add(beat.chord.symbol)
  for part, pitch in voicing.pitches { spelling(beat, part, pitch).add_name(edit words[part + 1]) }
}

fn headings_of(song: Song) -> List<List<Text>> {
  var rows: List<List<Text>> = [["chords"]]
  for part in song.parts { rows.push([part.name]) }
  rows
}

fn Columns.new(song: Song, path: Path) -> Columns {
  // A name may have wide or unprintable characters. Chords and notes are ASCII.
  headings = unicode.format_table(headings_of(song).map(row => row + ["x"]), [])
    .lines()
    .map(
      line => line.trim_suffix("x").bytes.chunks(size_byte).map(piece => cell_of(piece, piece.size))
    )

  var cells = List.filled(headings.size, List.filled(path.voicings.size, [u8(0); 16]))
  var words = List<Text>.filled(headings.size, ""), has_wide = false
  for at, voicing in path.voicings {
    spell_out(song, voicing, edit words)
    var width: Size = 0
    for word in words { width = max(width, word.size + 2) }
    for row, word in words { cells[row][at] = cell_of(word.bytes, width) }
    if width > size_byte { has_wide = true }
  }

  Columns { headings, cells, has_wide }
}

// A buffer that's used again for each batch of lines.
type Page { bytes: List<u8> = [], size: Size = 0 }

inline fn put(edit bytes: [u8], at: Size, cell: Cell) {
  for k, edit byte in bytes[at..at + 16] { byte = cell[k] }
}

// Adds one line of chords with each part's notes under it, and then an empty line.
inline fn Page.add_system(edit self, columns: Columns, steps: [u32]) {
  (last, earlier) = (steps[steps.size - 1], steps[..steps.size - 1])
  var at = @size
  for row, cells in columns.cells {
    heading = columns.headings[row]
    end = at + 16 * (heading.size + steps.size + 1)
    if end > @bytes.size { @bytes.grow_to(end + 4096, 0) }

    edit bytes = @bytes[..]
    for piece in heading {
      put(edit bytes, at, piece)
      at += piece[width_byte]
    }

    for step in earlier {
      put(edit bytes, at, cells[step])
      at += cells[step][width_byte]
    }

    put(edit bytes, at, cells[last])
    at += cells[last][size_byte] + 1
    bytes[at - 1] = '\n'
  }

  @bytes[at] = '\n'
  @size = at + 1
}

// The same for a line that has a very long chord or note.
fn Page.add_wide_system(edit self, song: Song, path: Path, steps: [u32]) {
  var rows = headings_of(song), words = List<Text>.filled(rows.size, "")
  for step in steps {
    spell_out(song, path.voicings[step], edit words)
    for row, word in words { rows[row].push(word) }
  }

  @bytes.truncate(@size)
  @bytes.extend("{unicode.format_table(rows, [])}\n")
  @size = @bytes.size
}

// Typesets the lines that start from beat `first` up to beat `end`.
fn Page.fill(edit self, song: Song, path: Path, columns: Columns, first: Size, end: Size) {
  @size = 0
  for index in song.lines.partition_point(line => line.start < first)..song.lines.size {
    start = song.lines[index].start
    if start >= end { break }

    steps = path.steps[start..song.lines.get(index + 1)?.start else path.steps.size]
    if columns.has_wide and steps.any(step => columns.cells[0][step][width_byte] == 0) {
      @add_wide_system(song, path, steps)
    } else {
      @add_system(columns, steps)
    }
  }
}

fn summary(arrangement: Arrangement) -> Text {
  path = arrangement.path
  var text = ""
  text.add(
    "# Cost {path.cost}, with {path.movement.with_noun("semitone", "semitones")} of movement\n"
  )
  var charges = List<List<Text>>()
  for charge in arrangement.charges {
    charges.push(["#", "{charge.cost}", "{charge.rule} (x{charge.count})"])
  }

  text.add(unicode.format_table(charges, [:left, :right]))
  text
}

// How many batches are typeset at once.
const page_count = 4

// Passes `write` the whole report, about `batch_size` beats at a time.
pub fn print<E>(
  song: Song,
  arrangement: Arrangement,
  write: fn([u8]) fails E,
  batch_size: Size = 8192,
) {
  path = arrangement.path
  columns = Columns.new(song, path)
  var pages = List.filled(min(page_count, path.steps.size.ceil_div(batch_size)), Page {})
  var first = 0
  while first < path.steps.size {
    pages.parallel_each((index, edit page) => {
      start = first + index * batch_size
      page.fill(song, path, columns, start, start + batch_size)
    })

    for page in pages { write(page.bytes[..page.size]) }
    first += pages.size * batch_size
  }

  write(summary(arrangement))
}

pub fn unreachable_text(song: Song, unreachable: Unreachable) -> Text {
  beat = song.beat(unreachable.beat)
  reason = match unreachable.obstacle {
    :out_of_range(part) => "the fixed note for {song.parts[part].name} is outside that part's range"
    :no_voicing => "no voicing of it fits the ranges, the fixed notes and the rules"
    :no_move(count) => "it has {count.with_noun("voicing", "voicings")}, but every way there needs a forbidden leap or parallel"
  }

  line = song.line_of(unreachable.beat)
  place = unreachable.beat - line.start + 1
  "chord {unreachable.beat + 1} ({beat.chord.symbol}, number {place} on line {line.number}) can't be reached: {reason}"
}
