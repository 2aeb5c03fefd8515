// What the composer reads. The singers' lines are in the song file's own form, so that she can
// paste them back and fix the notes that she likes.
part proofs/report

import unicode
import ./arrangements { Arrangement }
import ./meaning
import ./notes { NamedPitch }
import ./paths { Path, Voicing }
import ./search { Unreachable }
import ./songs { Beat, Part, Singer, Song }

// A fixed note is spelled as she wrote it, and any other as its chord spells it.
fn spelling(beat: Beat, part: Size, pitch: u8) -> NamedPitch {
  claim spelled_as(beat, part, pitch) == result and result.pitch == pitch
  claim if beat.fixed[part] is some(fixed) {
    result.note == fixed.note
  } else {
    meaning.class_of(result.note) == pitch % 12
  }

  if beat.fixed[part] is some(fixed) { return NamedPitch { ..fixed, pitch } }
  note = beat.chord.tone_of(pitch % 12) else panic("a free part sings a tone of the chord")
  NamedPitch { note, pitch }
}

// A descant has its part's note, spelled the same way.
fn note_for(singer: Singer, beat: Beat, voicing: Voicing) -> NamedPitch {
  claim sung_by(singer, beat, voicing) == result

  own = spelling(beat, singer.part, voicing.pitches[singer.part])
  if singer.is_descant { NamedPitch { ..own, pitch: own.pitch + 12 } } else { own }
}

// What's printed in one row of a voicing's column. The first row has the chord.
spec fn word_in(song: Song, voicing: Voicing, row: Int) -> [u8] {
  beat = song.kinds.get(voicing.kind) else return []
  singer = song.singers.get(row - 1) else return beat.chord.symbol.bytes
  named = sung_by(singer, beat, voicing) else return []
  named.spelled()
}

// A column's cell, padded with spaces. It's copied whole, and then the next one overwrites whatever
// wasn't wanted. So its last two bytes are free to say how much of it is.
type Cell = [u8; 16]
const size_byte = 14   // Without the padding.
const width_byte = 15  // With it, or 0 if the column is too wide for a Cell.

// Each column that the song's tables can have, typeset once. The first row has the chord.
type Columns {
  headings: List<List<Cell>>,  // For each row, in as many pieces as it takes.
  cells: List<List<Cell>>,     // For each row, and then each of the path's voicings.
  has_wide: Bool,
}
  claim (every row in @headings { are_cells(row) }) and every row in @cells { are_cells(row) }

fn cell_of(text: [u8], width: Size) -> Cell {
  proved require text.size <= width
  claim is_cell(result, text, width)

  var cell = [u8(' '); 16]
  if width > size_byte { return [0; 16] }
  for at, byte in text {
    invariant every k in 0..16 {
      cell[k] == if k < at { text[k] } else { ' ' }
    }

    cell[at] = byte
  }

  (cell[size_byte], cell[width_byte]) = (u8(text.size), u8(width))
  cell
}

// Puts the chord's symbol in the first of `words`, and each singer's note in the others.
fn spell_out(song: Song, voicing: Voicing, edit words: [Text]) {
  require words.size == song.singers.size + 1
  claim every row, word in words { word.bytes == word_in(song, voicing, row) }

  beat = song.kinds[voicing.kind]
  for row, edit word in words {
    invariant every done in 0..row { words[done].is_empty() }

    word.clear()
  }

  words[0].add(beat.chord.symbol)
  for at, singer in song.singers {
    invariant every row, word in words {
      word.bytes == if row <= at { word_in(song, voicing, row) } else { [] }
    }

    note_for(singer, beat, voicing).add_name(edit words[at + 1])
  }
}

// What starts each row, with its padding. A name may have wide or invisible characters, which have
// to be kept. Chords and notes are ASCII.
fn headings_of(song: Song) -> List<Text> {
  var names: List<Text> = ["chords"]
  for singer in song.singers { names.push(singer.name) }
  widest = names.map(name => unicode.display_width(name)).max() else panic("there's a name")
  names.map(name => unicode.pad_end(name, widest) + "  ")
}

fn Columns.new(song: Song, path: Path) -> Columns {
  claim result.are_for(song, path)

  headings = headings_of(song)
    .map(heading => heading.bytes.chunks(size_byte).map(piece => cell_of(piece, piece.size)))

  var cells = List.filled(song.singers.size + 1, List.filled(path.voicings.size, [u8(0); 16]))
  var words = List<Text>.filled(cells.size, ""), has_wide = false
  for at, voicing in path.voicings {
    invariant words.size == cells.size == song.singers.size + 1
      and every own in cells { own.size == path.voicings.size }
    invariant every own in cells { are_cells(own) }
    invariant every done in 0..at { is_column(cells, done, song, path.voicings[done], has_wide) }

    spell_out(song, voicing, edit words)
    var width: Size = 0
    for row, word in words {
      invariant width == width_of(song, voicing, row)

      width = max(width, word.size + 2)
    }

    spec before = cells
    for row, word in words {
      invariant cells.size == before.size and every own in cells { own.size == path.voicings.size }
      invariant every own in cells { are_cells(own) }
      invariant every done in 0..row { is_cell(cells[done][at], words[done].bytes, width) }
      invariant every own in 0..cells.size {
        every done in 0..at { cells[own][done] == before[own][done] }
      }

      cells[row][at] = cell_of(word.bytes, width)
    }

    if width > size_byte { has_wide = true }
  }

  Columns { headings, cells, has_wide }
}

// A buffer that's used again for each batch of lines.
type Page { bytes: List<u8> = [], size: Size = 0 }
  claim @size <= @bytes.size

spec fn Page.text(self) -> [u8] { @bytes[..@size] }

// Returns where the next cell goes, which is after `size` bytes of this one.
inline fn put(edit bytes: [u8], at: Size, cell: Cell, size: u8) -> Size {
  claim result == at + size and at + 16 <= bytes.size
  claim size > 16 or bytes[..result] == (old bytes)[..at] + cell[..size]

  for k, edit byte in bytes[at..at + 16] { byte = cell[k] }
  at + size
}

// Puts one row of a table at `start`, and returns where it ends.
inline fn put_row(
  edit bytes: [u8],
  start: Size,
  heading: [Cell],
  cells: [Cell],
  steps: [u32],
) -> Size {
  proved require start <= bytes.size, are_cells(heading), are_cells(cells)
  claim result <= bytes.size
    and bytes[..result] == (old bytes)[..start] + row_of(heading, cells, steps)

  (last, earlier) = (steps[steps.size - 1], steps[..steps.size - 1])
  var at = start
  for done, piece in heading {
    invariant at <= bytes.size
      and bytes[..at] == (old bytes)[..start] + heading[..done].flat_map(padded)

    at = put(edit bytes, at, piece, piece[width_byte])
  }

  spec so_far = bytes[..at]
  for done, step in earlier {
    invariant at <= bytes.size and bytes[..at] == so_far + padded_cells(cells, earlier[..done])

    at = put(edit bytes, at, cells[step], cells[step][width_byte])
  }

  at = put(edit bytes, at, cells[last], cells[last][size_byte])
  bytes[at] = '\n'
  at + 1
}

// Adds one line of chords with each singer's notes under it, and then an empty line.
inline fn Page.add_system(edit self, columns: Columns, steps: [u32]) {
  claim @text() == (old self).text() + columns.rows(steps, columns.cells.size) + ['\n']

  var at = @size
  for row, cells in columns.cells {
    invariant at <= @bytes.size
      and @size == old @size <= @bytes.size
      and @bytes[..at] == (old self).text() + columns.rows(steps, row)

    heading = columns.headings[row]
    end = at + 16 * (heading.size + steps.size + 1)
    if end > @bytes.size { @bytes.grow_to(end + 4096, 0) }
    at = put_row(edit @bytes, at, heading, cells, steps)
  }

  @bytes[at] = '\n'
  @size = at + 1
}

// The same for a line that has a very long chord or note.
fn Page.add_wide_system(edit self, song: Song, path: Path, steps: [u32]) {
  headings = headings_of(song)
  var rows = List.filled(headings.size, List<Text>()), words = List<Text>.filled(rows.size, "")
  for step in steps {
    spell_out(song, path.voicings[step], edit words)
    for row, word in words { rows[row].push(word) }
  }

  @bytes.truncate(@size)
  table = unicode.format_table(rows, [])
  for row, line in table.lines() { @bytes.extend("{headings[row]}{line}\n") }
  @bytes.push('\n')
  @size = @bytes.size
}

inline fn Page.add_line(edit self, song: Song, path: Path, columns: Columns, steps: [u32]) {
  proved require columns.are_for(song, path)

  // Under each chord is each singer's own note in that step's voicing.
  claim if is_narrow(song, path, steps) {
    @text()
      == (old self).text()
        + table_of(song, path, columns.headings, steps, song.singers.size + 1)
        + ['\n']
  }

  if columns.has_wide and steps.any(step => columns.cells[0][step][width_byte] == 0) {
    @add_wide_system(song, path, steps)
  } else {
    prove if is_narrow(song, path, steps) {
      columns.rows(steps, song.singers.size + 1)
        == table_of(song, path, columns.headings, steps, song.singers.size + 1)
    } by {
      same_rows(song, path, columns, steps, song.singers.size + 1)
    }

    @add_system(columns, steps)
  }
}

// Typesets the lines that start from beat `first` up to beat `end`.
fn Page.fill(edit self, song: Song, path: Path, columns: Columns, first: Size, end: Size) {
  proved require columns.are_for(song, path)

  @size = 0
  for index in song.lines.partition_point(line => line.start < first)..song.lines.size {
    start = song.lines[index].start
    if start >= end { break }

    steps = path.steps[start..song.lines.get(index + 1)?.start else path.steps.size]
    @add_line(song, path, columns, steps)
  }
}

fn summary(arrangement: Arrangement) -> Text {
  path = arrangement.path
  var text = ""
  text.add(
    "# Cost {path.cost}, with {path.movement.with_noun("semitone", "semitones")} of movement\n"
  )
  var charges = List<List<Text>>()
  for charge in arrangement.charges {
    charges.push(["#", "{charge.cost}", "{charge.rule} (x{charge.count})"])
  }

  text.add(unicode.format_table(charges, [:left, :right]))
  text
}

// How many batches are typeset at once.
const page_count = 4

// Passes `write` the whole report, about `batch_size` beats at a time.
pub fn print<E>(
  song: Song,
  arrangement: Arrangement,
  write: fn([u8]) fails E,
  batch_size: Size = 8192,
) {
  path = arrangement.path
  columns = Columns.new(song, path)
  var pages = List.filled(min(page_count, path.steps.size.ceil_div(batch_size)), Page {})
  var first = 0
  while first < path.steps.size {
    pages.parallel_each((index, edit page) => {
      start = first + index * batch_size
      page.fill(song, path, columns, start, start + batch_size)
    })

    for page in pages { write(page.bytes[..page.size]) }
    first += pages.size * batch_size
  }

  write(summary(arrangement))
}

// She may have written the note on the part's line or on a descant's, so each is named if it's out.
fn out_of_range_text(part: Part, fixed: NamedPitch?) -> Text {
  pitch = fixed?.pitch else panic("only a fixed note can be out of range")
  var faults = List<Text>()
  if not (part.low <= pitch <= part.high) { faults.push("is outside that part's range") }
  for descant in part.descants {
    if not descant.can_follow(pitch) { faults.push("takes {descant.name} outside its range") }
  }

  "the fixed note for {part.name} {faults.join(", and ")}"
}

pub fn unreachable_text(song: Song, unreachable: Unreachable) -> Text {
  beat = song.beat(unreachable.beat)
  reason = match unreachable.obstacle {
    :out_of_range(part) => out_of_range_text(song.parts[part], beat.fixed[part])
    :no_voicing => "no voicing of it fits the ranges, the fixed notes and the rules"
    :no_move(count) => "it has {count.with_noun("voicing", "voicings")}, but every way there needs a forbidden leap or parallel"
  }

  line = song.line_of(unreachable.beat)
  place = unreachable.beat - line.start + 1
  "chord {unreachable.beat + 1} ({beat.chord.symbol}, number {place} on line {line.number}) can't be reached: {reason}"
}
