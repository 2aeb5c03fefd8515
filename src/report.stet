// What the composer reads. The singers' lines are in the song file's own form, so that she can
// paste them back and fix the notes that she likes.
import unicode
import ./arrangements { Arrangement }
import ./notes { NamedPitch }
import ./paths { Path }
import ./search { Unreachable }
import ./songs { Beat, Song }

// A fixed note is spelled as she wrote it, and any other as its chord spells it.
fn spelling(beat: Beat, part: Size, pitch: u8) -> NamedPitch {
  if beat.fixed[part] is some(fixed) { return NamedPitch { ..fixed, pitch } }
  note = beat.chord.tone_of(pitch % 12) else panic("a free part sings a tone of the chord")
  NamedPitch { note, pitch }
}

// Text is copied this many bytes at a time, so every buffer has that much to spare at its end.
const copy_size = 16

// This may also overwrite a few bytes after the ones that it's asked to.
inline fn copy_over(edit to: [u8], at: Size, from: [u8], start: Size, size: Size) {
  to[at..at + copy_size].copy_from(from[start..start + copy_size])
  if size > copy_size { to[at..at + size].copy_from(from[start..start + size]) }
}

// Some cells of one width, which includes the two spaces after each. They're stored from the top
// down, starting at `start`.
data Column { start: Size, width: Size }

// Each column that the song's tables can have, typeset once. The first row has the chord.
type Columns {
  text: List<u8>,
  headings: List<Size>,  // Where each row's heading starts, and then where the last one ends.
  by_voicing: List<Column>,
}

fn Columns.new(song: Song, path: Path) -> Columns {
  // A name may have wide or unprintable characters. Chords and notes are ASCII.
  var names: List<List<Text>> = [["chords", "x"]]
  for part in song.parts { names.push([part.name, "x"]) }

  var text = "", headings: List<Size> = [0]
  for line in unicode.format_table(names, []).lines() {
    text.add(line.trim_suffix("x"))
    headings.push(text.size)
  }

  var by_voicing = List<Column>(), cells = List<Text>.filled(names.size, "")
  for voicing in path.voicings {
    beat = song.kinds[voicing.kind]
    for edit cell in cells { cell.clear() }
    cells[0].add(beat.chord.symbol)
    for part, pitch in voicing.pitches {
      spelling(beat, part, pitch).add_name(edit cells[part + 1])
    }

    var width: Size = 0
    for cell in cells { width = max(width, cell.size + 2) }
    by_voicing.push(Column { start: text.size, width })
    for cell in cells {
      text.add(cell)
      for _ in cell.size..width { text.push(' ') }
    }
  }

  text.add(" ".repeat(copy_size))
  Columns { text: text.into_bytes(), headings, by_voicing }
}

// A buffer that's used again for each batch of lines.
type Page { bytes: List<u8> = [], size: Size = 0 }

// Adds one line of chords with each part's notes under it, and then an empty line.
fn Page.add_system(edit self, columns: Columns, chosen: [Column]) {
  rows = columns.headings.size - 1
  most = columns.headings[rows] + rows * chosen.sum(column => column.width)
  @bytes.grow_to(@size + most + copy_size, 0)

  edit bytes = @bytes[..]
  text = columns.text[..]
  var at = @size
  for row in 0..rows {
    (start, size) = (columns.headings[row], columns.headings[row + 1] - columns.headings[row])
    copy_over(edit bytes, at, text, start, size)
    at += size
    for column in chosen {
      copy_over(edit bytes, at, text, column.start + row * column.width, column.width)
      at += column.width
    }

    // No cell has a space of its own, so this finds where the last one's padding starts.
    at -= 2
    while bytes[at - 1] == ' ' { at -= 1 }
    bytes[at] = '\n'
    at += 1
  }

  bytes[at] = '\n'
  @size = at + 1
}

// Typesets the lines that start from beat `first` up to beat `end`.
fn Page.fill(edit self, song: Song, path: Path, columns: Columns, first: Size, end: Size) {
  @size = 0
  var chosen = List<Column>()
  for index in song.lines.partition_point(line => line.start < first)..song.lines.size {
    start = song.lines[index].start
    if start >= end { break }
    chosen.clear()
    for step in path.steps[start..song.lines.get(index + 1)?.start else path.steps.size] {
      chosen.push(columns.by_voicing[step])
    }

    @add_system(columns, chosen)
  }
}

fn summary(arrangement: Arrangement) -> Text {
  path = arrangement.path
  var text = ""
  text.add(
    "# Cost {path.cost}, with {path.movement.with_noun("semitone", "semitones")} of movement\n"
  )
  var charges = List<List<Text>>()
  for charge in arrangement.charges {
    charges.push(["#", "{charge.cost}", "{charge.rule} (x{charge.count})"])
  }

  text.add(unicode.format_table(charges, [:left, :right]))
  text
}

// How many batches are typeset at once.
const page_count = 4

// Passes `write` the whole report, about `batch_size` beats at a time.
pub fn print<E>(
  song: Song,
  arrangement: Arrangement,
  write: fn([u8]) fails E,
  batch_size: Size = 8192,
) {
  path = arrangement.path
  columns = Columns.new(song, path)
  var pages = List.filled(min(page_count, path.steps.size.ceil_div(batch_size)), Page {})
  var first = 0
  while first < path.steps.size {
    pages.parallel_each((index, edit page) => {
      start = first + index * batch_size
      page.fill(song, path, columns, start, start + batch_size)
    })

    for page in pages { write(page.bytes[..page.size]) }
    first += pages.size * batch_size
  }

  write(summary(arrangement))
}

pub fn unreachable_text(song: Song, unreachable: Unreachable) -> Text {
  beat = song.beat(unreachable.beat)
  reason = match unreachable.obstacle {
    :out_of_range(part) => "the fixed note for {song.parts[part].name} is outside that part's range"
    :no_voicing => "no voicing of it fits the ranges, the fixed notes and the rules"
    :no_move(count) => "it has {count.with_noun("voicing", "voicings")}, but every way there needs a forbidden leap or parallel"
  }

  line = song.line_of(unreachable.beat)
  place = unreachable.beat - line.start + 1
  "chord {unreachable.beat + 1} ({beat.chord.symbol}, number {place} on line {line.number}) can't be reached: {reason}"
}
