// Why sharing one column among equal voicings prints each note that was found.
part of report

spec fn spelled_as(beat: Beat, part: Int, pitch: u8) -> NamedPitch? {
  if pitch > 127 { return none }
  note = (try beat.fixed.get(part))?.note else try beat.chord.tone_of(pitch % 12)
  NamedPitch { note, pitch }
}

spec fn sung_by(singer: Singer, beat: Beat, voicing: Voicing) -> NamedPitch? {
  own = try spelled_as(beat, singer.part, try voicing.pitches.get(singer.part))
  if not singer.is_descant { return own }
  if own.pitch + 12 > 127 { none } else { NamedPitch { note: own.note, pitch: own.pitch + 12 } }
}

// Two spaces more than the longest word in the first `rows`.
spec fn width_of(song: Song, voicing: Voicing, rows: Int) -> Int {
  claim result >= 0 and every row in 0..rows { word_in(song, voicing, row).size + 2 <= result }

  if rows <= 0 {
    0
  } else {
    max(width_of(song, voicing, rows - 1), word_in(song, voicing, rows - 1).size + 2)
  }
}

spec fn padded_word(song: Song, path: Path, step: Int, row: Int) -> [u8] {
  voicing = path.voicings.get(step) else return []
  word = word_in(song, voicing, row)
  word + repeated_byte(' ', max(width_of(song, voicing, song.singers.size + 1) - word.size, 0))
}

spec fn words_of(song: Song, path: Path, steps: [u32], row: Int) -> [u8] {
  last = path.voicings.get(steps.last() else -1) else return []
  steps[..steps.size - 1].flat_map(step => padded_word(song, path, step, row))
    + word_in(song, last, row)
}

// The first `rows` rows of one line of chords.
spec fn table_of(song: Song, path: Path, headings: [List<Cell>], steps: [u32], rows: Int) -> [u8] {
  if rows <= 0 { return [] }
  table_of(song, path, headings, steps, rows - 1)
    + (headings.get(rows - 1) else []).flat_map(padded)
    + words_of(song, path, steps, rows - 1)
    + ['\n']
}

spec fn is_narrow(song: Song, path: Path, steps: [u32]) -> Bool {
  every step in steps {
    path.voicings.get(step) is some(voicing)
      and width_of(song, voicing, song.singers.size + 1) <= size_byte
  }
}

spec fn padded(cell: Cell) -> [u8] { cell[..min(cell[width_byte], 16)] }
spec fn bare(cell: Cell) -> [u8] { cell[..min(cell[size_byte], 16)] }

spec fn are_cells(cells: [Cell]) -> Bool {
  every cell in cells {
    cell[size_byte] <= size_byte and cell[width_byte] <= size_byte
  }
}

spec fn is_cell(cell: Cell, text: [u8], width: Int) -> Bool {
  if width > size_byte { return cell[size_byte] == 0 and cell[width_byte] == 0 }
  text.size <= width
    and cell[size_byte] == text.size
    and cell[width_byte] == width
    and bare(cell) == text
    and padded(cell) == text + repeated_byte(' ', width - text.size)
}

spec fn is_column(
  cells: [List<Cell>],
  at: Int,
  song: Song,
  voicing: Voicing,
  has_wide: Bool,
) -> Bool {
  width = width_of(song, voicing, song.singers.size + 1)
  (has_wide or width <= size_byte) and every row, own in cells {
    own.get(at) is some(cell) and is_cell(cell, word_in(song, voicing, row), width)
  }
}

spec fn Columns.are_for(self, song: Song, path: Path) -> Bool {
  @cells.size == song.singers.size + 1
    and every at, voicing in path.voicings { is_column(@cells, at, song, voicing, @has_wide) }
}

spec fn padded_cells(cells: [Cell], steps: [u32]) -> [u8] {
  steps.flat_map(step => padded(cells.get(step) else [0; 16]))
}

spec fn cells_of(cells: [Cell], steps: [u32]) -> [u8] {
  last = cells.get(steps.last() else -1) else return []
  padded_cells(cells, steps[..steps.size - 1]) + bare(last)
}

spec fn row_of(heading: [Cell], cells: [Cell], steps: [u32]) -> [u8] {
  heading.flat_map(padded) + cells_of(cells, steps) + ['\n']
}

spec fn Columns.rows(self, steps: [u32], rows: Int) -> [u8] {
  if rows <= 0 { return [] }
  @rows(steps, rows - 1)
    + row_of(@headings.get(rows - 1) else [], @cells.get(rows - 1) else [], steps)
}

proof fn same_rows(song: Song, path: Path, columns: Columns, steps: [u32], rows: Int) {
  require columns.are_for(song, path), is_narrow(song, path, steps), rows <= columns.cells.size
  claim columns.rows(steps, rows) == table_of(song, path, columns.headings, steps, rows)

  if rows > 0 {
    same_rows(song, path, columns, steps, rows - 1)
    spec cells = columns.cells[rows - 1]
    prove every step in steps {
      padded(cells.get(step) else [0; 16]) == padded_word(song, path, step, rows - 1)
    }

    prove cells_of(cells, steps) == words_of(song, path, steps, rows - 1)
  }
}
