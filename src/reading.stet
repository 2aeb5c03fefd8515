// Reads a song file, in two passes. The first finds the choir. The second cuts the file into pieces
// for the cores to share, and joins what they read into a song.
part reading/choirs, reading/pieces, proofs/reading

import ./chords { Chord }
import ./lexicon { Lexicon, Slot, Word, WordTable }
import ./notes { NamedPitch, Pitch }
import ./rules { Rule }
import ./songs { Beat, Descant, Line, Part, Singer, Song }

// Why a song was refused.
pub type SongError = not_text | no_parts | no_chords | on_line(Int, Text)

pub fn SongError.message(self) -> Text {
  match self {
    :not_text => "the song isn't UTF-8 text"
    :no_parts => "there are no parts. Add lines such as 'part Alto G3 D5'"
    :no_chords => "there are no chords. Add a line such as 'chords F Bb C7 F'"
    :on_line(line, message) => "line {line}: {message}"
  }
}

// What's wrong with a line, from code that only sees its words. The loop that went through the
// lines knows which one it was, and makes this a `SongError`.
type Mistake { message: Text }

simd fn count_lines(bytes: [u8]) -> Size { bytes.count(byte => byte == '\n') }

// The number of the line that starts at `at` in some batch of the file.
fn line_at(text: Str, at: Size, lines_before: Size) -> Size {
  lines_before + count_lines(text.bytes[..at]) + 1
}

const keywords: List<Text> = ["part", "chords", "forbid", "charge", "reward", "allow"]

fn read_pitch(word: Str) -> NamedPitch {
  notes.parse_pitch(word)
    else fail Mistake { message: "'{word}' isn't a pitch from C-1 to G9, such as C4 or Bb3" }
}

// The file may be cut after the first byte of this, since no line depends on those before a line of
// chords.
pub const joint = "\nchords "

// A song so far. Each batch is cut into pieces, with a reader for each, for the cores to share.
type Builder {
  readers: List<Reader>,
  rules: List<Rule> = [],
  kinds: Map<Beat, u32> = Map(),
  order: List<u32> = [],
  lines: List<Line> = [],
  line_count: Size = 0,
}
  claim every at, entry in @kinds.entry_list() { entry.value == at }
  claim every reader in @readers { reader.agrees_with(@kinds.keys()) }

const reader_count = 4

fn kind_of(edit kinds: Map<Beat, u32>, beat: Beat) -> u32 {
  proved require every at, entry in kinds.entry_list() { entry.value == at }
  claim every at, entry in kinds.entry_list() { entry.value == at }
  claim (old kinds).keys().is_prefix_of(kinds.keys()) and kinds.keys().get(result) == beat

  kinds.get_or_insert(beat, u32(kinds.size))
}

// Replaces each draft by its position in `kinds`, which gains any beat that it lacks.
inline fn Reader.number_beats(edit self, edit drafts: [u32], edit kinds: Map<Beat, u32>) {
  proved require @agrees_with(kinds.keys()),
    every at, entry in kinds.entry_list() { entry.value == at }
  claim @agrees_with(kinds.keys()) and every at, entry in kinds.entry_list() { entry.value == at }
  claim (old kinds).keys().is_prefix_of(kinds.keys())
    and @drafts == old @drafts
    and @part_names == old @part_names
  claim every at, kind in drafts { @is_kind((old drafts)[at], kinds.keys(), kind) }

  for edit draft in drafts {
    if @kinds[draft] is none { @kinds[draft] = kind_of(edit kinds, @beat_of(draft)) }

    draft = @kinds[draft] else panic("it has just been given one")
  }
}

fn Builder.take_in(edit self, index: Size) {
  // Each of the reader's beats is added as the kind that has its chord and its fixed notes.
  claim (old @order).is_prefix_of(@order) and (old @kinds).keys().is_prefix_of(@kinds.keys())
  claim if (old @readers).get(index) is some(piece) {
    @order.size == old @order.size + piece.order.size and every at, draft in piece.order {
      piece.is_kind(draft, @kinds.keys(), @order[old @order.size + at])
    }
  }

  edit reader = @readers[index]
  @rules.extend(reader.rules)
  for line in reader.lines {
    @lines.push(Line { number: @line_count + line.number + 1, start: @order.size + line.start })
  }

  start = @order.size
  @order.extend(reader.order)
  reader.number_beats(edit @order[start..], edit @kinds)
  @line_count += reader.line_count
}

fn Builder.add_batch(edit self, text: Str, least_piece: Size) {
  piece_size = max(text.size / reader_count, least_piece)
  var cuts: List<Size> = [0], at = piece_size
  while cuts.size < reader_count
      and at < text.size
      and text.bytes[at..].find_bytes(joint) is some(found) {
    cuts.push(at + found + 1)
    at += found + 1 + piece_size
  }

  cuts.push(text.size)
  lines_before = @line_count
  @readers[..cuts.size - 1].parallel_each(
    (index, edit reader) => reader.read_piece(text, cuts[index], cuts[index + 1], lines_before)
  )

  for index in 0..cuts.size - 1 { @take_in(index) }
}

// Reads a song that needn't all be in memory. Each call of `each_batch` goes through the whole
// file, in batches that are cut at a `joint`. One core reads at least `least_piece` bytes at a
// time.
pub fn read<E>(
  each_batch: fn(fn([u8]) fails SongError) fails E | SongError,
  least_piece: Size = 32 * 1024,
) -> Song {
  // Parts may be declared anywhere, so they're read first. A mistake there has to wait until it's
  // known that the rest is text.
  var declared = List<Declared>(), mistake: SongError? = none, size: Size = 0, line_count: Size = 0
  each_batch(bytes => {
    text = text_of(bytes, size == 0)
    if mistake is none {
      add_parts(edit declared, text, line_count) catch e { mistake = e }
    }

    size += bytes.size
    line_count += count_lines(text.bytes)
  })

  if mistake is some(found) { fail found }
  (parts, singers) = choir_of(declared)
  if parts.is_empty() { fail SongError.no_parts }

  // This is room for the most that there could be, and what isn't used takes no memory.
  var song = Builder { readers: List.filled(reader_count, Reader.new(parts, singers)) }
  song.order.reserve_exact(size / " C".size)
  song.lines.reserve_exact(size / "chords C".size)
  each_batch(bytes => {
    text = text_of(bytes, song.line_count == 0)
    song.add_batch(text, least_piece)
  })

  if song.order.is_empty() { fail SongError.no_chords }
  song.readers.clear()
  Song {
    parts,
    singers,
    rules: take song.rules,
    kinds: song.kinds.keys(),
    order: take song.order,
    lines: take song.lines,
  }
}

fn text_of(bytes: [u8], is_first: Bool) -> Str {
  text = bytes.utf8() else fail SongError.not_text
  if is_first { text.trim_prefix("\u{feff}") } else { text }
}

pub fn parse(text: [u8]) -> Song { read(visit => visit(text)) }
