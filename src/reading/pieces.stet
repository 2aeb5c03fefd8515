// Reads the rules, the chords and the fixed notes, once the choir is known.
part of reading

type Draft = chord(Chord) | note(earlier: u32, part: Size, NamedPitch)

// Reads a piece of the file at a time, and counts each piece's lines and beats from zero.
//
// A beat is built up a word at a time: its chord, and then each fixed note. Every stage is a draft,
// and a word is only parsed the first time that it's added to a draft.
type Reader {
  part_names: List<Text>,
  singers: List<Singer>,
  singer_words: List<Word>,
  lexicon: Lexicon,
  drafts: List<Draft> = [],
  // For each draft, its position in the song's, once it has been a whole beat.
  kinds: List<u32?> = [],
  parsed: WordTable = WordTable.new(),  // The draft that each word has made.
  rules: List<Rule> = [],
  order: List<u32> = [],  // For each beat, its draft.
  lines: List<Line> = [],
  line_count: Size = 0,
  singers_in_row: List<Size> = [],  // Those that have had a line under the latest chords.
}
  claim are_chained(@drafts, @part_names.size) and @kinds.size == @drafts.size
  claim only_add_notes(@drafts)
  claim @singer_words.size == @singers.size
  claim every singer in @singers { singer.part < @part_names.size }
  claim every draft in @order { draft < @drafts.size }
  // Looking a word up gives just what parsing it would.
  claim every slot in @parsed.slots { slot.word == 0 or is_true(slot, @drafts, @lexicon, @singers) }

// The chord and a part's fixed note at one of the piece's beats.
spec fn Reader.chord_at(self, at: Int) -> Chord? { chord_of(@drafts, @order.get(at) else -1) }

spec fn Reader.note_at(self, at: Int, part: Int) -> NamedPitch? {
  note_of(@drafts, @order.get(at) else -1, part)
}

fn Reader.new(parts: [Part], singers: [Singer]) -> Reader {
  require every singer in singers { singer.part < parts.size }
  claim result.drafts.is_empty() and result.part_names.size == parts.size

  var known = Lexicon.new()
  singer_words = singers.map(singer => known.word(singer.name))
  Reader {
    part_names: parts.map(part => part.name),
    singers: singers.list(),
    singer_words,
    lexicon: known,
  }
}

// A word's context is 0 for a chord, and otherwise says whose word it is, and for which draft.
const chord_context: u32 = 0

inline fn note_context(draft: u32, singer: Size, singers: Size) -> u32 {
  u32(1 + draft * singers + singer)
}

fn Reader.add_draft(edit self, context: u32, word: Word, take made: Draft) -> u32 {
  proved require is_true(Slot { word, context, target: 0 }, [made], @lexicon, @singers)
  proved require if made is :note(earlier, _, _) { earlier < @drafts.size }
  proved require only_adds(@drafts, made)
  claim @only_has_more_drafts(old self) and result < @drafts.size and @drafts[result] == made

  draft = u32(@drafts.size)
  @drafts.push(made)
  @kinds.push(none)
  @parsed.add(context, word, draft)
  proof still_the_same(old @drafts, @drafts)
  draft
}

fn Reader.draft_chord(edit self, word: Word) -> u32 {
  claim @only_has_more_drafts(old self)
  claim if succeeds {
    is_true(Slot { word, context: chord_context, target: result }, @drafts, @lexicon, @singers)
  }

  symbol = @lexicon.text(word)
  chord = chords.parse(symbol)
    else fail Mistake { message: "'{symbol}' isn't a chord, such as Gm7, F/C or (C,E,Bb)" }
  @add_draft(chord_context, word, :chord(chord))
}

fn Reader.fixed_in(self, draft: u32, part: Size) -> NamedPitch? {
  claim result == note_of(@drafts, draft, part)

  var at = draft
  while @drafts[at] is :note(earlier, own, note) {
    if own == part { return note }
    at = earlier
  }

  none
}

// The note that a word on a singer's line fixes for its part.
fn read_fixed(singer: Singer, word: Str) -> NamedPitch {
  written = read_pitch(word)
  if not singer.is_descant { return written }
  pitch = Pitch.of(Int(written.pitch) - 12)
    else fail Mistake { message: "{singer.name}'s {word} would put its part below C-1" }
  NamedPitch { ..written, pitch }
}

// The word is at `place` on the singer's line, counting from 1.
fn Reader.draft_note(edit self, draft: u32, singer: Size, word: Word, place: Int) -> u32 {
  proved require draft < @drafts.size, singer < @singers.size
  claim @only_has_more_drafts(old self)
  claim if succeeds {
    is_note(@drafts, result, draft, @singers[singer].part, @fixed_by(singer, word))
  }

  (part, text) = (@singers[singer].part, @lexicon.text(word))
  note = read_fixed(@singers[singer], text)
  if @fixed_in(draft, part) is some(earlier) and earlier != note {
    fail Mistake {
      message: "{@singers[singer].name} has {text} for chord number {place}, "
        + "but an earlier line fixed {@part_names[part]}'s note there as {earlier.name()}",
    }
  }

  @add_draft(note_context(draft, singer, @singers.size), word, :note(draft, part, note))
}

fn Reader.beat_of(self, draft: u32) -> Beat {
  claim is_beat(@drafts, draft, @part_names.size, result)

  var fixed = List<NamedPitch?>.filled(@part_names.size, none), at = draft
  loop {
    invariant every part, note in fixed {
      note_of(@drafts, draft, part) == (note else note_of(@drafts, at, part))
    }

    match @drafts[at] {
      :chord(chord) => return Beat { chord, fixed }
      :note(earlier, part, note) => (fixed[part], at) = (fixed[part] else note, earlier)
    }
  }
}

fn Reader.add_chords(edit self, symbols: [Word]) {
  claim @extends(old self)

  // Each symbol becomes a beat with that chord and no fixed note, and no earlier beat changes.
  claim if succeeds {
    start = old @order.size
    @order.size == start + symbols.size
      and (every at, word in symbols {
        @chord_at(start + at) == chord_named(@lexicon, word)
          and every part in 0..@part_names.size { @note_at(start + at, part) is none }
      })
      and every at in 0..start { @has_same_beat(old self, at, -1) }
  }

  if symbols.is_empty() { fail Mistake { message: "expected some chords" } }

  @lines.push(Line { number: @line_count, start: @order.size })
  @singers_in_row.clear()
  for at, word in symbols {
    invariant @order.size == old @order.size + at and (old @order).is_prefix_of(@order)
    invariant every done in 0..at {
      is_chord(@drafts, @order[old @order.size + done], chord_named(@lexicon, symbols[done]))
    }

    draft = @parsed.get(chord_context, word) else @draft_chord(word)
    @order.push(draft)
  }
}

const chords_word = lexicon.short_word("chords")
const open_word = lexicon.short_word(".")

fn Reader.fix_notes(edit self, singer: Size, pitches: [Word]) {
  proved require singer < @singers.size
  claim @extends(old self)

  // The part's note at each of the latest beats is the one that's written, or an octave under a
  // descant's, and nothing else changes.
  claim if succeeds {
    (part, start) = (@singers[singer].part, @order.size - pitches.size)
    @order.size == old @order.size
      and start == @lines.last()?.start
      and (every at, word in pitches {
        word == open_word or @note_at(start + at, part) == @fixed_by(singer, word)
      })
      and every at in 0..@order.size {
        @has_same_beat(
          old self,
          at,
          if at < start or pitches[at - start] == open_word { -1 } else { part },
        )
      }
  }

  // Rule 1: a line that's accepted never changes a note that another has fixed.
  claim if succeeds {
    every at in 0..@order.size {
      every part in 0..@part_names.size {
        (old self).note_at(at, part) is none or @note_at(at, part) == (old self).note_at(at, part)
      }
    }
  }

  row = @lines.last() else fail Mistake { message: "fixed notes go under a line of chords" }
  if @singers_in_row.has(singer) {
    fail Mistake { message: "{@singers[singer].name} already has a line here" }
  }

  needed = @order.size - row.start
  if pitches.size != needed {
    counts = "{pitches.size.with_noun("note", "notes")} for {needed.with_noun("chord", "chords")}"
    fail Mistake {
      message: "{@singers[singer].name} has {counts}. Write . for a note that isn't fixed",
    }
  }

  @singers_in_row.push(singer)
  for at, word in pitches {
    invariant every beat, draft in @order {
      if row.start <= beat < row.start + at and pitches[beat - row.start] != open_word {
        is_note(
          @drafts,
          draft,
          (old @order)[beat],
          @singers[singer].part,
          @fixed_by(singer, pitches[beat - row.start]),
        )
      } else {
        draft == (old @order)[beat]
      }
    }

    if word == open_word { continue }
    draft = @order[row.start + at]
    next = @parsed.get(note_context(draft, singer, @singers.size), word)
      else @draft_note(draft, singer, word, at + 1)
    @order[row.start + at] = next
  }

  proof still_the_same(old @drafts, @drafts)
}

fn Reader.add_other_line(edit self, line: [Word]) {
  texts = line.map(word => @lexicon.text(word))
  match texts[0][..] {
    "part" => {}
    "forbid" | "charge" | "reward" | "allow" => {
      rule = rules.parse(texts.map(text => text[..]), @part_names) catch e {
        if e is :unknown_part(name) and @singers.any(singer => singer.name == name) {
          fail Mistake { message: "'{name}' is a descant, so no rule counts it" }
        }

        fail Mistake { message: e.message() }
      }

      @rules.push(rule)
    }
    else => fail Mistake {
      message: "'{texts[0]}' isn't a part's name, or one of {keywords.join(", ")}",
    }
  }
}

fn Reader.add_line(edit self, line: [Word]) {
  claim @extends(old self)

  first = line.first() else return
  if first == chords_word {
    @add_chords(line[1..])
  } else if @singer_words.find(first) is some(singer) {
    @fix_notes(singer, line[1..])
  } else {
    @add_other_line(line)
  }
}

// The piece is from `start` to `end` of a batch, which has `lines_before` before it in the file.
simd fn Reader.read_piece(edit self, text: Str, start: Size, end: Size, lines_before: Size) {
  claim @extends(old self)

  @rules.clear()
  @order.clear()
  @lines.clear()
  @line_count = 0

  var line = List<Word>(), at = start
  while at < end {
    next = @lexicon.read_line(text, at, edit line)
    @add_line(line) catch e {
      fail SongError.on_line(line_at(text, at, lines_before), e.message)
    }

    @line_count += 1
    at = next
  }
}
