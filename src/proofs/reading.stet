// Why sharing drafts and kinds among equal beats never changes a chord or a fixed note.
part of reading

spec fn are_chained(drafts: [Draft], parts: Int) -> Bool {
  every at, draft in drafts {
    if draft is :note(earlier, part, _) { earlier < at and part < parts } else { true }
  }
}

spec fn chord_of(drafts: [Draft], at: Int) -> Chord? {
  decreases max(at, 0)

  match try drafts.get(at) {
    :chord(chord) => chord
    :note(earlier, _, _) => if earlier < at { chord_of(drafts, earlier) } else { none }
  }
}

spec fn note_of(drafts: [Draft], at: Int, part: Int) -> NamedPitch? {
  decreases max(at, 0)

  :note(earlier, own, note) = try drafts.get(at) else return none
  if own == part { note } else if earlier < at { note_of(drafts, earlier, part) } else { none }
}

// The draft's note is the one that its part already had, if it had one.
spec fn only_adds(drafts: [Draft], draft: Draft) -> Bool {
  :note(earlier, part, note) = draft else return true
  (note_of(drafts, earlier, part) else note) == note
}

spec fn only_add_notes(drafts: [Draft]) -> Bool {
  every draft in drafts { only_adds(drafts, draft) }
}

spec fn is_beat(drafts: [Draft], draft: Int, parts: Int, beat: Beat) -> Bool {
  chord_of(drafts, draft) == beat.chord
    and beat.fixed.size == parts
    and every part, note in beat.fixed { note == note_of(drafts, draft, part) }
}

spec fn chord_named(known: Lexicon, word: Word) -> Chord? { chords.parse(try known.text_of(word)) }

spec fn pitch_named(known: Lexicon, word: Word) -> NamedPitch? {
  notes.parse_pitch(try known.text_of(word))
}

// The note that a singer's word fixes for its part.
spec fn note_fixed(singer: Singer, known: Lexicon, word: Word) -> NamedPitch? {
  written = try pitch_named(known, word)
  if not singer.is_descant { return written }
  if written.pitch < 12 {
    none
  } else {
    NamedPitch { note: written.note, pitch: written.pitch - 12 }
  }
}

spec fn Reader.fixed_by(self, singer: Int, word: Word) -> NamedPitch? {
  note_fixed(try @singers.get(singer), @lexicon, word)
}

spec fn is_chord(drafts: [Draft], at: Int, wanted: Chord?) -> Bool {
  drafts.get(at) is some(:chord(chord)) and chord == wanted
}

spec fn is_note(drafts: [Draft], at: Int, earlier: Int, part: Int, wanted: NamedPitch?) -> Bool {
  drafts.get(at) is some(:note(own_earlier, own_part, note))
    and own_earlier == earlier
    and own_part == part
    and note == wanted
}

spec fn is_true(slot: Slot, drafts: [Draft], known: Lexicon, singers: [Singer]) -> Bool {
  draft = drafts.get(slot.target) else return false
  match draft {
    :chord(chord) => slot.context == chord_context and chord == chord_named(known, slot.word)
    :note(earlier, part, note) => singers.get(slot.context - 1 - earlier * singers.size)
        is some(singer)
      and part == singer.part
      and note == note_fixed(singer, known, slot.word)
  }
}

spec fn Reader.extends(self, earlier: Reader) -> Bool {
  @part_names == earlier.part_names
    and @singers == earlier.singers
    and earlier.drafts.is_prefix_of(@drafts)
    and every draft, kind in @kinds { kind is none or earlier.kinds.get(draft) == some(kind) }
}

spec fn Reader.only_has_more_drafts(self, earlier: Reader) -> Bool {
  @extends(earlier)
    and @lexicon == earlier.lexicon
    and @order == earlier.order
    and @lines == earlier.lines
}

// The beat is as it was, apart from one part's note.
spec fn Reader.has_same_beat(self, earlier: Reader, at: Int, but: Int) -> Bool {
  @chord_at(at) == earlier.chord_at(at) and every part in 0..@part_names.size {
    part == but or @note_at(at, part) == earlier.note_at(at, part)
  }
}

proof fn still_the_same(earlier: [Draft], drafts: [Draft]) {
  require earlier.is_prefix_of(drafts)
  claim every at in 0..earlier.size {
    chord_of(drafts, at) == chord_of(earlier, at)
      and every part: Int { note_of(drafts, at, part) == note_of(earlier, at, part) }
  }
}

spec fn Reader.is_kind(self, draft: Int, kinds: [Beat], kind: Int) -> Bool {
  0 <= draft < @drafts.size
    and kinds.get(kind) is some(beat)
    and is_beat(@drafts, draft, @part_names.size, beat)
}

spec fn Reader.agrees_with(self, kinds: [Beat]) -> Bool {
  every draft, known in @kinds {
    if known is some(kind) { @is_kind(draft, kinds, kind) } else { true }
  }
}

proof fn still_agrees(earlier: Reader, reader: Reader, kinds: [Beat]) {
  about reader.extends(earlier), earlier.agrees_with(kinds)
  claim if reader.extends(earlier) and earlier.agrees_with(kinds) { reader.agrees_with(kinds) }

  if reader.extends(earlier) { still_the_same(earlier.drafts, reader.drafts) }
}
