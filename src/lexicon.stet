// Splits a song's lines into words, and turns each word into a number that's quick to look up.
import masks

// Two words are the same if their numbers are. A short word's number is its own bytes, and any
// other's is a position in the lexicon, with `listed` added.
pub type Word = u64

const listed: u64 = 1 << 63
const ones: u64 = 0x0101_0101_0101_0101

pub type Lexicon { texts: List<Text>, words: Map<Text, Word> }

// A word's text, or none if it hasn't been listed.
pub spec fn Lexicon.text_of(self, word: Word) -> Text? {
  if word >= listed { @texts.get(word - listed) } else { short_text(word) }
}

// No word has changed its meaning.
pub spec fn Lexicon.extends(self, earlier: Lexicon) -> Bool { earlier.texts.is_prefix_of(@texts) }

pub fn Lexicon.new() -> Lexicon { Lexicon { texts: [], words: Map() } }

fn is_short(text: Str) -> Bool { text.size < 8 and text.bytes.all(byte => byte > ' ') }

pub fn short_word(text: Str) -> Word {
  require is_short(text)

  text.bytes.load_le64_padded()
}

pub fn Lexicon.word(edit self, text: Str) -> Word {
  claim @extends(old self)

  if is_short(text) { return short_word(text) }
  if @words.get(text) is some(known) { return known }

  word = listed | u64(@texts.size)
  @texts.push(text)
  @words[text] = word
  word
}

fn short_text(word: Word) -> Text {
  bytes = word.le_bytes()
  bytes[..bytes.find_or_end(0)].utf8_lossy()
}

pub fn Lexicon.text(self, word: Word) -> Text {
  claim @text_of(word) == result

  if word >= listed { @texts[Int(word - listed)] } else { short_text(word) }
}

const blank = ascii_set(" \t\n\r\u{c}")

// How many of eight bytes come before the first that's a space or a control character.
inline fn printing_bytes(eight: u64) -> Int {
  ((eight -% ones * 0x21) & ~eight & (ones * 0x80)).trailing_zeros() / 8
}

// Nearly every line is short, and has only short words, with spaces between them and no comment.
// This reads such a line from masks of its bytes, and returns none for any other.
inline fn read_plain_line(bytes: [u8], start: Size, edit line: List<Word>) -> Size? {
  if start > bytes.size - 72 { return none }

  ahead = bytes[start..start + 72]
  ends = masks.bitmask_x64(k => ahead[k] == '\n')
  gaps = masks.bitmask_x64(k => ahead[k] <= ' ')
  spaces = masks.bitmask_x64(k => (ahead[k] == ' ') | (ahead[k] == '\r'))
  sharps = masks.bitmask_x64(k => ahead[k] == '#')

  inside = (ends -% 1) & ~ends
  var starts = ~gaps & ((gaps <<% 1) | 1) & inside
  if ends == 0 or (gaps ^ spaces) & inside != 0 or starts & sharps != 0 { return none }

  while starts != 0 {
    at = starts.trailing_zeros()
    size = (gaps >> at).trailing_zeros()
    if size >= 8 { return none }
    line.push(ahead.load_le64(at) & ((u64(1) << (8 * size)) - 1))
    starts &= starts - 1
  }

  start + ends.trailing_zeros() + 1
}

// Replaces `line` with the words of the line that starts at `start`, up to any comment, and returns
// where the next line starts.
pub inline fn Lexicon.read_line(edit self, text: Str, start: Size, edit line: List<Word>) -> Size {
  claim @extends(old self)

  bytes = text.bytes
  line.clear()
  if read_plain_line(bytes, start, edit line) is some(next) { return next }

  line.clear()
  var at = start
  while at < bytes.size {
    first = bytes[at]
    if first == '\n' { return at + 1 }
    if first == '#' {
      at += bytes[at..].find_or_end('\n')
      continue
    }

    // Most words are short, and are followed by a space or the end of their line.
    if first > ' ' and at + 8 <= bytes.size {
      eight = bytes.load_le64(at)
      size = printing_bytes(eight)
      if size < 8 and u8.wrap(eight >> (8 * size)) is ' ' | '\n' {
        line.push(eight & ((u64(1) << (8 * size)) - 1))
        if bytes[at + size] == '\n' { return at + size + 1 }
        at += size + 1
        continue
      }
    }

    if blank.has(first) {
      at += 1
    } else {
      end = at + bytes[at..].find_in_or_end(blank)
      line.push(@word(text[at..end]))
      at = end
    }
  }

  at
}

// No word's number is zero, so that marks an empty slot.
pub data Slot { word: Word = 0, context: u32 = 0, target: u32 = 0 }

// A hash table from a word, in some context, to a number. It's kept sparse, so that the first slot
// that's tried is nearly always the right one.
pub type WordTable { pub readonly slots: List<Slot>, count: Size } where slots.size > 0

pub fn WordTable.new() -> WordTable {
  claim every slot in result.slots { slot.word == 0 }

  WordTable { slots: List.filled(64, Slot {}), count: 0 }
}

// The slot that has the word, or else the empty one where it belongs.
inline fn WordTable.place(self, context: u32, word: Word) -> Size {
  claim result < @slots.size
    and (@slots[result].word == 0
      or (@slots[result].word, @slots[result].context) == (word, context))

  hash = (word ^ (u64(context) << 32)) *% 0x9e37_79b9_7f4a_7c15
  var at = Int(hash.mul_high(u64(@slots.size)))
  loop {
    slot = @slots[at]
    if (slot.word == word) & (slot.context == context) or slot.word == 0 { return at }
    at = if at + 1 == @slots.size { 0 } else { at + 1 }
  }
}

pub inline fn WordTable.get(self, context: u32, word: Word) -> u32? {
  claim if result is some(target) { word != 0 and @slots.has(Slot { word, context, target }) }

  slot = @slots[@place(context, word)]
  if slot.word == 0 { none } else { slot.target }
}

pub fn WordTable.add(edit self, context: u32, word: Word, target: u32) {
  require word != 0
  claim every slot in @slots {
    slot.word == 0 or (old @slots).has(slot) or slot == Slot { word, context, target }
  }

  // A table that has outgrown the cache gains less from being sparse.
  @count += 1
  slots_each = if @count < 1024 { 8 } else { 2 }
  if @count * slots_each > @slots.size {
    for slot in replace(edit @slots, List.filled(4 * @slots.size, Slot {})) {
      if slot.word != 0 { @slots[@place(slot.context, slot.word)] = slot }
    }
  }

  @slots[@place(context, word)] = Slot { word, context, target }
}
