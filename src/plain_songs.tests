// The plain song reader, which the tests compare the real one with. It reads a line at a time, and
// keeps every beat by itself.
import ./chords
import ./notes { NamedPitch }
import ./reading { SongError }
import ./rules { Rule }
import ./songs { Beat, Descant, Part, Singer }

pub data PlainSong {
  parts: List<Part>,
  singers: List<Singer>,
  rules: List<Rule>,
  beats: List<Beat>,
  lines: List<Int>,
}

type Mistake { message: Text }

const keywords: List<Text> = ["part", "chords", "forbid", "charge", "reward", "allow"]

// A comment starts with a word that starts with #, since a # inside a word is a sharp.
fn words_of(line: Str) -> List<Str> {
  var words = line.words().list()
  if words.find_where(word => word.starts_with("#")) is some(at) { words.truncate(at) }
  words
}

fn read_pitch(word: Str) -> NamedPitch {
  notes.parse_pitch(word)
    else fail Mistake { message: "'{word}' isn't a pitch from C-1 to G9, such as C4 or Bb3" }
}

fn read_part(words: [Str], earlier: [Part]) -> Part {
  [_, name, lowest, highest, ..] = words
    else fail Mistake { message: "expected 'part NAME LOWEST HIGHEST', as in 'part Alto G3 D5'" }

  if keywords.any(word => word == name) or earlier.any(part => part.name == name) {
    fail Mistake { message: "the name '{name}' is taken" }
  }

  for c in name.chars {
    if c.is_unsafe_to_print() and not "\u{61c}\u{200e}\u{200f}".contains("{c}") {
      fail Mistake { message: "the name '{name}' has a control character" }
    }
  }

  (low, high) = (read_pitch(lowest).pitch, read_pitch(highest).pitch)
  if low > high {
    fail Mistake { message: "a range goes upward, but {lowest} is above {highest}" }
  }

  if words.size > 4 and words is not [_, _, _, _, "octave", "above", _] {
    rest = words[4..].join(" ")
    fail Mistake {
      message: "expected 'octave above PART' or nothing after the range, not '{rest}'",
    }
  }

  Part { name, low, high }
}

// Reads the lines that aren't `part` lines, once all of the parts are known.
type Reader {
  part_names: List<Text>,
  singers: List<Singer>,
  rules: List<Rule> = [],
  beats: List<Beat> = [],
  lines: List<Int> = [],
  row_start: Size = 0,            // The first beat of the latest `chords` line.
  names_in_row: List<Text> = [],  // Those that have had a line under it.
}

fn Reader.add_chords(edit self, symbols: [Str], line: Int) {
  if symbols.is_empty() { fail Mistake { message: "expected some chords" } }

  @row_start = @beats.size
  @names_in_row.clear()
  for symbol in symbols {
    chord = chords.parse(symbol)
      else fail Mistake { message: "'{symbol}' isn't a chord, such as Gm7, F/C or (C,E,Bb)" }
    @beats.push(Beat { chord, fixed: List.filled(@part_names.size, none) })
    @lines.push(line)
  }
}

fn Reader.fix_notes(edit self, name: Str, pitches: [Str]) {
  singer = copy @singers.first_where(known => known.name == name)
    else fail Mistake { message: "'{name}' isn't a part's name, or one of {keywords.join(", ")}" }

  if @beats.is_empty() {
    fail Mistake { message: "fixed notes go under a line of chords" }
  }

  if @names_in_row.has(name) { fail Mistake { message: "{name} already has a line here" } }

  needed = @beats.size - @row_start
  if pitches.size != needed {
    counts = "{pitches.size.with_noun("note", "notes")} for {needed.with_noun("chord", "chords")}"
    fail Mistake { message: "{name} has {counts}. Write . for a note that isn't fixed" }
  }

  @names_in_row.push(name)
  for at, word in pitches {
    if word == "." { continue }
    var note = read_pitch(word)
    if singer.is_descant {
      if note.pitch < 12 {
        fail Mistake { message: "{name}'s {word} would put its part below C-1" }
      }

      note.pitch -= 12
    }

    edit fixed = @beats[@row_start + at].fixed[singer.part]
    if fixed is some(earlier) and earlier.name() != note.name() {
      whose = "{@part_names[singer.part]}'s note there as {earlier.name()}"
      fail Mistake {
        message: "{name} has {word} for chord number {at + 1}, but an earlier line fixed {whose}",
      }
    }

    fixed = note
  }
}

fn Reader.add_line(edit self, words: [Str], line: Int) {
  match words {
    [] | ["part", ..] => {}
    ["chords", ..] => @add_chords(words[1..], line)
    ["forbid" | "charge" | "reward" | "allow", ..] => {
      rule = rules.parse(words, @part_names) catch e {
        fail Mistake {
          message: match e {
            :unknown_part(name)
              if @singers.any(singer => singer.is_descant and singer.name == name) =>
                "'{name}' is a descant, so no rule counts it"
            else => e.message()
          },
        }
      }

      @rules.push(rule)
    }
    [name, ..] => @fix_notes(name, words[1..])
  }
}

pub fn parse(text: Str) -> PlainSong {
  lines = text.lines()

  // Each descant's name has its line, and the name of its part.
  var declared = List<Part>(), leads = Map<Text, (Int, Text)>()
  for index, line in lines {
    words = words_of(line)
    if words is not ["part", ..] { continue }
    part = read_part(words, declared) catch e { fail SongError.on_line(index + 1, e.message) }
    declared.push(part)
    if words.size > 4 { leads[part.name] = (index + 1, words[6]) }
  }

  var parts = declared.filter(part => not leads.has(part.name)), singers = List<Singer>()
  for own in declared {
    (line, lead) = leads.get(own.name) else (0, own.name)
    if leads.has(lead) {
      fail SongError.on_line(line, "'{lead}' is itself a descant, so it can't have one")
    }

    part = parts.find_where(known => known.name == lead)
      else fail SongError.on_line(line, "there's no part named '{lead}'")
    singers.push(Singer { name: own.name, part, is_descant: line > 0 })
    if line > 0 {
      parts[part].descants.push(Descant { name: own.name, low: own.low, high: own.high })
    }
  }

  if parts.is_empty() { fail SongError.no_parts }

  var reader = Reader { part_names: parts.map(part => part.name), singers }
  for index, line in lines {
    reader.add_line(words_of(line), index + 1) catch e {
      fail SongError.on_line(index + 1, e.message)
    }
  }

  if reader.beats.is_empty() { fail SongError.no_chords }
  PlainSong {
    parts,
    singers,
    rules: take reader.rules,
    beats: take reader.beats,
    lines: take reader.lines,
  }
}
