// Reads the `part` lines, which any other line may depend on.
part of reading

// A comment starts with a word that starts with #, since a # inside a word is a sharp.
fn words_of(line: Str) -> List<Str> {
  var words = line.words().list()
  if words.find_where(word => word.starts_with("#")) is some(at) { words.truncate(at) }
  words
}

// A name is printed just as it's written, so that its lines can be pasted back. The marks that
// Hebrew and Arabic use to show their direction can do a terminal no harm.
fn is_printable(c: Char) -> Bool {
  not c.is_unsafe_to_print() or c is '\u{61c}' | '\u{200e}' | '\u{200f}'
}

// A `part` line.
data Declared { name: Text, low: Pitch, high: Pitch, lead: Lead? } where low <= high

// The part that a descant follows, which may not be declared yet, and the line that names it.
data Lead { name: Text, line: Size }

fn read_part(words: [Str], earlier: [Declared], line_number: fn() -> Size) -> Declared {
  [_, name, lowest, highest, ..] = words
    else fail Mistake { message: "expected 'part NAME LOWEST HIGHEST', as in 'part Alto G3 D5'" }

  if keywords.any(word => word == name) or earlier.any(part => part.name == name) {
    fail Mistake { message: "the name '{name}' is taken" }
  }

  if not name.char_list().all(is_printable) {
    fail Mistake { message: "the name '{name}' has a control character" }
  }

  (low, high) = (read_pitch(lowest).pitch, read_pitch(highest).pitch)
  if low > high {
    fail Mistake { message: "a range goes upward, but {lowest} is above {highest}" }
  }

  lead: Lead? = match words[4..] {
    [] => none
    ["octave", "above", part] => Lead { name: part, line: line_number() }
    else => fail Mistake {
      message: "expected 'octave above PART' or nothing after the range, "
        + "not '{words[4..].join(" ")}'",
    }
  }

  Declared { name, low, high, lead }
}

// Gives each descant to its part, once they're all declared.
fn choir_of(declared: [Declared]) -> (List<Part>, List<Singer>) {
  var parts = List<Part>(), singers = List<Singer>()
  for own in declared {
    if own.lead is none {
      parts.push(Part { name: own.name, low: own.low, high: own.high })
    }
  }

  for own in declared {
    wanted = own.lead?.name else own.name
    part = parts.find_where(known => known.name == wanted) else {
      lead = own.lead else panic("a part finds itself")
      fail SongError.on_line(
        lead.line,
        if declared.any(other => other.name == wanted) {
          "'{wanted}' is itself a descant, so it can't have one"
        } else {
          "there's no part named '{wanted}'"
        },
      )
    }

    singers.push(Singer { name: own.name, part, is_descant: own.lead is not none })
    if own.lead is not none {
      parts[part].descants.push(Descant { name: own.name, low: own.low, high: own.high })
    }
  }

  (parts, singers)
}

fn add_parts(edit parts: List<Declared>, text: Str, lines_before: Size) {
  var at: Size = 0
  while text[at..].find_bytes("part") is some(found) {
    start = (text[..at + found].find_last('\n') else -1) + 1
    at = start + text[start..].find_or_end('\n')
    words = words_of(text[start..at])
    if words is not ["part", ..] { continue }
    part = read_part(words, parts, () => line_at(text, start, lines_before)) catch e {
      fail SongError.on_line(line_at(text, start, lines_before), e.message)
    }

    parts.push(part)
  }
}
