import sim

test "a line's words are those of a plain split, up to a comment" (size: u8) {
  var text = ""
  for _ in 0..size {
    text.add(sim.one_of(["a", "b", "é", "!", "1234567", " ", " ", "\r", "\n"]))
    if Sim.below(12) == 11 { text.add(sim.one_of(["\t", "#", "\u{0}"])) }
  }

  var known = Lexicon.new(), line = List<Word>(), at: Size = 0
  for plain in text.lines() {
    at = known.read_line(text, at, edit line)
    all = plain.words().list()
    wanted = all[..all.find_where(word => word.starts_with("#")) else all.size]
    expect line.map(word => known.text(word)) == wanted.map(word => Text(word))
    expect line == wanted.map(word => known.word(word))
  }

  expect at == text.size
}

test "a table's words are all still found after it has grown" {
  var known = WordTable.new()
  for n in 1..3000 {
    expect known.get(u32(n % 7), u64(n / 7 + 1)) is none
    known.add(u32(n % 7), u64(n / 7 + 1), u32(n))
  }

  for n in 1..3000 { expect known.get(u32(n % 7), u64(n / 7 + 1)) == u32(n) }
}
