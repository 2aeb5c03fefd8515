fn spelled(symbol: Str) -> Text? {
  chord = try parse(symbol)
  chord.tones.map(tone => tone.name()).join(" ")
}

test "a chord's tones are spelled from its root" {
  (symbol, tones) = each(
    ("D", "D F# A"),
    ("Bbm", "Bb Db F"),
    ("Bdim", "B D F"),
    ("Eaug", "E G# B#"),
    ("Gsus2", "G A D"),
    ("Fsus4", "F Bb C"),
    ("A5", "A E"),
    ("Eb6", "Eb G Bb C"),
    ("Dm6", "D F A B"),
    ("F#7", "F# A# C# E"),
    ("Abmaj7", "Ab C Eb G"),
    ("Gm7", "G Bb D F"),
    ("Bm7b5", "B D F A"),
    ("C#dim7", "C# E G Bb"),
    ("G7sus4", "G C D F"),
    ("Fadd9", "F A C G"),
    ("G9", "G B D F A"),
    ("Fmaj9", "F A C E G"),
    ("Dm9", "D F A C E"),
  )

  expect spelled(symbol) == tones
}

test "a chord that's spelled out has each pitch class once" {
  expect spelled("(C,E,Bb)") == "C E Bb"
  expect spelled("(G)") == "G"
  expect spelled("(C#,Db,F,C#)") == "C# F"
}

test "the note after a slash is the bass, and joins the chord" {
  expect spelled("F/C") == "F A C"
  expect spelled("F/G") == "F A C G"
  expect parse("F/G")?.bass == notes.parse_note("G")
  expect parse("F")?.bass is none
}

test "text that's neither a symbol nor a list of notes isn't a chord" {
  expect parse(each("", "H", "Cx", "C/", "/C", "C/E/G", "C/E4", "()", "(C,)", "(C,E")) is none
}

fn selected(symbol: Str, word: Str) -> Text? {
  (chord, selector) = (try parse(symbol), try parse_selector(word))
  chord.tones.filter(tone => chord.selects(selector, tone)).map(tone => tone.name()).join(" ")
}

test "a word counts letters up from the root, as the chord spells them" {
  (symbol, word, tones) = each(
    ("F/A", "root", "F"),
    ("Gsus2", "second", "A"),
    ("Gsus2", "ninth", "A"),
    ("Dm9", "second", "E"),
    ("Bbm", "third", "Db"),
    ("Csus4", "third", ""),
    ("Csus4", "fourth", "F"),
    ("B", "fifth", "F#"),
    ("(C,E,A#)", "sixth", "A#"),
    ("(C,E,A#)", "seventh", ""),
    ("C/Bb", "seventh", "Bb"),
    ("Cdim7", "seventh", "Bbb"),
    ("C/Fb", "fourth", ""),
    ("(C,Eb,E,G)", "third", "Eb E"),
  )

  expect selected(symbol, word) == tones
}

test "a root or a fifth that's raised or lowered isn't one" {
  expect selected(each("Bdim", "Caug", "Bm7b5", "(C,F##)"), "fifth") == ""
  expect selected("C/C#", "root") == "C"
  expect selected("C/Gb", "fifth") == "G"
}

test "a name is that note in each chord that has it, however it's spelled" {
  expect selected("D", each("F#", "Gb", "E##")) == "F#"
  expect selected("Dm", "F#") == ""
}

test "a word that's neither a degree nor a note's name selects no note" {
  expect parse_selector(each("", "F#4", "C-1", "H", "f", "Third", "thirds", "octave", "Cm")) is none
}
