import sim

const duet = "part High C4 A5\npart Low E2 C4\n"

fn fixed_names(song: Song, part: Size) -> Text {
  song.beats.map(beat => beat.fixed[part]?.name() else ".").join(" ")
}

fn complaint(text: Str) -> Text {
  _ = parse(text) catch e { return e.message() }
  "accepted"
}

test "fixed notes belong to the chords above them" {
  song = parse("""
    forbid leaps over 4 in Low  # A part can be named before it's declared.
    part High C4 A5
    part Low  E2 C4

    chords D   A7
    High   F#4 .   #a comment
    # Another.
    chords G   D
    Low    .   D3
    High   B4  A4
    """)

  expect song.parts
    == [Part { name: "High", low: 60, high: 81 }, Part { name: "Low", low: 40, high: 60 }]
  expect song.rules.map(rule => rule.feature) == [:leaps_over(4, [1])]
  expect song.beats.map(beat => "{beat.chord.symbol}@{beat.line}").join(" ") == "D@5 A7@5 G@8 D@8"
  expect fixed_names(song, 0) == "F#4 . B4 A4"
  expect fixed_names(song, 1) == ". . . D3"
}

test "a byte order mark and CR LF are accepted" {
  expect complaint("\u{feff}part A C4 C5\r\nchords C\r\nA E4\r\n") == "accepted"
}

test "a song needs parts and chords" {
  expect parse(each("", "chords C")) fails :no_parts
  expect parse(duet) fails :no_chords
}

test "a mistake is reported with its line" {
  (lines, message) = each(
    ("part Mid C3", "line 3: expected 'part NAME LOWEST HIGHEST', as in 'part Alto G3 D5'"),
    ("part Low C3 C4", "line 3: the name 'Low' is taken"),
    ("part chords C3 C4", "line 3: the name 'chords' is taken"),
    ("part Mid C4 C3", "line 3: a range goes upward, but C4 is above C3"),
    ("chords", "line 3: expected some chords"),
    ("chords C H", "line 3: 'H' isn't a chord, such as Gm7, F/C or (C,E,Bb)"),
    ("High C4", "line 3: fixed notes go under a line of chords"),
    ("Mid C4", "line 3: 'Mid' isn't a part's name, or one of part, chords, forbid, charge, reward"),
    ("chords C\nHigh E", "line 4: 'E' isn't a pitch from C-1 to G9, such as C4 or Bb3"),
    ("chords C\nLow .\nLow C3", "line 5: Low already has a line here"),
    (
      "chords C F\nLow .",
      "line 4: Low has 1 note for 2 chords. Write . for a note that isn't fixed",
    ),
    ("forbid leaps over 2 in Mid", "line 3: there's no part named 'Mid'"),
  )

  expect complaint("{duet}{lines}") == message
}

test "any jumble of words is either a song or a mistake" (size: u8) {
  vocabulary =
    "\npart \nchords \nforbid \ncharge \nHigh \nLow for in leaps parallel gaps over thirds "
      + "High Low 0 99999999999999999999 C C4 F#m7/E (C,é) . # é"

  words = vocabulary.split(' ').list()
  var text = "{duet}chords C\n"
  for _ in 0..size % 12 { text.add("{sim.one_of(words)} ") }

  song = parse(text) catch e {
    expect e is :on_line(_, _)
    return
  }

  expect song.beats.all(beat => beat.fixed.size == song.parts.size)
}
