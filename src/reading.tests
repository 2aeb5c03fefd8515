import sim
import ./plain_songs { PlainSong }
import ./samples { beats_of }

const duet = "part High C4 A5\npart Low E2 C4\n"

fn fixed_names(song: Song, part: Size) -> Text {
  beats_of(song).map(beat => beat.fixed[part]?.name() else ".").join(" ")
}

fn complaint(text: Str) -> Text {
  _ = parse(text) catch e { return e.message() }
  "accepted"
}

test "fixed notes belong to the chords above them" {
  song = parse("""
    forbid leaps over 4 in Low  # A part can be named before it's declared.
    part High C4 A5
    part Low  E2 C4

    chords D   A7
    High   F#4 .   #a comment
    # Another.
    chords G   D
    Low    .   D3
    High   B4  A4
    """)

  expect song.parts
    == [Part { name: "High", low: 60, high: 81 }, Part { name: "Low", low: 40, high: 60 }]
  expect song.rules.map(rule => rule.feature) == [:leaps_over(4, [1])]
  expect List.filled_by(4, at => "{song.beat(at).chord.symbol}@{song.line_of(at).number}").join(" ")
    == "D@5 A7@5 G@8 D@8"
  expect fixed_names(song, 0) == "F#4 . B4 A4"
  expect fixed_names(song, 1) == ". . . D3"
}

test "a descant belongs to its part, which may be declared before or after it" {
  song = parse("""
    part Over  E3 C5 octave above Low
    part High  C4 A5
    part Low   E2 C4
    part Above F3 B4 octave above Low  # A comment.
    forbid leaps over 4
    forbid leaps over 2 in Low
    chords C
    """)

  expect song.parts.map(part => part.name) == ["High", "Low"]
  expect song.parts[0].descants.is_empty()
  expect song.parts[1].descants
    == [Descant { name: "Over", low: 52, high: 72 }, Descant { name: "Above", low: 53, high: 71 }]
  expect song.singers.map(singer => "{singer.name} {singer.part} {singer.is_descant}").join(", ")
    == "Over 1 true, High 0 false, Low 1 false, Above 1 true"
  expect song.rules.map(rule => rule.feature) == [:leaps_over(4, [0, 1]), :leaps_over(2, [1])]
}

const descant = "part Over C3 C6 octave above Low\n"

test "only 'octave above PART' may follow a range" {
  rest =
    each("C5", "octave", "octave above", "octave below Low", "above Low", "octave above Low High")
  expect complaint("{duet}part Over C3 C6 {rest}\nchords C")
    == "line 3: expected 'octave above PART' or nothing after the range, not '{rest}'"
}

test "a mistake about a descant is reported with its line" {
  (lines, message) = each(
    ("part Top C3 C6 octave above Mid", "line 4: there's no part named 'Mid'"),
    (
      "part Top C3 C6 octave above Over",
      "line 4: 'Over' is itself a descant, so it can't have one",
    ),
    ("part Top C3 C6 octave above Top", "line 4: 'Top' is itself a descant, so it can't have one"),
    ("part Over C3 C6", "line 4: the name 'Over' is taken"),
    ("part Top C6 C3 octave above Low", "line 4: a range goes upward, but C6 is above C3"),
    ("forbid leaps over 7 in Over", "line 4: 'Over' is a descant, so no rule counts it"),
    (
      "reward 1 for parallel thirds in High Over",
      "line 4: 'Over' is a descant, so no rule counts it",
    ),
    ("forbid crossing in Over", "line 4: only a rule on leaps or parallels can name parts"),
  )

  expect complaint("{duet}{descant}{lines}\nchords C") == message
  expect complaint("{descant}chords C") == "line 1: there's no part named 'Low'"
}

const descants = "{duet}{descant}part Above C-1 G9 octave above Low\nchords C C C C\n"

test "a descant's note fixes its part's, an octave lower and spelled the same way" {
  lines = each(
    "Over B#3 . Cb5 .",
    "Over B#3 . . .\nLow . . Cb4 .",
    "Low B#2 . Cb4 .\nOver . . . .",
    "Low B#2 . . .\nOver B#3 . Cb5 .\nAbove B#3 . Cb05 .",
  )

  song = parse(descants + lines)
  expect fixed_names(song, 0) == ". . . ."
  expect fixed_names(song, 1) == "B#2 . Cb4 ."
}

test "two lines can't disagree about a note, in pitch or in spelling" {
  (lines, later) = each(
    ("Low . C3 . .\nOver . C5 . .", "line 7: Over has C5"),
    ("Low . C3 . .\nOver . C3 . .", "line 7: Over has C3"),
    ("Low . C3 . .\nOver . B#3 . .", "line 7: Over has B#3"),
    ("Over . C4 . .\nLow . C4 . .", "line 7: Low has C4"),
    ("Over . C4 . .\nLow . . . .\nHigh . E4 . .\nAbove . Dbb4 . .", "line 9: Above has Dbb4"),
    // The same word has been accepted twice by then.
    ("Low . C3 . .\nOver E4 C4 E4 .\nAbove E4 E4 E4 .", "line 8: Above has E4"),
  )

  expect complaint(descants + lines)
    == "{later} for chord number 2, but an earlier line fixed Low's note there as C3"
}

test "a descant's line is held to the same form as a part's" {
  (lines, message) = each(
    ("Over . . . .\nOver . . . .", "line 7: Over already has a line here"),
    ("Over C4", "line 6: Over has 1 note for 4 chords. Write . for a note that isn't fixed"),
    ("Above C0 B-1 . .", "line 6: Above's B-1 would put its part below C-1"),
  )

  expect complaint(descants + lines) == message
}

test "a byte order mark and CR LF are accepted" {
  expect complaint("\u{feff}part A C4 C5\r\nchords C\r\nA E4\r\n") == "accepted"
}

test "a song needs parts and chords" {
  expect parse(each("", "chords C")) fails :no_parts
  expect parse(duet) fails :no_chords
}

test "a mistake is reported with its line" {
  (lines, message) = each(
    ("part Mid C3", "line 3: expected 'part NAME LOWEST HIGHEST', as in 'part Alto G3 D5'"),
    ("part Low C3 C4", "line 3: the name 'Low' is taken"),
    ("part chords C3 C4", "line 3: the name 'chords' is taken"),
    ("part allow C3 C4", "line 3: the name 'allow' is taken"),
    ("allow doubled third", "line 3: expected 'allow missing NOTE', as in 'allow missing fifth'"),
    ("part Mid\u{1b} C3 C4", "line 3: the name 'Mid\u{1b}' has a control character"),
    ("part Mid C4 C3", "line 3: a range goes upward, but C4 is above C3"),
    ("chords", "line 3: expected some chords"),
    ("chords C H", "line 3: 'H' isn't a chord, such as Gm7, F/C or (C,E,Bb)"),
    ("High C4", "line 3: fixed notes go under a line of chords"),
    (
      "Mid C4",
      "line 3: 'Mid' isn't a part's name, or one of part, chords, forbid, charge, reward, allow",
    ),
    ("chords C\nHigh E", "line 4: 'E' isn't a pitch from C-1 to G9, such as C4 or Bb3"),
    ("chords C\nLow .\nLow C3", "line 5: Low already has a line here"),
    (
      "chords C F\nLow .",
      "line 4: Low has 1 note for 2 chords. Write . for a note that isn't fixed",
    ),
    ("forbid leaps over 2 in Mid", "line 3: there's no part named 'Mid'"),
    (
      "forbid doubled E4",
      "line 3: expected root, second, third, fourth, fifth, sixth, seventh, ninth "
        + "or a note's name with no octave, such as F#, not 'E4'",
    ),
    (
      "forbid missing third in Low",
      "line 3: expected the line to end after its note, not to go on with 'in'",
    ),
  )

  expect complaint("{duet}{lines}") == message
}

test "any jumble of words is either a song or a mistake" (size: u8) {
  vocabulary =
    "\npart \nchords \nforbid \ncharge \nHigh \nLow for in leaps parallel gaps over thirds "
      + "\nallow missing doubled third High Low 0 99999999999999999999 C C4 F#m7/E (C,é) . # é"
      + " octave above"

  words = vocabulary.split(' ').list()
  var text = "{duet}chords C\n"
  for _ in 0..size % 12 { text.add("{sim.one_of(words)} ") }

  song = parse(text) catch e {
    expect e is :on_line(_, _)
    return
  }

  expect song.kinds.all(beat => beat.fixed.size == song.parts.size)
}

// Cuts the text at some of its joints.
fn read_in_batches(text: Str, piece_size: Size) -> Song {
  cuts = text.bytes.find_all_bytes(joint).filter(_ => Sim.below(3) == 2).map(at => at + 1)
  edges = [0] + cuts + [text.size]
  read(visit => {
    for at in 1..edges.size { visit(text[edges[at - 1]..edges[at]]) }
  }, piece_size)
}

fn expect_same_as_plain(text: Str, piece_size: Size) {
  song = read_in_batches(text, piece_size) catch e {
    _ = plain_songs.parse(text) catch plain_error {
      expect e == plain_error
      return
    }

    panic("the plain reader accepts it")
  }

  lines = List.filled_by(song.order.size, at => Int(song.line_of(at).number))
  expect plain_songs.parse(text) == PlainSong {
    parts: song.parts,
    singers: song.singers,
    rules: song.rules,
    beats: beats_of(song),
    lines,
  }

  expect song.kinds.size == Set.of(beats_of(song)).size
}

fn any_descant() -> Text {
  lead = sim.one_of(["High", "High", "Low", "Mezzo-sopraño", "Mezzo-sopraño", "P{Sim.below(99)}"])
  "part P{Sim.below(99)} C3 C6 octave above {lead}{sim.one_of(["", "", "", " #", "\r", " Low"])}"
}

fn any_line(size: Int) -> Text {
  (first, choices) = match Sim.below(17) {
    0..=6 => ("chords", "C F#m7/E Bbmaj7/F (C,E,G#,Bb) C")
    7..=9 => ("High", ". C4 B#3 F#######4")
    10..=12 => ("Mezzo-sopraño", ". E3 G3")
    13 => return sim.one_of(["", " ", "# part Mid", "forbid parallel fifths in High Low"])
    14 => return sim.one_of(["charge 12345678 for crossing", "\tpart P{Sim.below(99)} C3 C4 #"])
    15 => return any_descant()
    else => ("Low", ". . . . . . . . . . . . C3 C3 C3 C3\u{0} C3\u{b} H é #C3 part")
  }

  var line = "{sim.one_of(["", "", " "])}{first}"
  for _ in 0..size {
    line.add(sim.one_of([" ", " ", " ", "   ", "\t", "\u{c}\r"]))
    line.add(sim.one_of(choices.words().list()))
  }

  line + sim.one_of(["", "", " ", "\r", " # chords"])
}

test "a song is read as the plain reader reads it, in pieces of any size" (piece_size: u8) {
  size = sim.one_of([1, 2, 3, 20])
  var text = sim.one_of(["", "\u{feff}"]) + "{duet}part Mezzo-sopraño C3 C5", used = List<Text>()
  for _ in 0..Sim.below(30) {
    line = any_line(size)
    first = Text(line.words().get(0) else "")

    // Most mistakes are left out, so that some songs go on for long enough to be cut.
    is_mistake = first != "chords" and (used.is_empty() or used.has(first))
    if is_mistake and Sim.below(12) < 11 { continue }
    if first == "chords" { used.clear() }
    used.push(first)
    text.add("\n{line}")
  }

  expect_same_as_plain(text + sim.one_of(["", "\n"]), piece_size)
}

test "the lines of a part and its descants are read as the plain reader reads them" (
  piece_size: u8,
) {
  var text = "{duet}{descant}part Above C-1 G9 octave above Low\n"
  for _ in 0..1 + Sim.below(12) {
    notes = List.filled_by(1 + Sim.below(3), _ => sim.one_of(["C", "B#", "Dbb", "E"]))
    text.add("chords{" C".repeat(notes.size)}\n")
    var singers = ["High", "Low", "Over", "Above"].list()
    for _ in 0..Sim.below(5) {
      singer = singers.remove(Sim.below(singers.size))
      octave = if singer == "Low" { 3 } else { 4 }
      words = notes.map(note => match Sim.below(40) {
        0..=9 => Text(".")
        39 => Text(sim.one_of(["C3", "C4", "B#3", "B-1"]))
        else => "{note}{octave}"
      })

      text.add("{singer} {words.join(" ")}\n")
    }
  }

  expect_same_as_plain(text, piece_size)
}

test "a file that changes while it's read gives a song or a mistake" {
  (before, after) = each(("{duet}chords C\npart Late", "x"), ("{duet}chords C", ""))
  var passes = 0
  expect read(visit => {
    passes += 1
    visit(if passes == 1 { before } else { after })
  }) fails SongError(_)
}
