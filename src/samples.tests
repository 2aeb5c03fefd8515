// Songs for the tests.
import sim
import ./chords
import ./model
import ./notes { NamedPitch, Note }
import ./paths { Path }
import ./reading
import ./rules { Rule }
import ./songs { Beat, Song }
import ./voicings { Voicings }

pub const satb = """
  part Soprano C4 A5
  part Alto    G3 D5
  part Tenor   C3 G4
  part Bass    E2 C4

  """

pub fn song_of(text: Str) -> Song {
  reading.parse(text) catch e { panic("{e.message()}") }
}

pub fn beats_of(song: Song) -> List<Beat> { song.order.map(kind => song.kinds[kind]) }

// Each part's pitch at each beat.
pub fn sung(path: Path) -> List<List<u8>> { path.steps.map(step => path.voicings[step].pitches) }

// The model's cost and movement for a move, as one of the song's scores.
pub fn move_score(song: Song, scale: Int, from: [u8], to: [u8]) -> Int? {
  (start, end) = (from.map(pitch => Int(pitch)), to.map(pitch => Int(pitch)))
  (try model.move_cost(song, start, end)) * scale + model.movement(start, end)
}

pub fn listed(table: Voicings) -> List<List<Int>> {
  List.filled_by(table.count, voicing => table.pitches(voicing).map(pitch => Int(pitch)))
}

pub fn pitch_name(pitch: Int) -> Text {
  NamedPitch { note: Note { fifths: pitch * 7 % 12 }, pitch: u8(pitch) }.name()
}

fn any_chord() -> Text {
  if Sim.below(8) == 0 {
    return sim.one_of(["(G)", "(C,F#)", "(E,F,G,A,B,C)", "F/C", "C/D", "G7/B"])
  }

  "{sim.one_of(["C", "F", "G", "Bb", "D", "F#"])}{sim.one_of(["", "", "m", "7", "5", "dim7"])}"
}

fn any_feature(parts: Int) -> Text {
  first = Sim.below(parts)
  named = if parts > 1 and Sim.below(3) == 0 { " in P{first} P{(first + 1) % parts}" } else { "" }
  interval = sim.one_of([
    "octaves", "seconds", "thirds", "fourths", "tritones", "fifths", "sixths", "sevenths",
  ])
  upper = sim.one_of(["", "upper "])
  match Sim.below(10) {
    0..=2 => "leaps over {Sim.below(8)}{named}"
    3 => "parallel {interval}{named}"
    4 => "parallel {sim.one_of(["octaves", "thirds", "fifths"])}{named}"
    5 => "{upper}gaps over {4 + Sim.below(12)}"
    6 => "{upper}gaps under {Sim.below(5)}"
    7 => "spread over {10 + Sim.below(20)}"
    8 => "crossing"
    else => "inversions"
  }
}

fn any_rule(parts: Int) -> Text {
  feature = any_feature(parts)
  points = sim.one_of([1, 1, 2, 5, 0, 1000, 4_294_967_295])
  match Sim.below(4) {
    0 => "forbid {feature}"
    1 if not feature.starts_with("leaps") => "reward {points} for {feature}"
    else => "charge {points} for {feature}"
  }
}

pub fn any_note() -> Text {
  sim.one_of([
    "root", "third", "third", "fifth", "fifth", "seventh", "ninth", "fourth", "sixth", "C", "A#",
  ])
}

// Half of the time, a few lines about the chords' notes.
fn any_note_rules(points: [Int]) -> Text {
  var text = ""
  for _ in 0..sim.one_of([0, 0, 0, 1, 2, 4]) {
    feature = "{sim.one_of(["missing", "doubled"])} {any_note()}"
    text.add(match Sim.below(7) {
      0 => "forbid {feature}\n"
      1 => "reward {sim.one_of(points)} for {feature}\n"
      2..=3 => "charge {sim.one_of(points)} for {feature}\n"
      else => "allow missing {any_note()}\n"
    })
  }

  text
}

// Now and then, a descant or two for a part with this range. Theirs may be a little narrower.
fn any_descants(part: Int, low: Int, high: Int) -> Text {
  var text = ""
  for n in 0..sim.one_of([0, 0, 0, 0, 0, 1, 1, 2]) {
    ends = [low + 10 + Sim.below(6), high + 14 - Sim.below(6)].map(end => min(end, 127)).sorted()
    text.add("part D{part}.{n} {ends.map(pitch_name).join(" ")} octave above P{part}\n")
  }

  text
}

// A generated song. `widths` has the size of a range for one part, for two and so on, and by
// default is small enough for the model. Some songs are at either end of the keyboard, and a few
// fixed notes are out of range.
pub fn any_song(widths: [Int] = [60, 30, 18, 12, 9]) -> Song {
  parts = 1 + Sim.below(widths.size)
  width = widths[parts - 1]
  bottom = sim.one_of([48, 48, 0, 127 - width - 4 * parts])

  var text = "", lows = List<Int>()
  for part in 0..parts {
    lows.push(bottom + 4 * (parts - part) - Sim.below(5))
    text.add("part P{part} {pitch_name(lows[part])} {pitch_name(lows[part] + width)}\n")
    descants = any_descants(part, lows[part], lows[part] + width)
    text = sim.one_of([text + descants, descants + text])
  }

  for _ in 0..Sim.below(7) { text.add("{any_rule(parts)}\n") }
  text.add(any_note_rules([1, 2, 5, 0, 1000, 4_294_967_295]))
  for _ in 0..1 + Sim.below(5) {
    text.add("chords {any_chord()}\n")
    for part, low in lows {
      if Sim.below(7) < 6 { continue }
      pitch = if Sim.below(20) == 19 { Sim.below(128) } else { low + Sim.below(width + 1) }
      text.add("P{part} {pitch_name(pitch)}\n")
    }
  }

  song_of(text)
}

// A generated song in which most chords have a required bass, and some part is fixed on it, at
// either end of its range. Now and then a second part is fixed in unison with that one.
pub fn any_song_with_fixed_basses() -> Song {
  var song = any_song()
  if Sim.below(4) > 0 {
    song.rules.push(Rule {
      verdict: :forbid,
      feature: :spacing(:inversions),
      text: "forbid inversions",
    })
  }

  for at in 0..song.kinds.size {
    var beat = copy song.kinds[at]
    if Sim.below(2) == 0 { beat.chord.bass = sim.one_of(beat.chord.tones) }
    note = beat.chord.bass else beat.chord.root()
    first = Sim.below(song.parts.size)
    (low, high) = (Int(song.parts[first].low), Int(song.parts[first].high))
    pitch = sim.one_of([
      high - (high - note.class()).floor_mod(12),
      low + (note.class() - low).floor_mod(12),
    ])
    for part in [first, sim.one_of([first, first, Sim.below(song.parts.size)])] {
      if song.parts[part].low <= pitch <= song.parts[part].high {
        beat.fixed[part] = NamedPitch { note, pitch: u8(pitch) }
      }
    }

    song.kinds[at] = beat
  }

  song
}

// A song of one chord that its singers have room for, whichever of their notes are fixed. One part
// can sing the bass note or root at the bottom, and each of the others has an octave of its own
// above that. Half of the fixed notes above it are that note again.
pub fn any_singable_chord() -> Song {
  (body, _) = any_chord().cut('/')
  symbol = "{body}{sim.one_of(["", "", "", "/C", "/G", "/Bb"])}"
  chord = chords.parse(symbol) else panic("{symbol} is a chord")
  bottom = 24 + Int((chord.bass else chord.root()).class())

  var text = "chords {symbol}\n", octaves = List.filled_by(1 + Sim.below(6), octave => octave)
  if Sim.below(4) > 0 { text.add("forbid inversions\n") }
  may_cross = Sim.below(2) == 0
  if not may_cross { text.add("forbid crossing\n") }

  while not octaves.is_empty() {
    octave = octaves.remove(if may_cross { Sim.below(octaves.size) } else { octaves.size - 1 })
    top = bottom + 12 * octave
    text.add("part P{octave} {pitch_name(top - 11 - Sim.below(12))} {pitch_name(top)}\n")
    if Sim.below(3) > 0 { continue }
    pitch = if octave == 0 or Sim.below(2) == 0 { top } else { top - Sim.below(12) }
    text.add("P{octave} {pitch_name(pitch)}\n")
  }

  song_of(text)
}

// A generated song like those that composers write: chords from one key, modest points, and mostly
// a melody on top. `width` is the size of each range.
pub fn any_hymn(parts: Int, most_chords: Int, width: Int = 19) -> Song {
  var text: Text = sim.one_of(["forbid crossing\n", "forbid crossing\n", "charge 2 for crossing\n"])
  for part in 0..parts {
    low = 60 - 20 * part / (parts - 1)
    text.add("part P{part} {pitch_name(low)} {pitch_name(low + width)}\n")
    if part == parts - 2 { text.add(any_descants(part, low, low + width)) }
  }

  for rule in [
    "charge 1 for leaps over {Sim.below(4)}",
    "forbid leaps over {7 + Sim.below(6)}",
    "forbid parallel octaves in P0 P{parts - 1}",
    "charge 4 for parallel fifths",
    "reward 1 for parallel thirds in P0 P1",
    "charge 2 for upper gaps over 9",
    "charge 1 for gaps under 1",
    "charge 3 for inversions",
  ] {
    if Sim.below(5) < 4 { text.add("{rule}\n") }
  }

  if Sim.below(3) == 2 { text.add("{any_rule(parts)}\n") }
  text.add(any_note_rules([1, 2, 5, 20]))

  var melody = 3
  is_free = Sim.below(6) == 5
  for _ in 0..1 + Sim.below(most_chords) {
    text.add("chords {sim.one_of(["F", "Bb", "C", "Dm", "Gm", "C7", "Gm7", "F/A", "C/G"])}\n")
    melody = (melody + Sim.below(5) - 2).clamp(0, 5)
    if not is_free {
      text.add("P0 {["F4", "G4", "A4", "Bb4", "C5", "D5"][melody]}\n")
    }
  }

  song_of(text)
}

// Adds a line that allows a note to be missing, anywhere among the rules.
pub fn with_allowance(take song: Song) -> Song {
  rule = rules.parse(["allow", "missing", any_note()], []) catch e { panic("{e.message()}") }
  song.rules.insert(Sim.below(song.rules.size + 1), rule)
  song
}

// Makes a few of a song's chords hard to reach. Each has some part fixed near either end of its
// range, or just outside it, and maybe a bass that few parts can get under.
pub fn with_mistakes(take song: Song) -> Song {
  for _ in 0..1 + Sim.below(3) {
    (at, part) = (Sim.below(song.kinds.size), Sim.below(song.parts.size))
    var beat = copy song.kinds[at]
    pitch = Int(sim.one_of([song.parts[part].low, song.parts[part].high])) + Sim.below(5) - 2
    beat.fixed[part] = notes.parse_pitch(pitch_name(pitch.clamp(0, 127)))
    if Sim.below(2) == 0 { beat.chord.bass = sim.one_of(beat.chord.tones) }
    song.kinds[at] = beat
  }

  song
}

// Multiplies the points of some of a song's rules by as much as `is_taken` will stand.
pub fn at_highest_points(song: Song, is_taken: fn(Song) -> Bool) -> Song {
  is_raised = song.rules.map(_ => Sim.below(2) == 0)
  var highest = copy song, factor = 1
  for bit in reverse 0..10 {
    var raised = copy song
    for at, edit rule in raised.rules {
      if is_raised[at] and rule.verdict is :charge(points) {
        rule.verdict = :charge(points * (factor + (1 << bit)))
      }
    }

    if is_taken(raised) { (highest, factor) = (raised, factor + (1 << bit)) }
  }

  highest
}
