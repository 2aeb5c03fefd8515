// Makes up the songs for searches.stet. A seed always gives the same one.
import random { Rng }
import /src/chords { Chord }
import /src/notes { NamedPitch, Note }

pub data Style {
  parts: (Int, Int),   // The fewest and the most.
  chords: (Int, Int),  // The same.
  width: Int = 19,     // Of each part's range, in semitones.
  may_cross: Bool = false,
  most_points: Int = 8,
  is_strict: Bool = false,  // Whether any rule may forbid, so that many songs can't be voiced.
  repeats: Bool = false,    // Whether a few chords go round and round, so that paths don't merge.
  // Whether any part may have the melody, which is then often on a required bass, at its lowest.
  has_low_melody: Bool = false,
  has_note_rules: Bool = false,   // Whether there are lines about missing and doubled notes.
  has_high_reward: Bool = false,  // Whether a parallel with the melody has one.
  has_free_reward: Bool = false,  // Whether a parallel between any parts has one.
  // How much of the melody is open. If any is, some parallels with it are forbidden.
  open_melody: F64 = 0.0,
}

fn pick<T: Copy>(edit rng: Rng, items: [T]) -> T { rng.choice(items) else panic("there's an item") }

fn name_of(pitch: Int) -> Text {
  NamedPitch { note: Note { fifths: pitch * 7 % 12 }, pitch: u8(pitch) }.name()
}

// Returns `in` and some of the parts, or nothing, which stands for them all.
fn any_parts(edit rng: Rng, parts: Int) -> Text {
  if rng.below(2) == 0 { return "" }
  named = rng.sample(List.filled_by(parts, part => "P{part}"), rng.between(2, parts))
  " in {named.join(" ")}"
}

fn any_spacing(edit rng: Rng) -> Text {
  upper = pick(edit rng, ["", "upper "])
  match rng.below(5) {
    0 => "{upper}gaps over {rng.between(4, 14)}"
    1 => "{upper}gaps under {rng.between(1, 3)}"
    2 => "spread over {rng.between(20, 34)}"
    3 => "crossing"
    else => "inversions"
  }
}

fn any_rule(edit rng: Rng, style: Style, parts: Int) -> Text {
  points = rng.between(1, pick(edit rng, [3, style.most_points]))
  (charge, reward) = ("charge {points} for", "reward {points} for")
  intervals = "octaves octaves fifths fifths thirds thirds sixths fourths seconds tritones sevenths"
  parallel = "parallel {pick(edit rng, intervals.words().list())}"
  named = any_parts(edit rng, parts)
  match rng.below(if style.is_strict { 16 } else { 12 }) {
    0..=1 => "{charge} leaps over {rng.below(6)}{named}"
    2 => "forbid leaps over {rng.between(9, 14)}{named}"
    3..=4 => "{charge} {parallel}{named}"
    5 => "{reward} {parallel} in P0 P{rng.between(1, parts - 1)}"
    6 => "{reward} {parallel} in P{parts - 2} P{parts - 1}"
    7 => "forbid {parallel} in P0 P{rng.between(1, parts - 1)}"
    8..=11 => "{charge} {any_spacing(edit rng)}"
    12 => "forbid leaps over {rng.between(2, 7)}{named}"
    13 => "forbid {any_spacing(edit rng)}"
    14 => "forbid {parallel}{named}"
    else => "{reward} {any_spacing(edit rng)}"
  }
}

fn any_note_rule(edit rng: Rng, style: Style) -> Text {
  note = pick(edit rng, "root third third fifth fifth seventh fourth E A#".words().list())
  feature = "{pick(edit rng, ["missing", "doubled", "doubled"])} {note}"
  points = rng.between(1, pick(edit rng, [3, style.most_points]))
  match rng.below(10) {
    0..=3 => "allow missing {note}"
    4..=7 => "charge {points} for {feature}"
    8 => "reward {points} for {feature}"
    else => "forbid {feature}"
  }
}

// One of the chord's notes that's near `last`, and now and then a passing note.
fn next_note(edit rng: Rng, chord: Chord, last: Int, low: Int, high: Int) -> Int {
  near = List.filled_by(9, step => last + step - 4).filter(pitch => low <= pitch <= high)
  tones = near.filter(pitch => chord.tone_of(u8(pitch % 12)) is not none)
  pick(edit rng, if tones.is_empty() or rng.below(10) == 0 { near } else { tones })
}

pub fn song(style: Style, seed: Int) -> Text {
  var rng = random.new(seed)
  parts = rng.between(style.parts.0, style.parts.1)
  top = pick(edit rng, [60, 60, 60, 20, 127 - style.width])
  lows = List.filled_by(parts, part => top - 20 * part / (parts - 1))

  var text = if style.may_cross { "" } else { "forbid crossing\n" }
  for part, low in lows {
    text.add("part P{part} {name_of(low)} {name_of(low + style.width)}\n")
  }

  if style.has_low_melody { text.add("forbid inversions\n") }
  if rng.below(8) > 0 { text.add("charge 1 for leaps over {rng.below(4)}\n") }
  for _ in 0..rng.below(9) { text.add("{any_rule(edit rng, style, parts)}\n") }
  if style.has_note_rules {
    for _ in 0..rng.between(1, 5) { text.add("{any_note_rule(edit rng, style)}\n") }
  }

  if style.has_high_reward {
    points = pick(edit rng, [40, 127, 1000, 100_000_000])
    text.add("reward {points} for parallel {pick(edit rng, ["thirds", "sixths"])} in P0 P1\n")
  }

  if style.open_melody > 0.0 {
    for _ in 0..rng.between(1, 2) {
      interval = pick(edit rng, ["octaves", "fifths", "thirds"])
      text.add("forbid parallel {interval} in P0 P{rng.between(1, parts - 1)}\n")
    }
  }

  if style.has_free_reward {
    interval = pick(edit rng, ["thirds", "sixths"])
    text.add("reward {rng.between(1, 3)} for parallel {interval}{any_parts(edit rng, parts)}\n")
  }

  symbols = rng.sample("F Bb C Dm Gm Am C7 Gm7 Fmaj7 Edim Csus4 F/A C/G".words().list(), 7)
  count = rng.between(style.chords.0, style.chords.1)
  others_fixed = pick(edit rng, [0.0, 0.0, 0.02])
  var beats = List<Text>(), melody = top + style.width / 2
  for _ in 0..if style.repeats { rng.between(1, 12) } else { count } {
    symbol = pick(edit rng, symbols)
    chord = chords.parse(symbol) else panic("{symbol} is a chord")
    melody = next_note(edit rng, chord, melody, top + 4, top + style.width)
    var beat = "chords {symbol}\nP0 {name_of(melody)}\n"
    if style.open_melody > 0.0 and rng.chance(style.open_melody) {
      beat = "chords {symbol}\n"
    } else if style.has_low_melody and rng.below(2) == 0 {
      part = rng.below(parts)
      bass = (chord.bass else chord.root()).class()
      beat = "chords {symbol}\nP{part} {name_of(lows[part] + (bass - lows[part]).floor_mod(12))}\n"
    } else if rng.chance(others_fixed) {
      part = rng.between(1, parts - 1)
      under = melody - 20 * part / (parts - 1) - 2
      pitch = next_note(edit rng, chord, under, lows[part], min(under + 2, melody))
      beat.add("P{part} {name_of(pitch)}\n")
    }

    beats.push(beat)
  }

  for at in 0..count { text.add(beats[at % beats.size]) }
  text
}
