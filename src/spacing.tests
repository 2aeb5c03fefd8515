import ./dealing
import ./model
import ./samples { listed, song_of }

// The price of one voicing, or none if it's dropped.
fn price(symbol: Str, pitches: Str, rule: Str) -> Int? {
  var text = "chords {symbol}\n{rule}\n"
  for part, pitch in pitches.words().list() { text.add("part P{part} C-1 G9\nP{part} {pitch}\n") }
  song = song_of(text)
  sift(dealing.deal(song, song.beat(0)), song.beat(0).chord, song.rules).prices.first()
}

test "each rule counts what it says" {
  // From the bottom up, the gaps are 20, 0 and 7, and the second part is above the first.
  (feature, times) = each(
    ("gaps over 5", 17),
    ("gaps over 20", 0),
    ("upper gaps over 5", 2),
    ("gaps under 21", 36),
    ("upper gaps under 21", 35),
    ("gaps under 0", 0),
    ("spread over 24", 3),
    ("spread over 27", 0),
    ("crossing", 1),
    ("inversions", 1),
  )

  expect price("C", "C4 G4 C4 E2", "charge 3 for {feature}") == 3 * times
  expect price("C", "C4 G4 C4 E2", "reward 1 for {feature}") == -times
  expect (price("C", "C4 G4 C4 E2", "forbid {feature}") is none) == (times > 0)
}

test "a note that's missing or doubled is counted, in any octave or in unison" {
  (symbol, pitches, feature, times) = each(
    ("C", "C4 G4 C4 C2", "doubled root", 2),
    ("C", "C4 G4 C4 C2", "doubled G", 0),
    ("C", "C4 G4 C4 C2", "doubled third", 0),
    ("C", "C4 G4 C4 C2", "missing third", 1),
    ("C", "C4 G4 C4 C2", "missing B#", 0),
    ("C", "C4 G4 C4 C2", "missing seventh", 0),
    ("C", "D5 D4 G3 C3", "doubled D", 0),  // It isn't in the chord.
    ("C/G", "G4 E4 C4 G2", "doubled fifth", 1),
    ("(C,Eb,E)", "C4 C3", "missing third", 2),
    ("(C,Eb,E)", "E5 Eb4 E3 D#3 E2", "doubled third", 3),
  )

  expect price(symbol, pitches, "charge 3 for {feature}") == 3 * times
  expect price(symbol, pitches, "reward 1 for {feature}") == -times
  expect (price(symbol, pitches, "forbid {feature}") is none) == (times > 0)
}

test "a slash chord has its bass note lowest, whoever sings it, and isn't an inversion" {
  expect price("C/E", "G4 E3 C4", "forbid inversions") == 0
  expect price("C/E", "G3 C4 E4", "") is none
}

test "the survivors and their prices are the model's" (_run: u16) {
  song = samples.any_song()
  for beat in song.kinds {
    survivors = sift(dealing.deal(song, beat), beat.chord, song.rules)
    allowed = model.candidates(song, beat)
      .filter(voicing => model.voicing_cost(song, beat, voicing) is not none)
    expect listed(survivors.voicings) == allowed
    expect survivors.prices
      == allowed.filter_map(voicing => model.voicing_cost(song, beat, voicing))
  }
}
