import ./samples { song_of }

const duet = """
  part High C4 C5
  part Low  C3 C4
  forbid leaps over 7
  charge 2 for leaps over 0
  reward 1 for parallel fifths
  chords C5 D5
  High   G4 .
  """

fn passes(voicings: List<List<u8>>, cost: Int) -> Bool {
  audit(song_of(duet), Path { voicings, cost, movement: 0 }) is not none
}

test "the cost is explained rule by rule" {
  expect arrange(song_of(duet)).charges == [
    Charge { rule: "charge 2 for leaps over 0", count: 4, cost: 8 },
    Charge { rule: "reward 1 for parallel fifths", count: 1, cost: -1 },
  ]
}

test "the audit refuses each kind of wrong answer" {
  expect passes([[67, 48], [69, 50]], 7)
  expect not passes([[67, 48], [69, 50]], 8)   // The cost is wrong.
  expect not passes([[67, 48]], 0)             // A chord is missing.
  expect not passes([[67, 48], [69]], 4)       // A part is.
  expect not passes([[69, 50], [69, 50]], 0)   // The fixed note has changed.
  expect not passes([[67, 48], [67, 47]], 2)   // A part is too low.
  expect not passes([[67, 48], [73, 48]], 12)  // A part is too high.
  expect not passes([[67, 48], [67, 56]], 16)  // A leap is forbidden.
}

test "every path that's found passes the audit" (_run: u16) {
  song = samples.any_song()
  path = search.cheapest_path(song) catch search.Unreachable(_) { return }
  expect audit(song, path) is not none
}
