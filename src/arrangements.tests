import ./model
import ./samples { song_of }

const duet = """
  part High C4 C5
  part Low  C3 C4
  forbid leaps over 7
  charge 2 for leaps over 0
  reward 1 for parallel fifths
  chords C5 D5
  High   G4 .
  """

// The path claims its true movement, plus `extra_movement`.
fn passes(voicings: List<List<u8>>, cost: Int, extra_movement: Int = 0) -> Bool {
  song = song_of(duet)
  pitches = voicings.map(voicing => voicing.map(pitch => Int(pitch)))
  movement = if pitches is [from, to] { model.movement(from[..to.size].list(), to) } else { 0 }
  audit(song, Path.of(song, voicings, cost, movement + extra_movement), 2) is not none
}

test "the cost is explained rule by rule" {
  expect arrange(song_of(duet)).charges == [
    Charge { rule: "charge 2 for leaps over 0", count: 4, cost: 8 },
    Charge { rule: "reward 1 for parallel fifths", count: 1, cost: -1 },
  ]
}

test "the audit refuses each kind of wrong answer" {
  expect passes([[67, 48], [69, 50]], 7)
  expect not passes([[67, 48], [69, 50]], 8)               // The cost is wrong.
  expect not passes([[67, 48], [69, 50]], 7, each(-1, 1))  // The movement is.
  expect not passes([[67, 48]], 0)                         // A chord is missing.
  expect not passes([[67, 48], [69]], 4)                   // A part is.
  expect not passes([[72, 55], [69, 50]], 16)              // The fixed note has changed.
  expect not passes([[67, 48], [62, 45]], 16)              // A part is too low.
  expect not passes([[67, 60], [74, 57]], 20)              // A part is too high.
  expect not passes([[67, 48], [62, 57]], 28)              // A leap is forbidden.
  expect not passes([[67, 48], [62, 50]], 14)              // A note is left out.
}

test "the audit refuses a note that takes a descant out of its range" {
  song =
    song_of("part A C4 C5\npart Wide C4 C7 octave above A\npart B E5 G5 octave above A\nchords C")
  (pitch, is_allowed): (u8, Bool) = each((60, false), (64, true), (67, true), (72, false))
  expect (audit(song, Path.of(song, [[pitch]], 0, 0), 1) is not none) == is_allowed
}

test "the audit refuses a voicing that's right for another beat" {
  song = song_of("part A C4 C5\nchords C C\nA C4 E4")
  path = Path.of(song, [[60], [64]], 0, 4)
  expect audit(song, path, 2) is not none
  expect audit(song, Path { ..path, steps: each([0, 0], [0, 2]) }, 2) is none
}

test "the audit lets a note give way only to a required bass, with no part to spare" {
  (lines, pitches, is_allowed): (Str, List<u8>, Bool) = each(
    ("chords F/C", [72, 57, 48], true),
    ("chords C\nforbid inversions", [72, 55, 48], true),
    ("chords C\ncharge 1 for inversions", [72, 55, 48], false),
    ("chords C5/C", [72, 60, 48], false),
  )

  song = song_of("part S C4 A5\npart A G3 D5\npart B F2 C4\n{lines}\nS C5")
  expect (audit(song, Path.of(song, [pitches], 0, 0), 1) is not none) == is_allowed
}

test "every path that's found passes the audit" (_run: u16) {
  song = if each(false, true) { samples.any_song_with_fixed_basses() } else { samples.any_song() }
  path = search.cheapest_path(song) catch Unreachable(stuck) {
    expect audit(song, stuck.so_far, stuck.beat) is not none
    return
  }

  expect audit(song, path, song.order.size) is not none
}
