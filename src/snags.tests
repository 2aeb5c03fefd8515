import sim
import ./samples { satb, song_of }

test "a slip is a note out of range, or a forbidden leap between fixed notes" {
  (soprano, bass, wanted): (Str, Str, Size?) = each(
    ("C4 G4 C4 .", "C3 . C4 E3", none),  // A fifth is allowed, and the Bass has no such rule.
    ("C4 . A5 .", ". . . .", none),
    ("C4 C4 Ab4 B3", ". . . .", 2),
    ("A5 A5 A5 C5", ". D#2 . .", 1),
    ("Bb5 . . .", ". . . .", 0),
  )

  rules = "forbid leaps over 12\nforbid leaps over 7 in Soprano\ncharge 1 for leaps over 0\n"
  expect first_slip(song_of("{satb}{rules}chords C C C C\nSoprano {soprano}\nBass {bass}"))
    == wanted
}

test "so is a note that takes a descant out of its range" {
  (tenor, wanted): (Str, Size?) = each(("E3 E4 .", none), ("E3 F4 .", 1), ("E3 . Eb3", 2))
  descant = "part Descant E4 E5 octave above Tenor\n"
  expect first_slip(song_of("{satb}{descant}chords C C C\nTenor {tenor}")) == wanted
}

test "the first chord with no voicing is found, whether it's dealt or laid out in a grid" (
  _run: u16,
) {
  song = samples.with_mistakes(samples.any_hymn(2 + Sim.below(5), 6))
  end = Sim.below(song.order.size + 1)
  expect first_unvoiced(song, end) == samples.beats_of(song)[..end].find_where(
    beat => spacing.sift(dealing.deal(song, beat), beat.chord, song.rules).prices.is_empty()
  )
}
