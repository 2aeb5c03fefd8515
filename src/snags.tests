import sim
import ./model
import ./samples { satb, song_of }

test "a slip is a note out of range, or a forbidden leap between fixed notes" {
  (soprano, bass, wanted): (Str, Str, Size?) = each(
    ("C4 G4 C4 .", "C3 . C4 E3", none),  // A fifth is allowed, and the Bass has no such rule.
    ("C4 . A5 .", ". . . .", none),
    ("C4 C4 Ab4 B3", ". . . .", 2),
    ("A5 A5 A5 C5", ". D#2 . .", 1),
    ("Bb5 . . .", ". . . .", 0),
  )

  rules = "forbid leaps over 12\nforbid leaps over 7 in Soprano\ncharge 1 for leaps over 0\n"
  expect first_slip(song_of("{satb}{rules}chords C C C C\nSoprano {soprano}\nBass {bass}"))
    == wanted
}

test "a note that takes a descant out of its range is a slip" {
  (tenor, wanted): (Str, Size?) = each(("E3 E4 .", none), ("E3 F4 .", 1), ("E3 . Eb3", 2))
  descant = "part Descant E4 E5 octave above Tenor\n"
  expect first_slip(song_of("{satb}{descant}chords C C C\nTenor {tenor}")) == wanted
}

// Whether the model forbids the move to a beat, counting only the parts that are fixed at both
// ends.
fn is_forbidden_by_fixed_notes(song: Song, at: Size) -> Bool {
  (from, to) = (song.beat(at - 1).fixed, song.beat(at).fixed)
  var narrowed = copy song
  for edit rule in narrowed.rules {
    if edit rule.feature is :leaps_over(_, parts) | :parallel(_, parts) {
      parts.retain(part => from[part] is not none and to[part] is not none)
    }
  }

  (start, end) =
    (from.map(note => Int(note?.pitch else 0)), to.map(note => Int(note?.pitch else 0)))
  model.move_cost(narrowed, start, end) is none
}

test "any move that the fixed notes alone forbid is a slip, and no other is" (_run: u16) {
  var text: Text = satb
  for _ in 0..1 + Sim.below(4) {
    interval = sim.one_of(["octaves", "thirds", "fourths", "fifths", "sixths", "seconds"])
    feature = if Sim.below(6) == 0 { "leaps over 5" } else { "parallel {interval}" }
    named = sim.one_of(["", "", "in Soprano Bass", "in Bass Alto Tenor"])
    text.add("{sim.one_of(["forbid", "forbid", "charge 1 for"])} {feature} {named}\n")
  }

  for _ in 0..8 {
    text.add("chords C\n")
    for (part, low) in [("Soprano", 60), ("Alto", 57), ("Tenor", 55), ("Bass", 53)] {
      if Sim.below(4) > 0 {
        text.add("{part} {samples.pitch_name(low + Sim.below(8))}\n")
      }
    }
  }

  song = song_of(text)
  expect first_slip(song) == List
    .filled_by(8, at => Size(at))
    .find_where(at => at > 0 and is_forbidden_by_fixed_notes(song, at))
}

test "the first chord with no voicing is found, whether it's dealt or laid out in a grid" (
  _run: u16,
) {
  song = samples.with_mistakes(samples.any_hymn(2 + Sim.below(5), 6))
  end = Sim.below(song.order.size + 1)
  expect first_unvoiced(song, end) == samples.beats_of(song)[..end].find_where(
    beat => spacing.sift(dealing.deal(song, beat), beat.chord, song.rules).prices.is_empty()
  )
}
