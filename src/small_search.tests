import sim
import /checks/answers
import ./samples { satb, song_of }

// Returns whether this search took the song on.
fn expect_same_as_plain(song: Song, cut: Cut) -> Bool {
  path = cheapest_path(song, cut) catch Unsuited(_) { return false }
  expect answers.of_path(path) == answers.plain(song)
  true
}

test "the small search's path is the plain one's, note for note" (_run: u16) {
  song = if each(false, true) { samples.any_song_with_fixed_basses() } else { samples.any_song() }
  _ = expect_same_as_plain(song, Cut {})
}

test "a hymn's path is the plain search's, however often the sections guess wrong" (_run: u16) {
  song = samples.any_hymn(3 + Sim.below(2), 24)
  _ = expect_same_as_plain(song, Cut { size: sim.one_of([1, 5, 100]), overlap: Sim.below(4) })
}

fn is_taken(song: Song) -> Bool {
  _ = cheapest_path(song) catch Unsuited(_) { return false }
  true
}

test "the small search's path is the plain one's at the highest points that fit" (_run: u16) {
  song = samples.any_hymn(3, 4)
  expect expect_same_as_plain(samples.at_highest_points(song, is_taken), Cut {})
    or not is_taken(song)
}

test "the small search holds as many forbidden terms as it has parts, beside the largest rewards" {
  // Every part could leap too far at once. They all have to rise by a semitone instead.
  (count, fits) = each((most_terms, true), (most_terms + 1, false))
  parts = List
    .filled_by(count, part => "part P{part} C4 {if part < 8 { "C5" } else { "C#4" }}\n")
    .join("")
  rules = "forbid leaps over 1\nreward 9 for parallel octaves\n"
  expect expect_same_as_plain(song_of("{parts}{rules}chords (C) (C#) (C)"), Cut {}) == fits
}

test "the small search takes a hymn with many ties and unreached voicings" {
  rules = "forbid leaps over 6\ncharge 1 for inversions\nreward 1 for parallel thirds\n"
  lines = "chords F Bb F/C C7 Dm Gm7 C F\nSoprano A4 Bb4 A4 G4 F4 Bb4 C5 C5\n".repeat(3)
  song = song_of("{satb}{each("", "forbid crossing")}\n{rules}{lines}")
  expect expect_same_as_plain(song, Cut { size: 7, overlap: 1 })
}

test "the small search gives up on paths whose costs drift too far apart" {
  (count, fits) = each((5, true), (50, false))
  rules = "forbid leaps over 1\ncharge 90 for inversions"
  song = song_of("part A C4 C5\n{rules}\nchords{" C".repeat(count)}")
  expect expect_same_as_plain(song, Cut {}) == fits
}

test "the small search gives up on paths whose movements drift too far apart" {
  (count, fits) = each((5, true), (200, false))
  song = song_of("part A C4 C5\nforbid leaps over 2\nchords{" (C,G) (C,A)".repeat(count)}")
  expect expect_same_as_plain(song, Cut {}) == fits
}
