import sim
import /checks/answers
import ./budgets { best_split, grid_sizes }
import ./samples { satb, song_of }
import ./sections { Pace }
import ./tries { Effort, paces }
import ./windows { LostTrack }

// Returns whether this search got to the end.
fn expect_same_as_plain(song: Song, split: Size, effort: Effort, pace: Pace) -> Bool {
  setup = setup_of(song, split, grid_sizes(song, split)) catch _ { return false }
  path = match effort {
    :quick => sections.search<u8>(song, setup, effort, pace)
    :thorough => sections.search<u32>(song, setup, effort, pace)
  } catch _ {
    return false
  }

  expect answers.of_path(path) == answers.plain(song)
  true
}

test "the large search's path is the plain one's, note for note" (_run: u16) {
  song = if each(false, true) { samples.any_song_with_fixed_basses() } else { samples.any_song() }
  if song.parts.size < 2 { return }
  pace = Pace { sections: 1, overlap: 0, window: 32 }
  _ = expect_same_as_plain(song, 1 + Sim.below(song.parts.size - 1), each(Effort.all), pace)
}

test "a hymn's path is the plain search's, unless a short window loses track" (_run: u16) {
  song = samples.any_hymn(4 + Sim.below(2), 24)
  pace = Pace { sections: 1 + Sim.below(2), overlap: Sim.below(8), window: 1 + Sim.below(12) }
  effort = sim.one_of(Effort.all)
  _ = expect_same_as_plain(song, 2 + Sim.below(2), effort, pace)
}

fn fits_bytes(song: Song) -> Bool {
  split = best_split(song)
  _ = sections.search<u8>(
    song,
    setup_of(song, split, grid_sizes(song, split)),
    :quick,
    paces(song.order.size)[0],
  ) catch _ {
    return false
  }

  true
}

test "the large search's path is the plain one's at the highest points that fit bytes" (_run: u16) {
  song = samples.at_highest_points(samples.any_hymn(4, 4), fits_bytes)
  expect expect_same_as_plain(song, best_split(song), :quick, paces(song.order.size)[0])
    == fits_bytes(song)
}

test "the large search's path is the plain one's at points too high for bytes" (_run: u16) {
  var song = samples.any_hymn(4, 6)
  for edit rule in song.rules {
    is_on_moves = rule.feature is :leaps_over(_, _) | :parallel(_, _)
    if rule.verdict is :charge(points) and is_on_moves and Sim.below(2) == 0 {
      rule.verdict = :charge(points % 100 * sim.one_of([50, 1000, 10_000_000, 1 << 29]))
    }
  }

  path = cheapest_path(song) catch _ { return }
  expect answers.of_path(path) == answers.plain(song)
}

const rules = "forbid leaps over 9\ncharge 1 for leaps over 2\ncharge 5 for parallel fifths\n"
  + "charge 3 for inversions\nreward 1 for parallel thirds in Soprano Alto\n"

const line = "chords F Gm F/C C7 Dm Gm7 C F\nSoprano A4 Bb4 A4 G4 F4 Bb4 C5 C5\n"

test "a hymn is searched in sections that agree at their seams" {
  song = song_of("{satb}part Low E2 C4\nforbid crossing\n{rules}{line.repeat(8)}")
  expect expect_same_as_plain(song, 3, :quick, Pace { sections: 2, overlap: 12, window: 12 })
}

test "a path that's decided by its last chord is lost by a short window, and found by a long one" {
  held = "forbid leaps over 0\ncharge 1 for inversions\nchords{" C".repeat(60)}\n"
  song = song_of("part A C4 C5\npart B C3 C4\n{held}chords C\nB E3")
  expect sections.search<u8>(song, setup_of(song, 1, grid_sizes(song, 1)), :quick, Pace {
    sections: 1,
    overlap: 0,
    window: 32,
  }) fails LostTrack {}

  expect answers.of_path(cheapest_path(song)) == answers.plain(song)
}

test "a reward that's too high for bytes is left to words" {
  // The tolls don't know that the Alto can't earn it, since the Tenor has the E.
  reward = "reward {each(1000, 100_000_000)} for parallel thirds in Soprano Alto\n"
  ending = "forbid doubled third\nchords F C F\nSoprano A4 G4 A4\nTenor . E3 ."
  song = song_of("{satb}{rules}{reward}{ending}")
  expect not fits_bytes(song)
  expect answers.of_path(cheapest_path(song)) == answers.plain(song)
}

test "the large search takes a melody with gaps, though a parallel with it is forbidden" {
  melody = each("A4 Bb4 A4 G4 F4 Bb4 C5 .", ". . . G4 F4 . C5 C5", ". . . . . . . .")
  forbidden = "charge 5 for crossing\nforbid parallel octaves in Soprano {each("Alto", "Low")}\n"
  song = song_of(
    "{satb}part Low E2 C4\n{rules}{forbidden}chords F Gm F/C C7 Dm Gm7 C F\nSoprano {melody}"
  )
  expect answers.of_path(cheapest_path(song)) == answers.plain(song)
}

test "the large search takes a song with a reward for parallels in all parts" {
  more = "charge 5 for crossing\nreward 1 for parallel {each("thirds", "sixths")}\n"
  song = song_of("{satb}part Low E2 C4\npart Lower E2 C4\n{rules}{more}{line}")
  expect answers.of_path(cheapest_path(song)) == answers.plain(song)
}

test "the large search gives up on what its bounds can't tell" {
  more = each("forbid parallel octaves", "reward 1 for crossing", "charge 200 for gaps over 0")
  expect cheapest_path(song_of("{satb}{rules}{line}")) succeeds
  expect cheapest_path(song_of("{satb}{rules}{line}{more}")) fails Unsuited {}
}

test "the large search takes chords that can't help costing hundreds for their doubled notes" {
  charges = ["root", "third", "fifth"].map(note => "charge 300 for doubled {note}\n").join("")
  song = song_of("{satb}part Low E2 C4\nforbid crossing\n{rules}{charges}{line}")
  expect expect_same_as_plain(song, 3, :quick, paces(song.order.size)[0])
}

test "a chord that can only be sung with a note missing has a voicing if that's allowed" {
  allowance = each("", "allow missing third")
  song = song_of("part A F4 C5\npart B F3 C4\npart C F2 C3\nchords C\n{allowance}")
  var room = F64(usual_budget)
  expect has_voicing(song, song.beat(0), edit room) == (allowance != "")
}
