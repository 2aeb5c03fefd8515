// How much memory the faster searches take, on songs whose fixed notes change from line to line.
import sim
import tasks { Limits }
import ./large_search
import ./paths { Unsuited }
import ./samples { song_of }
import ./search
import ./songs { Song }

// Returns whether a faster search finished. The test fails if they take over `megabytes`.
fn is_taken_within(megabytes: Int, song: Song) -> Bool {
  tasks.isolated(limits: Limits { memory: megabytes << 20 }, () => {
    _ = search.fast_path(song) catch Unsuited(_) { return false }
    true
  })
}

const septet = """
  part S1 C4 A5
  part S2 Bb3 G5
  part A1 G3 E5
  part A2 F3 D5
  part T  C3 A4
  part B1 G2 E4
  part B2 E2 C#4
  charge 1 for leaps over 2
  charge 5 for crossing
  charge 3 for gaps under 1

  """

const opening = "chords F Bb C7 Dm Gm F/C C F\nS1 A4 Bb4 C5 D5 D5 C5 C5 C5\n"

// One way for the other parts to sing it.
const harmony = """
  S2 F4 F4 G4 A4 Bb4 A4 G4 A4
  A1 C4 D4 E4 F4 G4 F4 E4 F4
  A2 A3 Bb3 Bb3 D4 D4 C4 C4 C4
  T  F3 F3 G3 A3 Bb3 A3 G3 A3
  B1 C3 D3 E3 F3 G3 F3 E3 F3
  B2 F2 Bb2 C3 D3 G2 C3 C3 F2

  """

test "pasting back the first line doesn't multiply the memory" {
  song = song_of("{septet}{opening}{each("", harmony)}chords Bb F\nS1 D5 C5")
  expect is_taken_within(4, song)
}

// With nothing pasted back, three lines take under 2 MB.
test "pasting back any parts, under any lines, doesn't multiply the memory" (_run: u16) {
  var text: Text = septet
  for _ in 0..1 + Sim.below(3) {
    text.add(opening)
    in_four = sim.one_of([0, 4, 2, 3])
    for line in harmony.lines() {
      if Sim.below(4) < in_four { text.add("{line}\n") }
    }
  }

  expect is_taken_within(4, song_of(text))
}

// Two choirs of `size` parts each, X and Y, that may cross.
fn two_choirs(size: Int) -> Text {
  var text: Text = "charge 1 for leaps over 2\ncharge 2 for crossing\n"
  for choir in ["X", "Y"] {
    for part in 0..size { text.add("part {choir}{part} C3 A4\n") }
  }

  text
}

// A C chord, with one choir fixed on `notes` and the other left open.
fn chord_over(choir: Str, notes: [Str]) -> Text {
  var text: Text = "chords C\n"
  for part, note in notes { text.add("{choir}{part} {note}\n") }
  text
}

const held: List<Str> = ["G4", "E4", "C4", "G3", "E3", "C3"]

test "two choirs that are open in turn don't take the product of their voicings" {
  song = song_of(two_choirs(6) + chord_over("X", held) + chord_over("Y", held))
  expect is_taken_within(512, song) succeeds
}

test "a fixed note that's out of range is found without dealing to the parts before it" {
  song = song_of("{two_choirs(6)}chords C\nY5 C1")
  expect not is_taken_within(4, song)
}

test "no chord after the first that can't be reached is dealt" {
  // X0 and X1 move in octaves, and then all twelve parts are open.
  start = "{two_choirs(6)}forbid parallel octaves in X0 X1\n"
    + "chords C C\nX0 G4 E4\nX1 G3 E3\n"
    + List.filled_by(6, part => "Y{part} C4 C4\n").join("")
  song = song_of(start + each("chords C", "chords C\nY5 C1", "chords C/E\nY5 C3"))
  expect tasks.isolated(limits: Limits { memory: 256 << 20 }, () => {
    _ = search.cheapest_path(song) catch search.Unreachable(stuck) { return Int(stuck.beat) }
    -1
  }) == 1
}

// Each chord has its own run of open parts, and its own notes for the others.
fn any_song_in_turns() -> Song {
  (size, width) = (4 + Sim.below(3), 3 + Sim.below(4))
  var text = two_choirs(size)
  for _ in 0..2 + Sim.below(sim.one_of([2, 30])) {
    text.add("chords C\n")
    first = sim.one_of([0, 2 * size - width, Sim.below(2 * size - width)])
    for part in 0..2 * size {
      if first <= part < first + width { continue }
      text.add("{["X", "Y"][part / size]}{part % size} {sim.one_of(held)}\n")
    }
  }

  song_of(text)
}

// The limit is higher than the budget since scratch space has its own, and lists grow by doubling.
fn expect_within_budget(megabytes: Size, song: Song) {
  expect tasks.isolated(limits: Limits { memory: (4 * megabytes) << 20 }, () => {
    _ = large_search.cheapest_path(song, budget: megabytes << 20) catch Unsuited(_) { return }
  }) succeeds
}

test "the large search keeps to its budget, whichever parts are open" (_run: u16) {
  expect_within_budget(2, any_song_in_turns())
}

test "the large search keeps to its budget if many chords have all their open parts in one half" {
  var text = two_choirs(6)
  for choir in ["Y", "X"] {
    for at in 0..if choir == "Y" { 8 } else { 24 } {
      text.add(chord_over(choir, [held[at % 6], held[at / 6], "C4", "C4", "C4", "C4"]))
    }
  }

  expect_within_budget(4, song_of(text))
}
