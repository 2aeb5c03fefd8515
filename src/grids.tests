import sim
import ./samples { listed, song_of }
import ./spacing

// The voicings that aren't barred, in order of rows and then columns, with their prices.
fn open_cells(grid: Grid) -> List<(List<Int>, Int)> {
  var all = List<(List<Int>, Int)>()
  for row in 0..grid.upper.count() {
    for column in 0..grid.lower.strip_count() * span {
      cell = grid.cell(row, column)
      price = grid.prices[cell / span][cell % span]
      if price != barred {
        all.push((grid.pitches(cell).map(pitch => Int(pitch)), price))
      }
    }
  }

  all
}

fn expect_same_as_sifting(song: Song, beat: Beat, split: Size) {
  survivors = spacing.sift(dealing.deal(song, beat), beat.chord, song.rules)
  grid = Grid.new(song, beat, split) catch Unsuited(_) {
    expect survivors.prices.is_empty()
      or song.rules.any(rule => rule.feature is :spacing(_) and rule.text.starts_with("reward"))
    return
  }

  cells = open_cells(grid)
  expect grid.voicings == cells.size
  expect cells.map(cell => cell.0) == listed(survivors.voicings)
  expect cells.map(cell => cell.1)
    == survivors.prices.map(price => min(price - grid.surcharge, cap))
}

test "a grid has the survivors and their prices, in order" (_run: u16) {
  song = if each(false, true) { samples.any_song_with_fixed_basses() } else { samples.any_song() }
  if song.parts.size < 2 { return }
  for beat in song.kinds {
    expect_same_as_sifting(song, beat, 1 + Sim.below(song.parts.size - 1))
  }
}

test "a grid of several strips has the survivors and their prices" (_run: u16) {
  song = samples.any_hymn(5, 1)
  expect_same_as_sifting(song, song.kinds[0], 1 + Sim.below(4))
}

test "a grid for a chord of twelve notes has the survivors and their prices" {
  parts = "part A C4 B4\npart B C4 B4\npart C C4 B4\n"
  song = song_of("{parts}chords (C,C#,D,D#,E,F,F#,G,G#,A,A#,B)\ncharge 1 for gaps under 100")
  expect_same_as_sifting(song, song.kinds[0], each(1, 2))
}

test "a grid has the survivors if its ninth or tenth note is all that can't be missing" {
  names = "C C# D D# E F F# G G# A".words().list()
  needed = each("G#", "A")
  allowed = names.filter(name => name != needed).map(name => "allow missing {name}\n").join("")
  song = song_of("part A C4 B4\npart B C4 B4\npart C C4 B4\n{allowed}chords ({names.join(",")})")
  expect_same_as_sifting(song, song.kinds[0], each(1, 2))
}

test "what every voicing pays for its doubled notes is kept out of the bytes" {
  rules = "charge 1000 for doubled root\ncharge 1001 for doubled third\nforbid doubled fifth"
  song = song_of("{samples.satb}chords C\n{rules}")
  expect Grid.new(song, song.kinds[0], 2).surcharge == 1000
  expect_same_as_sifting(song, song.kinds[0], each(1, 2, 3))
}

test "rows and columns that are all forbidden are compacted away" {
  song = song_of("{samples.satb}chords C\nforbid gaps under 3")
  grid = Grid.new(song, song.kinds[0], 2)
  expect grid.upper.count() < grid.upper.dealt_count
  expect grid.lower.count() < grid.lower.dealt_count
  expect_same_as_sifting(song, song.kinds[0], 2)
}
