import ./grids { Grid }
import ./samples { satb, song_of }

test "a quick try starts with just its first units" {
  var allowance = quick_allowance(has_high_reward: each(false, true))
  allowance.spend(first_units)
  expect allowance.spend(1) fails Unsuited {}
}

test "a thorough try can spend 32 beats' worth at once, however long it has saved" {
  song = song_of("{satb}chords C")
  grid = Grid.new(song, song.kinds[0], 2)
  var allowance = thorough_allowance(1000, 5000, 1)
  for _ in 0..each(0, 100) { allowance.earn(grid, detours: 0) }
  allowance.spend(first_units + 32 * 2000)
  expect allowance.spend(1) fails Unsuited {}
}
