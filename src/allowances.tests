import ./samples { satb, song_of }

test "running out is only a strain if much of the work raised bounds" {
  raising = each(1023, 1024)
  var allowance = Allowance.quick(has_high_reward: false)
  allowance.spend(first_units)
  allowance.note_raise(raising)
  if raising == 1024 {
    expect allowance.spend(1) fails Strained {}
  } else {
    expect allowance.spend(1) fails Unsuited {}
  }
}

test "a thorough search can spend 32 beats' worth at once, however long it has saved" {
  song = song_of("{satb}chords C")
  grid = Grid.new(song, song.kinds[0], 2)
  var allowance = Allowance.thorough(1000, 5000, 1)
  for _ in 0..each(0, 100) { allowance.earn(grid, detours: 0) }
  allowance.spend(first_units + 32 * 2000)
  expect allowance.spend(1) fails Unsuited {}
}
