test "running out is only a strain if much of the work raised bounds" {
  raising = each(1023, 1024)
  var allowance = Allowance.new(first: 4096, per_beat: 0, per_cell: 0, most: 4096)
  allowance.spend(4096)
  allowance.note_raise(raising)
  if raising == 1024 {
    expect allowance.spend(1) fails Strained {}
  } else {
    expect allowance.spend(1) fails Unsuited {}
  }
}
