import sim
import ./model
import ./samples { satb, song_of }

// The sum of a move's terms, or none if one is forbidden.
fn sum_of_terms(from: Kind, origin: Size, to: Kind, target: Size) -> Int? {
  all = from.shared_terms + from.batches[origin / width].terms.map(own => own[origin % width])
  scores = all.map(term => to.batches[target / width].rows[term][target % width])
  if scores.has(forbidden) { none } else { scores.sum(score => Int(score)) }
}

test "a move's terms add up to the model's cost and movement" (_run: u16) {
  song = samples.any_song()
  tables = Tables.new(song) catch Unsuited(_) { return }
  (from, to) = (tables.kinds[0], tables.kinds[tables.kinds.size - 1])
  target = Sim.below(to.pitches.size)
  end = to.pitches[target].map(pitch => Int(pitch))
  for origin, pitches in from.pitches {
    start = pitches.map(pitch => Int(pitch))
    expect sum_of_terms(from, origin, to, target) == model.move_cost(song, start, end)
      .map(cost => (cost * scale + model.movement(start, end)) * (1 << lane_bits))
  }
}

test "a song is left to another search if its scores or its voicings wouldn't fit" {
  start = "{satb}chords C\nSoprano C5\n"
  expect Tables.new(song_of("{start}charge 9 for leaps over 0")) succeeds
  extra = each("charge 99 for leaps over 0", "charge 9999 for inversions", "part More C2 C6")
  expect Tables.new(song_of("{start}{extra}")) fails Unsuited {}
}
