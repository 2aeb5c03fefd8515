import sim
import ./model
import ./samples { song_of }

fn expect_same_as_model(song: Song, lowest: Int, choices: Int) {
  judge = Judge.new(song)
  for _ in 0..8 {
    var from = [u8(0); lanes], to = [u8(0); lanes]
    for part in 0..song.parts.size {
      (from[part], to[part]) = (u8(lowest + Sim.below(choices)), u8(lowest + Sim.below(choices)))
    }

    start = from[..song.parts.size].map(pitch => Int(pitch))
    end = to[..song.parts.size].map(pitch => Int(pitch))
    expect judge.assess(from, to)
      == model.move_cost(song, start, end).map(cost => (cost, model.movement(start, end)))
  }
}

test "a move's cost and movement are the model's" (_run: u16) {
  (lowest, choices) = each((0, 128), (60, 9))
  expect_same_as_model(samples.any_song(), lowest, choices)
}

test "a move's cost and movement are the model's with more than 64 pairs of parts" (_run: u16) {
  parts = List.filled_by(most_parts, part => "part P{part} C4 C5\n").join("")
  rules = "charge 3 for parallel seconds\nreward 1 for parallel thirds in P2 P14 P15\n"
  expect_same_as_model(song_of("{parts}{rules}charge 1 for leaps over 2 in P15\nchords C"), 60, 6)
}
