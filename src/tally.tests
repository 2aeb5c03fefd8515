import random
import ./model
import ./rules { Rule }
import ./samples { song_of }

// The model's count for each rule, which is its cost when the rule charges one point.
fn model_counts(song: Song, beats: [List<u8>]) -> List<Int> {
  voicings = beats.map(pitches => pitches.map(pitch => Int(pitch)))
  song.rules.map(rule => {
    alone = Song { ..song, rules: [Rule { ..rule, verdict: :charge(1) }] }
    var total = 0
    for at, voicing in voicings {
      total += model.price(alone, song.beat(at), voicing) else panic("it's only charged for")
      if at == 0 { continue }
      total += model.move_cost(alone, voicings[at - 1], voicing) else panic("it's only charged for")
    }

    total
  })
}

fn expect_same_as_model(song: Song, seed: Int, lowest: Int, highest: Int) {
  var rng = random.new(seed)
  beats = song.order.map(_ => song.parts.map(_ => u8(lowest + rng.below(highest - lowest + 1))))
  features = song.rules.map(rule => rule.feature)
  expect count(song, Path.of(song, beats, 0, 0), features) == model_counts(song, beats)
}

test "any notes at all are counted as the model counts them" (seed: u32) {
  (lowest, highest) = each((0, 127), (60, 67))
  expect_same_as_model(samples.any_song(), seed, lowest, highest)
}

test "no move is lost or counted twice between stretches" {
  rules = "charge 1 for leaps over 0\ncharge 1 for parallel seconds\ncharge 1 for crossing"
  chords = "C ".repeat(stretch_size + each(0, 1, 2))
  expect_same_as_model(song_of("part A C4 C5\npart B C4 C5\n{rules}\nchords {chords}"), 1, 0, 127)
}
