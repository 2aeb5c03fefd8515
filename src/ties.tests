import random
import ./dealing
import ./moves { Scorer }
import ./origins { Origin, Origins }
import ./samples
import ./songs { Song }

// The scores are so close that most targets have several best origins.
fn expect_same_as_the_tree(song: Song, seed: Int) {
  (from, to) =
    (dealing.deal(song, song.beat(0)), dealing.deal(song, song.beat(song.order.size - 1)))
  if from.count == 0 or to.count == 0 { return }

  var rng = random.new(seed)
  (scorer, voicing) = (Scorer.new(song), rng.below(to.count))
  (starts, end) = (List.filled_by(from.count, at => from.pitches(at)), to.pitches(voicing))
  moves = starts.map(start => samples.move_score(song, scorer.scale, start, end))
  scores = moves.map(score => rng.below(max(from.count / 8, 2)) - (score else 0))

  var found: [Origin?; 1] = [none]
  Origins.new(from, scores).find(scorer, to, voicing, edit found)
  origin = found[0] else return

  ranks = List
    .filled_by(from.count, at => Size(at))
    .filter(at => moves[at] is some(score) and scores[at] + score == origin.score)
  chosen = first_met(ranks, (first, past) => {
    under = starts[first..].first_items(past - first)
    lows = List.filled_by(end.size, part => under.map(start => start[part]).min() else 0)
    highs = List.filled_by(end.size, part => under.map(start => start[part]).max() else 0)
    (scores[first..].first_items(past - first).min() else 0) + scorer.least_score(lows, highs, end)
  })

  expect ranks[chosen] == origin.voicing
}

test "a tie goes to the origin that the tree finds" (seed: u32) {
  expect_same_as_the_tree(samples.any_song([75, 70, 36, 22, 15]), seed)
}
