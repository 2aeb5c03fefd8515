import random
import ./dealing
import ./model
import ./samples { listed, song_of }
import ./songs { Song }

// Gives the first chord's voicings random scores, and returns how many levels their tree had.
fn compare_with_every_origin(song: Song, seed: Int, targets_to_try: Int) -> Int {
  (from, to) =
    (dealing.deal(song, song.beat(0)), dealing.deal(song, song.beat(song.order.size - 1)))
  if from.count == 0 or to.count == 0 { return 0 }

  scorer = Scorer.new(song)
  var rng = random.new(seed), scores = List<Int>()
  spread = [1, 20, 20 * scorer.scale][rng.below(3)]
  for _ in 0..from.count { scores.push(rng.below(spread) - spread / 2) }

  tree = Origins.new(from, scores)
  starts = listed(from)
  for _ in 0..targets_to_try {
    voicing = rng.below(to.count)
    end = to.pitches(voicing).map(pitch => Int(pitch))
    totals = List.filled_by(
      from.count,
      at => model.move_cost(song, starts[at], end)
        .map(cost => scores[at] + cost * scorer.scale + model.movement(starts[at], end)),
    )

    var found: [Origin?; 1] = [none]
    tree.find(scorer, to, voicing, edit found)
    expect found[0]?.score == totals.filter_map(total => total).min()
    if found[0] is some(origin) { expect totals[origin.voicing] == origin.score }
  }

  tree.levels.size
}

test "the tree finds as good an origin as trying them all" (seed: u32) {
  _ = compare_with_every_origin(samples.any_song([75, 70, 36, 22, 15]), seed, 4)
}

test "a tree of four levels finds the best origin, with rewards, charges and forbidden moves" {
  song = song_of(
    "{samples.satb}part Baritone E2 G4\nchords F7 Gm\nforbid leaps over 9 in Alto\n"
      + "charge 1 for leaps over 1\nreward 4 for parallel sixths\ncharge 3 for parallel fifths\n"
      + "forbid parallel octaves in Soprano Bass"
  )

  expect compare_with_every_origin(song, each(1, 2, 3), 2) == 4
}
