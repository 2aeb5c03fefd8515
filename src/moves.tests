import sim
import ./dealing
import ./model
import ./samples { listed, song_of }

// The score of the move from each voicing of `from`, or none where it's forbidden.
fn move_scores(scorer: Scorer, from: Voicings, to: Voicings, voicing: Size) -> List<Int?> {
  var target = Target.new(), all = List<Int?>()
  scorer.aim(edit target, to, voicing)
  for at in 0..from.block_count() {
    var scores = [0; lanes]
    leaps_allowed = scorer.add_leaps(edit scores, target, from.block(at), from.block(at))
    allowed = leaps_allowed & target.add_parallels(edit scores, from.block(at))
    for k in 0..from.used_lanes(at).count_ones() {
      all.push(if (allowed >> k) & 1 == 1 { scores[k] } else { none })
    }
  }

  all
}

fn duet_cost(high: Str, low: Str, rule: Str) -> Int? {
  song = song_of("part H C-1 G9\npart L C-1 G9\nchords C C\nH {high}\nL {low}\n{rule}")
  scorer = Scorer.new(song)
  (from, to) = (dealing.deal(song, song.beat(0)), dealing.deal(song, song.beat(1)))
  (try move_scores(scorer, from, to, 0)[0]).floor_div(scorer.scale)
}

test "a leap is charged for each semitone over the limit" {
  expect duet_cost("C5 G4", "C3 C4", "") == 0
  expect duet_cost("C5 G4", "C3 C4", "charge 2 for leaps over 4") == 2 * (1 + 8)
  expect duet_cost("C5 G4", "C3 C4", "forbid leaps over 5 in H") == 0
  expect duet_cost("C5 G4", "C3 C4", "forbid leaps over 4 in H") is none
  expect duet_cost("C-1 G9", "G9 C-1", "charge 1 for leaps over 0") == 254
}

test "parts are parallel if they move the same way and keep their kind of interval" {
  expect duet_cost("G4 A4", "C3 D3", "forbid parallel fifths") is none
  expect duet_cost("C3 D3", "G4 A4", "charge 5 for parallel fifths") == 5   // They've crossed.
  expect duet_cost("G4 A5", "C4 D4", "charge 5 for parallel fifths") == 5   // A fifth to a twelfth.
  expect duet_cost("E4 F4", "C4 D4", "reward 5 for parallel thirds") == -5  // Major to minor.
  expect duet_cost("C4 D4", "C4 D4", "charge 5 for parallel octaves") == 5
  expect duet_cost("G4 G4", "C4 C4", "forbid parallel fifths") == 0  // They're held.
  expect duet_cost("G4 A4", "C4 D3", "forbid parallel fifths") == 0  // They move apart.
}

test "points that could overflow a score are refused" {
  long_song = "{samples.satb}chords {"C ".repeat(100)}\n"
  expect Scorer.new(song_of("{long_song}reward 4294967295 for crossing")) fails TooCostly {}
  expect Scorer.new(song_of("{long_song}charge 1000000000 for crossing")).scale == 127 * 4 * 99 + 1
}

test "a move's score is the model's cost and movement" (_run: u16) {
  song = samples.any_song()
  scorer = Scorer.new(song)
  for at in 1..song.order.size {
    (from, to) = (dealing.deal(song, song.beat(at - 1)), dealing.deal(song, song.beat(at)))
    if to.count == 0 { continue }
    voicing = Sim.below(to.count)
    end = listed(to)[voicing]
    expect move_scores(scorer, from, to, voicing) == listed(from).map(
      start => model.move_cost(song, start, end)
        .map(cost => cost * scorer.scale + model.movement(start, end))
    )
  }
}
