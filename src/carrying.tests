import random
import sim
import ./bounds { of_prices }
import ./grids { barred }
import ./moves { Scorer }
import ./routes { Rewards }
import ./samples { satb, song_of }
import ./songs { Song }
import ./tolls { Toller }

fn open_cells<B: Bound>(bounds: [[B; span]]) -> List<Size> {
  List
    .filled_by(bounds.size * span, cell => Size(cell))
    .filter(cell => bounds[cell / span][cell % span] != B.barred)
}

// Gives the first grid random bounds, and tries every move to some cells of the last. Returns
// whether each bound was the true cost. Words link the rewards, as in a thorough try.
fn compare_with_every_move<B: Bound>(song: Song, split: Size, seed: Int) -> Bool {
  scorer = Scorer.new(song)
  from = Grid.new(song, song.kinds[0], split)
  to = Grid.new(song, song.kinds[song.kinds.size - 1], split)
  rewards: Rewards = if B.size > 1 { :linked(most_choices) } else { :assumed }
  routes = Routes.new<B>(Toller.new(scorer), from, to, rewards)

  var rng = random.new(seed)
  var bounds = of_prices<B>(from.prices)
  var scratch = Scratch.new<B>(1 << 20)
  var is_exact = true
  sparseness = [1, 3, 50][rng.below(3)]
  for cell in open_cells(from.prices) {
    bounds[cell / span][cell % span] = if rng.below(sparseness) > 0 {
      B.barred
    } else {
      B.of(3 + rng.below(9))
    }
  }

  next = carry(from, bounds, B.of(3), routes, to, edit scratch)
  starts = open_cells(bounds).map(cell => (from.pitches(cell), bounds[cell / span][cell % span]))
  targets = open_cells(to.prices)
  expect open_cells(next).all(cell => to.prices[cell / span][cell % span] != barred)
  for _ in 0..8 {
    cell = rng.choice(targets) else panic("a grid has a voicing")
    (end, found) = (to.pitches(cell), next[cell / span][cell % span])
    best = starts
      .filter_map(
        ((start, bound)) => samples.move_score(song, scorer.scale, start, end)
          .map(score => bound.points() + score.floor_div(scorer.scale))
      )
      .min()

    expect (best is none) == (found == B.barred)
    if best is some(cost) {
      wanted =
        min(cost - 3 - routes.tolls.base + to.prices[cell / span][cell % span], B.cap.points())
      expect found.points() <= wanted
      if found.points() < wanted { is_exact = false }
    }
  }

  is_exact
}

test "no bound is above the true cost, and a cell is barred just if it's unreached" (seed: u32) {
  song = if each(false, true) { samples.any_hymn(4 + Sim.below(2), 4) } else { samples.any_song() }
  if song.parts.size < 2 or song.order.size < 2 { return }
  split = 1 + Sim.below(song.parts.size - 1)
  _ = compare_with_every_move<u8>(song, split, seed) catch _ { return }
  _ = compare_with_every_move<u32>(song, split, seed) catch _ { return }
}

test "the bounds are exact if only the melody is in a rule on parallels" {
  rules = "forbid leaps over 9\ncharge 1 for leaps over 2\ncharge 2 for inversions\n"
    + "forbid parallel octaves in Soprano Bass\nreward 3 for parallel thirds in Soprano Alto\n"
  more = each("", "forbid crossing", "forbid gaps under 2")
  song = song_of("{satb}part Low E2 G3\n{rules}{more}\nchords F9 Gm7/D\nSoprano C5 D5")
  expect compare_with_every_move<u8>(song, each(1, 2, 4), 1)
}

test "bounds in words are exact for a reward of any size" {
  rules =
    "charge 1 for leaps over 2\nreward {each(127, 1_000_000)} for parallel thirds in Soprano Alto"
  song = song_of("{satb}part Low E2 G3\n{rules}\nchords F Gm7\nSoprano C5 D5")
  expect compare_with_every_move<u32>(song, each(1, 3), 1)
}

test "the bounds are exact for forbidden parallels between open parts, in one half or across both" {
  pairs = each("Soprano Alto", "Soprano Low", "Bass Low", "Alto Tenor Low")
  rules = "forbid leaps over 7\ncharge 1 for leaps over 2\nforbid parallel octaves in {pairs}\n"
    + "forbid parallel thirds in {pairs}\n{each("", "forbid crossing")}"
  song = song_of("{satb}part Low E2 G3\n{rules}\nchords F Gm")
  expect compare_with_every_move<u8>(song, each(2, 3), 1)
}

test "the bounds are exact for a pair of parts with more choices than fit in the registers" {
  rules = "forbid leaps over 4\ncharge 1 for leaps over 0\nforbid parallel fifths in A C\n"
  song = song_of("part A C4 C6\npart B C4 E4\npart C C3 C5\n{rules}chords F9 G9")
  expect compare_with_every_move<u8>(song, each(1, 2), each(0..8))
}

test "bounds in words are exact for a reward between two open parts" {
  reward = "reward {each(1, 1000)} for parallel thirds in {each("Alto Tenor", "Tenor Low")}"
  song = song_of("{satb}part Low E2 G3\ncharge 1 for leaps over 2\n{reward}\nchords F Gm")
  expect compare_with_every_move<u32>(song, each(1, 3), 1)
}

test "no bound is above the true cost with a reward for all parts" {
  rules = "charge 1 for leaps over 2\nreward 3 for parallel {each("thirds", "sixths")}\n"
  song = song_of("{satb}part Low E2 G3\n{rules}{each("", "forbid crossing")}\nchords F Gm")
  _ = compare_with_every_move<u32>(song, each(2, 3), 1)
}
