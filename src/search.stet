// Finds the cheapest path through a song. The plain search here keeps the cheapest path to each
// voicing of each chord in turn. Most songs go to one of two faster ones, which find the same path.
import ./dealing
import ./large_search
import ./moves { Moves }
import ./origins { Origin, Origins }
import ./paths { Path, Unsuited }
import ./small_search
import ./songs { Song }
import ./spacing { Survivors }
import ./trail { Trail }

pub type Obstacle =
  | out_of_range(part: Size)  // Its fixed note is.
  | no_voicing
  | no_move(voicings: Size)  // There are this many, but no allowed move leads to one.

// The first chord that no path reaches, and a path through those before it, to show that it is.
pub data Unreachable { beat: Size, obstacle: Obstacle, so_far: Path }

// How many voicings one thread finds origins for at a time.
const batch_size = 256

fn survivors_at(song: Song, at: Size) -> Survivors {
  beat = song.beat(at)
  for index, part in song.parts {
    if beat.fixed[index] is some(note) and not (part.low <= note.pitch <= part.high) {
      fail Obstacle.out_of_range(index)
    }
  }

  survivors = spacing.sift(dealing.deal(song, beat), beat.chord, song.rules)
  if survivors.voicings.count == 0 { fail Obstacle.no_voicing }
  survivors
}

fn best_origins(from: Origins, prices: Moves, next: Survivors) -> List<Origin?> {
  var found = List<Origin?>.filled(next.voicings.count, none)
  found.parallel_chunks(
    batch_size,
    (first, edit batch) => from.find(prices, next.voicings, first, edit batch),
  )
  found
}

// The best paths through the chords so far.
type Progress {
  ways: Trail,
  scores: List<Int>,  // For each of the latest chord's voicings that's reached.
}

fn Progress.start(song: Song, prices: Moves) -> Progress {
  opening = survivors_at(song, 0)
  scores = opening.prices.map(price => price * prices.scale)
  Progress { ways: Trail.new(take opening.voicings), scores }
}

// Nothing changes if there's an obstacle.
fn Progress.advance(edit self, song: Song, prices: Moves, at: Size) {
  next = survivors_at(song, at)
  found = best_origins(Origins.new(@ways.latest(), @scores), prices, next)

  var parents = List<Size>(), scores = List<Int>()
  for voicing, best in found {
    origin = best else continue
    parents.push(origin.voicing)
    scores.push(origin.score + next.prices[voicing] * prices.scale)
  }

  if parents.is_empty() { fail Obstacle.no_move(found.size) }
  @ways.extend(next.voicings.filter(found.map(best => best is not none)), parents)
  @scores = scores
}

fn Progress.best_path(self, song: Song, scale: Int) -> Path {
  last = @scores.find_min_by(score => score) else panic("the latest chord was reached")
  Path.of(song, @ways.path_to(last), @scores[last].floor_div(scale), @scores[last].floor_mod(scale))
}

// This takes on any song, and the faster searches have to agree with it.
pub fn plain_path(song: Song) -> Path {
  prices = Moves.new(song)
  var progress = Progress.start(song, prices) catch obstacle {
    fail Unreachable { beat: 0, obstacle, so_far: Path.of(song, [], 0, 0) }
  }

  for at in 1..song.order.size {
    progress.advance(song, prices, at) catch obstacle {
      fail Unreachable { beat: at, obstacle, so_far: progress.best_path(song, prices.scale) }
    }
  }

  progress.best_path(song, prices.scale)
}

// The largest number that all of the song's points are multiples of, or 0 if there are none.
fn common_unit(song: Song) -> Int {
  var unit = 0
  for rule in song.rules {
    if rule.verdict is :charge(points) { unit = unit.gcd(points.abs()) }
  }

  unit
}

fn small_or_large_path(song: Song) -> Path {
  small_search.cheapest_path(song) catch Unsuited(_) { large_search.cheapest_path(song) }
}

// Fails with Unsuited if both of the faster searches give up.
pub fn fast_path(song: Song) -> Path {
  unit = common_unit(song)
  if unit <= 1 { return small_or_large_path(song) }

  // The faster searches need small numbers, and 10, 20 and 50 points choose as 1, 2 and 5 do.
  var reduced = copy song
  for edit rule in reduced.rules {
    if rule.verdict is :charge(points) { rule.verdict = :charge(points / unit) }
  }

  var path = small_or_large_path(reduced)
  path.cost *= unit
  path
}

pub fn cheapest_path(song: Song) -> Path {
  _ = moves.checked_scale(song)
  fast_path(song) catch Unsuited(_) { plain_path(song) }
}
