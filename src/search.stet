// Finds the cheapest path through a song. The plain search here keeps the cheapest path to each
// voicing of each chord in turn. Most songs go to one of two faster ones, which find the same path.
part proofs/search

import ./dealing
import ./large_search
import ./meaning
import ./moves { Scorer }
import ./origins { Origin, Origins }
import ./paths { Path, Unsuited }
import ./rules { Interval, Rule }
import ./small_search
import ./snags
import ./songs { Song }
import ./spacing { Survivors }
import ./trail { Trail }
import ./voicings { Voicings, kept_before }

pub type Obstacle =
  | out_of_range(part: Size)  // Its fixed note is, or takes a descant there.
  | no_voicing
  | no_move(voicings: Size)  // There are this many, but no allowed move leads to one.

// The first chord that no path reaches, and a path through those before it, to show that it is.
pub data Unreachable { beat: Size, obstacle: Obstacle, so_far: Path }

// How many voicings one thread finds origins for at a time.
const batch_size = 256

fn survivors_at(song: Song, at: Size) -> Survivors {
  claim if succeeds { has_them_all(song, at, result) }
  claim if fails {
    every voicing: List<u8> { not can_sing(song, at, voicing) }
  }

  beat = song.beat(at)
  for index, part in song.parts {
    if beat.fixed[index] is some(note) and not part.can_take(note.pitch) {
      fail Obstacle.out_of_range(index)
    }
  }

  dealt = dealing.deal(song, beat)
  survivors = spacing.sift(dealt, beat.chord, song.rules)
  prove every voicing: List<u8> {
    if can_sing(song, at, voicing) { is_listed(survivors, voicing, price_at(song, at, voicing)) }
  }

  if survivors.voicings.count == 0 { fail Obstacle.no_voicing }
  survivors
}

fn best_origins(from: Origins, scorer: Scorer, next: Survivors) -> List<Origin?> {
  proved require from.has_room(scorer), next.voicings.parts == scorer.leaps.size
  claim result.size == next.voicings.count
  claim every voicing, origin in result { from.is_best(origin, scorer, next.voicings.at(voicing)) }

  var found = List<Origin?>.filled(next.voicings.count, none)
  found.parallel_chunks(batch_size, (first, edit batch) => {
    invariant every done in 0..min(first, found.size) {
      from.is_best(found[done], scorer, next.voicings.at(done))
    }

    from.find(scorer, next.voicings, first, edit batch)
  })

  found
}

// The best paths through the chords so far.
type Progress {
  ways: Trail,
  scores: List<Int>,  // For each of the latest chord's voicings that's reached.
}

fn Progress.start(song: Song, scorer: Scorer) -> Progress {
  proved require is_scored_by(song, scorer)
  claim if succeeds { result.is_unbeaten(song, scorer, 1) }
  claim if fails {
    every rival: Path { not gets_through(song, rival, 1) }
  }

  opening = survivors_at(song, 0)
  scores = opening.prices.map(price => price * scorer.scale)
  proof first_scores(song, scorer, opening, scores)
  Progress { ways: Trail.new(take opening.voicings), scores }
}

// Nothing changes if there's an obstacle.
fn Progress.advance(edit self, song: Song, scorer: Scorer, at: Size) {
  proved require is_scored_by(song, scorer),
    0 < at < song.order.size,
    @is_unbeaten(song, scorer, at)
  claim if succeeds { @is_unbeaten(song, scorer, at + 1) }
  claim if fails {
    every rival: Path { not gets_through(song, rival, at + 1) }
  }

  next = survivors_at(song, at)
  tree = Origins.new(@ways.latest(), @scores)
  proof within_room(song, scorer, at)
  prove tree.reach() <= room(song, scorer.scale, at)
  found = best_origins(tree, scorer, next)
  is_reached = found.map(best => best is not none)

  var parents = List<Size>(), scores = List<Int>()
  for voicing, best in found {
    invariant scores.size == parents.size == kept_before(is_reached, voicing)
    invariant every done in 0..voicing {
      found[done] is none
        or scores.get(kept_before(is_reached, done))
          == (found[done]?.score else 0) + next.prices[done] * scorer.scale
    }

    invariant every score in scores { score.abs() <= room(song, scorer.scale, at + 1) }

    origin = best else continue
    prove (next.prices[voicing] * scorer.scale).abs()
      <= spacing.dearest(song.rules, song.parts.size) * scorer.scale
    parents.push(origin.voicing)
    scores.push(origin.score + next.prices[voicing] * scorer.scale)
  }

  reached = next.voicings.filter(is_reached)
  prove every rival: Path {
    if gets_through(song, rival, at + 1) {
      keeps_up(song, scorer.scale, reached, scores, rival, at + 1)
    }
  } by {
    spec from = meaning.sung(rival, at - 1)
    spec to = meaning.sung(rival, at)
    prove keeps_up(song, scorer.scale, @ways.latest(), @scores, rival, at)
    prove is_listed(next, to, price_at(song, at, to))
    one_more_beat(song, scorer, rival, at)
    prove every voicing, best in found {
      if next.voicings.at(voicing) == to {
        best is some(origin)
          and origin.score <= score_through(song, scorer.scale, rival, at) + scorer.score(from, to)
      }
    }
  }

  if parents.is_empty() { fail Obstacle.no_move(found.size) }
  @ways.extend(reached, parents)
  @scores = scores
}

fn Progress.best_path(self, song: Song, scale: Int) -> Path {
  claim every score in @scores { result.cost * scale + result.movement <= score }
  claim scale <= 0 or 0 <= result.movement < scale

  last = @scores.find_min_by(score => score) else panic("the latest chord was reached")
  Path.of(song, @ways.path_to(last), @scores[last].floor_div(scale), @scores[last].floor_mod(scale))
}

// This takes on any song, and the faster searches have to agree with it.
pub fn plain_path(song: Song) -> Path {
  claim if succeeds { meaning.is_unbeaten(song, result.cost, result.movement) }
  claim if fails Unreachable(stuck) { meaning.is_out_of_reach(song, stuck.beat) }

  scorer = Scorer.new(song)
  var progress = Progress.start(song, scorer) catch obstacle {
    fail Unreachable { beat: 0, obstacle, so_far: Path.of(song, [], 0, 0) }
  }

  for at in 1..song.order.size {
    progress.advance(song, scorer, at) catch obstacle {
      fail Unreachable { beat: at, obstacle, so_far: progress.best_path(song, scorer.scale) }
    }
  }

  path = progress.best_path(song, scorer.scale)
  proof none_cheaper(song, scorer, progress, path.cost, path.movement)
  path
}

// The largest number that all of the song's points are multiples of, or 0 if there are none.
fn common_unit(song: Song) -> Int {
  var unit = 0
  for rule in song.rules {
    if rule.verdict is :charge(points) { unit = unit.gcd(points.abs()) }
  }

  unit
}

fn small_or_large_path(song: Song) -> Path {
  small_search.cheapest_path(song) catch Unsuited(_) { large_search.cheapest_path(song) }
}

// Fails with Unsuited if both of the faster searches give up.
pub fn fast_path(song: Song) -> Path {
  unit = common_unit(song)
  if unit <= 1 { return small_or_large_path(song) }

  // The faster searches need small numbers, and 10, 20 and 50 points choose as 1, 2 and 5 do.
  var reduced = copy song
  for edit rule in reduced.rules {
    if rule.verdict is :charge(points) { rule.verdict = :charge(points / unit) }
  }

  var path = small_or_large_path(reduced)
  path.cost *= unit
  path
}

// Whether a part is fixed at this beat and the one before, and may not leap between those notes.
fn has_forbidden_leap(song: Song, at: Size) -> Bool {
  proved require 0 < at < song.order.size
  claim if result {
    every rival: Path { not gets_through(song, rival, at + 1) }
  }

  for rule in song.rules {
    (:forbid, :leaps_over(limit, parts)) = (rule.verdict, rule.feature) else continue
    for part in parts {
      from = song.beat(at - 1).fixed[part] else continue
      to = song.beat(at).fixed[part] else continue
      if (Int(to.pitch) - from.pitch).abs() > limit { return true }
    }
  }

  false
}

// Whether two parts are fixed at this beat and the one before, and make a forbidden parallel.
fn has_forbidden_parallel(song: Song, at: Size) -> Bool {
  proved require 0 < at < song.order.size
  claim if result {
    every rival: Path { not gets_through(song, rival, at + 1) }
  }

  (from, to) = (song.beat(at - 1).fixed, song.beat(at).fixed)
  for rule in song.rules {
    (:forbid, :parallel(interval, parts)) = (rule.verdict, rule.feature) else continue
    for later, a in parts {
      for earlier, b in parts[..later] {
        (some(from_a), some(from_b), some(to_a), some(to_b)) =
          (from[a], from[b], to[a], to[b]) else continue
        if interval.is_parallel((from_a.pitch, from_b.pitch), (to_a.pitch, to_b.pitch)) {
          prove every rival: Path { not gets_through(song, rival, at + 1) } by {
            one_is_counted(
              interval,
              meaning.sung(rival, at - 1),
              meaning.sung(rival, at),
              parts,
              earlier,
              later,
            )
          }

          return true
        }
      }
    }
  }

  false
}

// Fails if a faster search gets through the chords before this one, and it has no voicing or a
// forbidden move. It's only dealt once they're known to be reached, since it may be huge.
fn stop_if_stuck(song: Song, at: Size) {
  claim if fails Unreachable(stuck) { meaning.is_out_of_reach(song, stuck.beat) }

  if not (0 < at < song.order.size) { return }
  so_far = fast_path(song.opening(at)) catch Unsuited(_) { return }
  survivors = survivors_at(song, at) catch obstacle {
    fail Unreachable { beat: at, obstacle, so_far }
  }

  if has_forbidden_leap(song, at) or has_forbidden_parallel(song, at) {
    fail Unreachable { beat: at, obstacle: :no_move(survivors.voicings.count), so_far }
  }
}

pub fn cheapest_path(song: Song) -> Path {
  claim if succeeds {
    fast_path(song) returned _ or meaning.is_unbeaten(song, result.cost, result.movement)
  }

  claim if fails Unreachable(stuck) { meaning.is_out_of_reach(song, stuck.beat) }

  _ = moves.checked_scale(song)
  slip = snags.first_slip(song)
  if slip is some(at) {
    stop_if_stuck(song, at)
  } else {
    { return fast_path(song) } catch Unsuited(_) {}
  }

  // The faster searches gave up, perhaps at a chord with no voicing. Looking for one takes too long
  // to do it for every song.
  if snags.first_unvoiced(song, slip else song.order.size) is some(at) { stop_if_stuck(song, at) }
  plain_path(song)
}
