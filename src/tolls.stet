// The least that each part's move can cost, between two of a large choir's grids.
//
// A leap's cost depends on one part alone, and so does that of a parallel with a fixed note. What's
// left out is the charges for parallels between open parts, so these tolls are a bound, but they're
// nearly always the true cost. routes.stet adds the parallels that can't be left out.
part proofs/tolls

import ./bounds { Bound, add_tolls, barred_word, word_cap }
import ./grids { Grid }
import ./halves { Half, Voice, most_choices }
import ./judges { most_parts }
import ./meaning
import ./moves { Leaps, Scorer, Pair }
import ./paths { Unsuited }
import ./rows { Row }

// A toll for each choice that a part moves from.
pub type Sources<B> = [B; most_choices]

// The least that a move between two grids can cost, which is `base` plus a toll for each part.
pub data Tolls<B> {
  base: Int,
  // For each part, and each choice that it moves to.
  by_part: List<[Sources<B>; most_choices]>,
}

// The rules on one part's leaps. Any that's past the end of the table costs at least as much.
type LeapTolls { by_size: [u32; 32], longest: u8 }
  claim every size in 0..32 { @by_size[size] <= word_cap }

// The rules on two parts. The tables are by the semitones between them, less whole octaves.
pub type PairTolls {
  pub readonly first: Size,
  pub readonly second: Size,
  pub readonly best: Int,  // The most that they can take off a move's cost, as a negative number.
  kinds: Row,              // Sizes that are the same kind of interval have the same byte.
  parallel: [u32; 16],     // What a parallel costs beyond the best, or `barred_word`.
  // Whether any parallel is forbidden.
  pub readonly is_forbidden: Bool,
}
  claim -word_cap < @best <= 0

// The rules on moves, in whole points.
pub type Toller {
  leaps: List<LeapTolls>,
  pub readonly pairs: List<PairTolls>,
  pub readonly grain: u32,  // The least that a leap is charged, up to what a byte holds.
}

fn LeapTolls.new(rule: Leaps, scale: Int) -> LeapTolls {
  proved require scale > 0
  claim result.undercuts(rule, scale)

  var by_size = [u32(0); 32]
  for size, edit toll in by_size {
    toll = u32(min(rule.scores[size].floor_div(scale), word_cap))
  }

  LeapTolls { by_size, longest: rule.longest }
}

fn PairTolls.new(pair: Pair, scale: Int) -> PairTolls {
  proved require scale > 0, pair.is_whole()
  claim if succeeds { result.undercuts(pair, scale) }

  costs = pair.by_size.map(rule => (rule?.score else 0).floor_div(scale))
  best = min(costs.min() else 0, 0)
  if -best >= word_cap { fail Unsuited {} }

  var kinds = [u8(0); 16], parallel = [u32(0); 16]
  for size, rule in pair.by_size {
    prove costs[size] * scale <= (rule?.score else 0) and costs[size] >= best
    kinds[size] = rule?.smallest else u8(size)
    parallel[size] = if rule?.is_forbidden else false {
      barred_word
    } else {
      u32(min(costs[size] - best, word_cap))
    }
  }

  is_forbidden = parallel.has(barred_word)
  tolls = PairTolls { first: pair.first, second: pair.second, best, kinds, parallel, is_forbidden }
  prove every from: List<u8>, to: List<u8> {
    if pair.allows(from, to) {
      tolls.toll(from, to) != barred_word
        and (best + tolls.toll(from, to)) * scale <= pair.score(from, to)
    }
  } by {
    one_move(tolls, pair, scale, from, to)
  }

  tolls
}

pub fn Toller.new(scorer: Scorer) -> Toller {
  require scorer.leaps.size <= most_parts
  claim if succeeds {
    every from: List<u8>, to: List<u8> {
      if moves.are_pitches(from) and moves.are_pitches(to) and scorer.allows(from, to) {
        result.allows(from, to) and result.cost(from, to) * scorer.scale <= scorer.score(from, to)
      }
    }
  }

  leaps = scorer.leaps.map(rule => LeapTolls.new(rule, scorer.scale))
  pairs = scorer.pairs.map(pair => PairTolls.new(pair, scorer.scale))
  prove every from: List<u8>, to: List<u8> {
    if moves.are_pitches(from) and moves.are_pitches(to) and scorer.allows(from, to) {
      leaps_cost(leaps, from, to) * scorer.scale
          <= moves.leap_scores(scorer.leaps, from, to, leaps.size)
        and pairs_cost(pairs, from, to) * scorer.scale
          <= scorer.pairs.sum(pair => pair.score(from, to))
    }
  } by {
    all_leaps(leaps, scorer, from, to)
    all_pairs(pairs, scorer.pairs, scorer.scale, from, to)
  }

  grain = leaps.filter_map(own => own.by_size.first_where(toll => toll > 0)).min() else 1
  Toller { leaps, grain: min(grain, grids.cap), pairs }
}

// Whether a reward may be cut when it's kept in a byte, with four parts moving in each half.
pub fn Toller.has_high_reward(self) -> Bool { @pairs.any(pair => -pair.best > grids.cap / 4) }

// Whether a part has no choice at either end of the move.
pub inline fn is_pinned(from: Voice, to: Voice) -> Bool {
  from.choices.size == 1 and to.choices.size == 1
}

inline fn distance(a: u8, b: u8) -> u8 { max(a, b) - min(a, b) }

// Whether neither part is pinned, so that `Toller.tolls` leaves their parallels out.
pub inline fn PairTolls.is_open(self, from: Grid, to: Grid) -> Bool {
  claim result == @is_left_out(from, to)

  not is_pinned(from.voice(@first), to.voice(@first))
    and not is_pinned(from.voice(@second), to.voice(@second))
}

// The tolls for one of the parts to move from each of `starts` to `end`, while the other moves from
// `held` to `next`.
inline fn PairTolls.row(self, held: u8, next: u8, starts: Row, end: u8) -> Sources<u32> {
  claim every k in 0..most_choices {
    max(held, starts[k]) > 127 or result[k] == @toll_between(held, next, starts[k], end)
  }

  (kinds, otherwise, size) = (@kinds, u32(-@best), Int(distance(end, next) % 12))
  (kind, toll) = (kinds[size], @parallel[size])
  var row = [u32(0); most_choices]
  for k in 0..most_choices {
    is_alike = ((starts[k] < end) & (held < next)) | ((starts[k] > end) & (held > next))
    start_kind = kinds[Int(rows.mod_12(distance(starts[k], held)) & 15)]
    row[k] = if is_alike & (start_kind == kind) { toll } else { otherwise }
  }

  row
}

// The least of those tolls, if the first part may move to `next` from any of `origins`.
pub inline fn PairTolls.least_row(
  self,
  origins: [u8],
  next: u8,
  starts: Row,
  end: u8,
) -> Sources<u32> {
  claim every origin in origins {
    every k in 0..most_choices {
      max(origin, starts[k]) > 127 or result[k] <= @toll_between(origin, next, starts[k], end)
    }
  }

  var least = [barred_word; most_choices]
  for origin in origins {
    row = @row(origin, next, starts, end)
    for k in 0..most_choices { least[k] = min(least[k], row[k]) }
  }

  least
}

// Adds to the tolls of a part that's paired with a pinned one.
inline fn PairTolls.add_to(
  self,
  edit tolls: [Sources<u32>],
  held: u8,
  next: u8,
  from: Voice,
  to: Voice,
) {
  proved require tolls.size == most_choices
  claim to.choices.size <= most_choices
  claim tolls.size == (old tolls).size
  claim every at in 0..to.choices.size {
    every k in 0..most_choices {
      @has_added((old tolls)[at][k], tolls[at][k], held, next, from.padded[k], to.choices[at])
    }
  }

  for at, end in to.choices {
    more = @row(held, next, from.padded, end)
    var row = tolls[at]
    for k in 0..most_choices { row[k] = add_tolls(row[k], more[k], word_cap) }
    tolls[at] = row
  }
}

// A row for each choice that a part moves to.
type PartTolls = [Sources<u32>; most_choices]

inline fn LeapTolls.fill(self, edit tolls: PartTolls, from: Voice, to: Voice) {
  claim to.choices.size <= most_choices
  claim every at, end in to.choices {
    every k in 0..min(from.choices.size, most_choices) {
      size = (Int(from.padded[k]) - end).abs()
      size > @longest or tolls[at][k] == @by_size[min(size, 31)]
    }
  }

  (starts, count, by_size) = (from.padded, u8(from.choices.size), @by_size)
  for at, end in to.choices {
    var row = [u32(0); most_choices]
    for k in 0..most_choices {
      size = distance(starts[k], end)
      toll = by_size[Int(min(size, 31))]
      row[k] = if (size > @longest) | (u8(k) >= count) { barred_word } else { toll }
    }

    tolls[at] = row
  }
}

// Takes the least of a part's tolls off them all and returns it.
inline fn take_least(edit tolls: PartTolls, choices: Size) -> u32 {
  claim if succeeds {
    every at in 0..min(choices, most_choices) {
      every k in 0..most_choices { is_lowered((old tolls)[at][k], tolls[at][k], result) }
    }
  }

  var lowest = [barred_word; most_choices], least = barred_word
  for at, row in tolls[..choices] {
    invariant every done in 0..at {
      every k in 0..most_choices { lowest[k] <= tolls[done][k] }
    }

    for k in 0..most_choices { lowest[k] = min(lowest[k], row[k]) }
  }

  for k in 0..most_choices {
    invariant every done in 0..k { least <= lowest[done] }

    least = min(least, lowest[k])
  }

  if least == barred_word { fail Unsuited {} }
  for at in 0..choices {
    var rest = tolls[at]
    for k in 0..most_choices {
      rest[k] = if rest[k] == barred_word { barred_word } else { rest[k].saturating_sub(least) }
    }

    tolls[at] = rest
  }

  least
}

// Gives up if some part has no allowed move.
pub simd fn Toller.tolls(self, from: Grid, to: Grid) -> Tolls<u32> {
  // An allowed move is never barred, and its tolls never come to more than it costs. They leave
  // room for those of the open pairs, which routes.stet may add.
  claim if succeeds {
    every move: Move {
      not @lets_through(move, from, to)
        or is_under(
          result.base,
          result.by_part,
          move,
          @cost(move.from, move.to) - left_out(@pairs, from, to, move),
        )
    }
  }

  var base = 0, pinned: u32 = 0
  var by_part = List.filled(@leaps.size, [[barred_word; most_choices]; most_choices])
  for part, leaps in @leaps {
    invariant every done in 0..32 {
      ((pinned >> done) & 1 == 1) == (done < part and is_pinned_at(from, to, done))
    }

    invariant every move: Move {
      not @lets_through(move, from, to) or every done in 0..part {
        toll_of(by_part, move, done) == @leaps[done].toll(move.from, move.to, done)
      }
    }

    (before, after) = (from.voice(part), to.voice(part))
    pinned |= u32(is_pinned(before, after)) << part
    leaps.fill(edit by_part[part], before, after)
  }

  prove every move: Move {
    if @lets_through(move, from, to) {
      is_under(0, by_part, move, leaps_cost(@leaps, move.from, move.to))
    }
  } by {
    just_leaps(@leaps, by_part, move)
  }

  for at, pair in @pairs {
    invariant every move: Move {
      not @lets_through(move, from, to)
        or is_under(
          base,
          by_part,
          move,
          leaps_cost(@leaps, move.from, move.to)
            + pairs_cost(@pairs[..at], move.from, move.to)
            - left_out(@pairs[..at], from, to, move),
        )
    }

    base += pair.best
    (held, part) = if (pinned >> pair.first) & 1 == 1 {
      (pair.first, pair.second)
    } else {
      (pair.second, pair.first)
    }

    if (pinned >> held) & 1 == 1 {
      (start, end) = (from.voice(held).choices[0], to.voice(held).choices[0])
      spec before = by_part
      pair.add_to(edit by_part[part], start, end, from.voice(part), to.voice(part))
      prove every move: Move {
        if @lets_through(move, from, to) {
          adds_at_most(before, by_part, move, pair.toll(move.from, move.to))
        }
      } by {
        prove move.picks(from, to, held) and move.picks(from, to, part)
        prove move.from[held] == start and move.to[held] == end
        prove pair.has_added(
          u32(toll_of(before, move, part)),
          u32(toll_of(by_part, move, part)),
          start,
          end,
          move.from[part],
          move.to[part],
        )
        prove pair.toll(move.from, move.to)
          == pair.toll_between(start, end, move.from[part], move.to[part])
        one_part_differs(before, by_part, move, part, pair.toll(move.from, move.to))
      }
    }
  }

  for part in 0..by_part.size {
    // What comes off a part's tolls goes onto the base, so no move's total rises.
    invariant every move: Move {
      not @lets_through(move, from, to)
        or is_under(
          base,
          by_part,
          move,
          @cost(move.from, move.to) - left_out(@pairs, from, to, move),
        )
    }

    spec before = by_part
    least = take_least(edit by_part[part], to.voice(part).choices.size)
    base += least
    prove every move: Move {
      if @lets_through(move, from, to) { adds_at_most(before, by_part, move, -least) }
    } by {
      one_part_differs(before, by_part, move, part, -least)
    }
  }

  Tolls { base, by_part }
}

// The highest toll for one of a half's parts. That half's tolls for an allowed move have to add up
// to less than `barred`, along with a bound.
pub fn most_toll<B: Bound>(from: Half, to: Half) -> B {
  claim result.points() <= B.cap.points()

  var moving = 0
  for index, voice in from.voices { moving += Int(not is_pinned(voice, to.voices[index])) }
  B.of(B.cap.points() / max(moving, 1))
}

pub inline fn narrow_row<B: Bound>(tolls: Sources<u32>, most: B) -> Sources<B> {
  claim most.points() > B.cap.points() or every k in 0..most_choices { is_cut(tolls[k], result[k]) }

  var row = [B.barred; most_choices]
  for k in 0..most_choices { row[k] = B.of_toll(tolls[k], most) }
  row
}

// Cuts the tolls down to what the search's numbers have room for.
pub simd fn narrow<B: Bound>(tolls: Tolls<u32>, from: Grid, to: Grid) -> Tolls<B> {
  claim result.base == tolls.base and result.by_part.size == tolls.by_part.size
  claim every part, own in result.by_part {
    every choice in 0..min(voice_at(to, part)?.choices.size else 0, most_choices) {
      every k in 0..most_choices { is_cut(tolls.by_part[part][choice][k], own[choice][k]) }
    }
  }

  (above, below) = (most_toll<B>(from.upper, to.upper), most_toll<B>(from.lower, to.lower))
  var by_part = List.filled(tolls.by_part.size, [[B.barred; most_choices]; most_choices])
  for part, edit own in by_part {
    most = if part < from.lower.first_part { above } else { below }
    for choice in 0..to.voice(part).choices.size {
      own[choice] = narrow_row(tolls.by_part[part][choice], most)
    }
  }

  Tolls { base: tolls.base, by_part }
}
