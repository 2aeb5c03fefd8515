// What it costs to move from one voicing to the next, worked out for a block of 16 at a time.
//
// The search compares scores. A score is `cost * scale + semitones moved`, and the scale is more
// than a whole song can move, so movement only decides between equal costs.
part proofs/moves

import masks
import ./meaning
import ./rows { Mask, Row, lanes }
import ./rules { Interval, Rule, Verdict }
import ./songs { Song }
import ./voicings { Voicings }

// Lanes are added with `+%`, since an overflow guard would keep them out of vectors. They never
// wrap, because `checked_scale` refuses any song in which they could.
pub type Scores = [Int; lanes]

// The rules on one part's leaps, added up.
pub data Leaps {
  scores: [Int; 256],  // By the leap's size, and rising with it. Any byte is a safe index.
  longest: u8 = 127,   // Any that's longer is forbidden.
}

// The rules on two parts that move in one kind of interval, added up.
pub data Parallel {
  first: Size,
  second: Size,
  smallest: u8,
  largest: u8,
  is_forbidden: Bool = false,
  score: Int = 0,
}

// The rules on two parts, by the semitones between them once whole octaves are taken away.
pub data Pair { first: Size, second: Size, by_size: [Parallel?; 12] = [none; 12] }

// A song's rules on moves, added up.
pub type Scorer {
  pub readonly scale: Int,
  pub readonly leaps: List<Leaps>,  // For each part.
  pub readonly pairs: List<Pair>,
}
  claim every own in @leaps { own.is_rising() }
  claim @scale > 0 and every pair in @pairs { pair.is_whole() }

pub spec fn Scorer.score(self, from: [u8], to: [u8]) -> Int {
  leap_scores(@leaps, from, to, @leaps.size) + @pairs.sum(pair => pair.score(from, to))
}

pub spec fn Scorer.allows(self, from: [u8], to: [u8]) -> Bool {
  allows_leaps(@leaps, from, to) and every pair in @pairs { pair.allows(from, to) }
}

// No move scores more than this either way, and nor do some of its terms.
pub spec fn Scorer.most(self) -> Int { most_leaps(@leaps) + @pairs.sum(pair => pair.most(12)) }

// The scores are just what the song's rules say, and no move is forbidden unless they forbid it.
pub spec fn Scorer.follows(self, song: Song) -> Bool {
  @leaps.size == song.parts.size and every from: List<u8>, to: List<u8> {
    if are_pitches(from) and are_pitches(to) {
      @score(from, to)
          == meaning.move_cost(song.rules, from, to) * @scale
            + meaning.moved(song.parts.size, from, to)
        and (@allows(from, to) or not meaning.is_allowed_move(song.rules, from, to))
    } else {
      true
    }
  }
}

pub spec fn are_pitches(voicing: [u8]) -> Bool {
  every pitch in voicing { pitch <= 127 }
}

// The most that one move can be charged or rewarded.
pub spec fn dearest(preferences: [Rule], parts: Int) -> Int {
  parts * max(127, parts) * preferences.sum(rule => match rule.feature {
    :spacing(_) | :missing(_) | :doubled(_) => 0
    :leaps_over(_, _) | :parallel(_, _) => meaning.points_of(rule).abs()
  })
}

// The points are so high, and the song so long, that a score might not fit in 64 bits.
pub data TooCostly {}

// The most that one chord and the move to it can be charged or rewarded.
pub spec fn dearest_beat(song: Song) -> Int {
  song.rules.sum(rule => meaning.points_of(rule).abs()) * song.parts.size
    * max(127, song.parts.size)
}

// Returns the scale, after making sure that no sum of scores in this song can overflow.
pub fn checked_scale(song: Song) -> Int {
  claim if succeeds { result == 127 * song.parts.size * (song.order.size - 1) + 1 }
  claim if succeeds {
    (dearest_beat(song) * song.order.size + 1) * result <= Int.max_value()
  }

  // No other song is refused.
  claim if fails {
    (dearest_beat(song) * song.order.size + 1) * (127 * song.parts.size * (song.order.size - 1) + 1)
      > Int.max_value()
  }

  (parts, beats) = (i128(song.parts.size), i128(song.order.size))
  scale = 127 * parts * (beats - 1) + 1

  var points: i128 = 0
  for at, rule in song.rules {
    invariant points == song.rules[..at].sum(done => meaning.points_of(done).abs())

    if rule.verdict is :charge(each_time) { points += each_time.abs() }
  }

  // At one chord, a rule counts up to 127 semitones for each part, or else pairs of parts.
  most_cost = points * parts * max(127, parts) * beats
  if most_cost + 1 > Int.max_value() / scale { fail TooCostly {} }
  Int(scale)
}

// Before any rule is added, a leap scores just the semitones that it moves.
fn Leaps.new() -> Leaps {
  claim result.longest == 127 and every size in 0..128 { result.scores[size] == size }

  var scores = [0; 256]
  for size, edit score in scores { score = size }
  Leaps { scores }
}

fn Leaps.add_rule(edit self, limit: u8, verdict: Verdict, scale: Int) {
  claim @longest == if verdict is :forbid { min(old @longest, limit) } else { old @longest }
  claim every size in 0..128 {
    @scores[size] == old @scores[size] + unit(verdict, scale) * meaning.excess(size, limit)
  }

  match verdict {
    :forbid => @longest = min(@longest, limit)
    :charge(points) => for size in Int(limit)..128 {
      @scores[size] += points * (size - limit) * scale
    }
    :allow => {}
  }
}

fn Pair.add_rule(edit self, interval: Interval, verdict: Verdict, scale: Int) {
  proved require @is_whole()
  claim @is_whole() and @first == old @first and @second == old @second
  claim every size in 0..12 {
    (before, after) = (old @by_size[size], @by_size[size])
    if interval.smallest <= size <= interval.largest {
      after is some(rule)
        and rule.score == (before?.score else 0) + unit(verdict, scale)
        and rule.is_forbidden == ((before?.is_forbidden else false) or verdict is :forbid)
    } else {
      after == before
    }
  }

  (smallest, largest) = (interval.smallest, interval.largest)
  var parallel = @by_size[smallest]
    else Parallel { first: @first, second: @second, smallest, largest }
  match verdict {
    :forbid => parallel.is_forbidden = true
    :charge(points) => parallel.score += points * scale
    :allow => {}
  }

  for size in smallest..=largest { @by_size[size] = parallel }
}

fn add_leap_rule(edit leaps: [Leaps], parts: [Size], limit: u8, verdict: Verdict, scale: Int) {
  proved require unit(verdict, scale) >= 0, every own in leaps { own.is_rising() }
  claim leaps.size == (old leaps).size and every own in leaps { own.is_rising() }
  claim leaps.sum(own => own.scores[127])
    <= (old leaps).sum(own => own.scores[127]) + 127 * parts.size * unit(verdict, scale)
  claim adds_leaps(old leaps, leaps, parts, limit, verdict, scale)

  for at, part in parts {
    invariant leaps.sum(own => own.scores[127])
      <= (old leaps).sum(own => own.scores[127]) + 127 * at * unit(verdict, scale)

    spec before = leaps
    leaps[part].add_rule(limit, verdict, scale)
    proof one_more_leap(old leaps, before, leaps, parts[..at + 1], limit, verdict, scale)
  }
}

fn add_to_pair(
  edit pairs: Map<(Size, Size), Pair>,
  first: Size,
  second: Size,
  interval: Interval,
  verdict: Verdict,
  scale: Int,
) {
  proved require are_whole(pairs)
  claim are_whole(pairs)
  claim pairs.values().sum(pair => pair.most(12))
    <= (old pairs).values().sum(pair => pair.most(12)) + unit(verdict, scale).abs()
  claim every from: List<u8>, to: List<u8> {
    adds_count(
      (old pairs).values(),
      pairs.values(),
      from,
      to,
      verdict,
      scale,
      Int(meaning.is_parallel(interval, from, to, second, first)),
    )
  }

  var pair = pairs.get((first, second)) else Pair { first, second }
  spec before = pair
  pair.add_rule(interval, verdict, scale)
  prove pair.most(12) <= before.most(12) + unit(verdict, scale).abs()
  pairs[(first, second)] = pair
  prove every from: List<u8>, to: List<u8> {
    adds_count(
      (old pairs).values(),
      pairs.values(),
      from,
      to,
      verdict,
      scale,
      Int(meaning.is_parallel(interval, from, to, second, first)),
    )
  } by {
    one_pair(before, pair, interval, verdict, scale, from, to)
    prove pairs.values().sum(own => own.score(from, to))
      == (old pairs).values().sum(own => own.score(from, to))
        - before.score(from, to)
        + pair.score(from, to)
  }
}

fn add_parallel_rule(
  edit pairs: Map<(Size, Size), Pair>,
  parts: [Size],
  interval: Interval,
  verdict: Verdict,
  scale: Int,
) {
  proved require are_whole(pairs)
  claim are_whole(pairs)
  claim pairs.values().sum(pair => pair.most(12))
    <= (old pairs).values().sum(pair => pair.most(12))
      + parts.size * parts.size * unit(verdict, scale).abs()
  claim every from: List<u8>, to: List<u8> {
    adds_count(
      (old pairs).values(),
      pairs.values(),
      from,
      to,
      verdict,
      scale,
      meaning.parallel_count(interval, from, to, parts),
    )
  }

  for at, second in parts {
    invariant pairs.values().sum(pair => pair.most(12))
      <= (old pairs).values().sum(pair => pair.most(12))
        + at * parts.size * unit(verdict, scale).abs()

    for done, first in parts[..at] {
      invariant pairs.values().sum(pair => pair.most(12))
        <= (old pairs).values().sum(pair => pair.most(12))
          + (at * parts.size + done) * unit(verdict, scale).abs()
      invariant every from: List<u8>, to: List<u8> {
        adds_count(
          (old pairs).values(),
          pairs.values(),
          from,
          to,
          verdict,
          scale,
          meaning.parallel_count(interval, from, to, parts[..at])
            + meaning.parallels_with(interval, from, to, second, parts[..done]),
        )
      }

      add_to_pair(edit pairs, first, second, interval, verdict, scale)
    }
  }
}

pub fn Scorer.new(song: Song) -> Scorer { Scorer.with_scale(song, checked_scale(song)) }

// A smaller scale will do for a search that only compares paths whose movement is close.
pub fn Scorer.with_scale(song: Song, scale: Int) -> Scorer {
  require scale > 0
  claim result.scale == scale and result.follows(song)
  claim result.most() <= dearest(song.rules, song.parts.size) * scale + 127 * song.parts.size

  var leaps = List.filled(song.parts.size, Leaps.new())
  var pairs = Map<(Size, Size), Pair>()
  proof no_rules(leaps, song.parts.size, scale)

  for at, rule in song.rules {
    // The tables score just the rules so far, and no more than those could come to.
    invariant leaps.sum(own => own.scores[127]) + pairs.values().sum(pair => pair.most(12))
      <= dearest(song.rules[..at], song.parts.size) * scale + 127 * song.parts.size
    invariant follow(leaps, pairs.values(), song.rules[..at], scale)

    spec (earlier_leaps, earlier_pairs) = (leaps, pairs.values())
    match rule.feature {
      :spacing(_) | :missing(_) | :doubled(_) => {}
      :leaps_over(limit, parts) => add_leap_rule(edit leaps, parts, limit, rule.verdict, scale)
      :parallel(interval, parts) =>
        add_parallel_rule(edit pairs, parts, interval, rule.verdict, scale)
    }

    proof one_more_weight(song.rules[..at + 1], song.parts.size, scale)
    proof one_more_rule(
      earlier_leaps,
      earlier_pairs,
      leaps,
      pairs.values(),
      song.rules[..at + 1],
      scale,
    )
  }

  Scorer { scale, leaps, pairs: pairs.values() }
}

// A voicing to move to, with the only parallels that a move to it could make.
pub type Target {
  pub readonly pitches: List<u8> = [],
  parallels: List<Parallel> = [],
  pub readonly has_rewards: Bool = false,
}

// The target's parallels are the ones that these rules could find in a move to it.
pub spec fn Scorer.is_aimed(self, target: Target, to: [u8]) -> Bool {
  target.pitches == to and to.size == @leaps.size and are_pitches(to) and target.lists(@pairs)
}

// Each part's pitch is between those of `lows` and `highs`.
pub spec fn is_between(lows: [u8], voicing: [u8], highs: [u8]) -> Bool {
  lows.size == voicing.size == highs.size
    and every part, pitch in voicing { lows[part] <= pitch <= highs[part] }
}

pub fn Target.new() -> Target { Target {} }

inline fn interval_size(a: u8, b: u8) -> u8 { rows.mod_12(max(a, b) - min(a, b)) }

// This reuses the target's memory, since it runs for every voicing.
pub inline fn Scorer.aim(self, edit target: Target, table: Voicings, voicing: Size) {
  proved require table.parts == @leaps.size
  claim @is_aimed(target, table.at(voicing))

  target.pitches.clear()
  for part in 0..table.parts { target.pitches.push(table.pitch(voicing, part)) }

  target.parallels.clear()
  target.has_rewards = false
  for at, pair in @pairs {
    invariant target.pitches == table.at(voicing) and target.lists(@pairs[..at])

    size = interval_size(target.pitches[pair.first], target.pitches[pair.second])
    prove pair.by_size[size] == pair.rule_for(target.pitches)
    if pair.by_size[size] is some(parallel) {
      target.parallels.push(parallel)
      if parallel.score < 0 { target.has_rewards = true }
    }
  }
}

inline fn add_where(edit scores: Scores, mask: Mask, score: Int) {
  proved require every k in 0..lanes { scores[k].abs() + score.abs() <= Int.max_value() }
  claim every k in 0..lanes {
    scores[k] == (old scores)[k] + if rows.has(mask, k) { score } else { 0 }
  }

  for k in 0..lanes {
    scores[k] = scores[k] +% if u64(mask) & (u64(1) << k) != 0 { score } else { 0 }
  }
}

// The shortest leap to `to` from any pitch from `low` to `high`.
inline fn shortest_leap(low: u8, high: u8, to: u8) -> u8 {
  claim result == shortest(low, high, to)
  claim every from: u8 {
    if low <= from <= high { result <= (Int(from) - to).abs() }
  }

  claim if low == high { result == (Int(low) - to).abs() }

  max(low.saturating_sub(to), to.saturating_sub(high))
}

// Each lane stands for the voicings whose pitches are between those of `lows` and `highs`. This
// adds the least that their leaps to the target could score, and returns the lanes where some might
// be allowed. For single voicings, pass the same block twice, and both answers are exact.
pub inline fn Scorer.add_leaps(
  self,
  edit scores: Scores,
  target: Target,
  lows: [Row],
  highs: [Row],
) -> Mask {
  proved require rows.are_pitches(lows), rows.are_pitches(highs), are_pitches(target.pitches)
  proved require every k in 0..lanes { scores[k].abs() + most_leaps(@leaps) <= Int.max_value() }
  claim every k in 0..lanes {
    scores[k]
      == (old scores)[k]
        + least_leaps(@leaps, rows.lane(lows, k), rows.lane(highs, k), target.pitches, @leaps.size)
  }

  claim every k in 0..lanes { 0 <= scores[k] - (old scores)[k] <= most_leaps(@leaps) }
  claim every k in 0..lanes {
    rows.has(result, k) == may_leap(@leaps, rows.lane(lows, k), rows.lane(highs, k), target.pitches)
  }

  var too_far = [u8(0); lanes]
  for part, leaps in @leaps {
    invariant every k in 0..lanes {
      0 <= scores[k] - (old scores)[k] <= most_leaps(@leaps[..part])
    }

    invariant every k in 0..lanes {
      (too_far[k] == 0)
        == may_leap(@leaps[..part], rows.lane(lows, k), rows.lane(highs, k), target.pitches)
    }

    prove most_leaps(@leaps[..part]) + leaps.scores[127] <= most_leaps(@leaps)
    (low, high, to) = (lows[part], highs[part], target.pitches[part])
    var sizes = [u8(0); lanes]
    for k in 0..lanes { sizes[k] = shortest_leap(low[k], high[k], to) }
    for k in 0..lanes { too_far[k] |= sizes[k].saturating_sub(leaps.longest) }
    for k in 0..lanes { scores[k] = scores[k] +% leaps.scores[sizes[k]] }
  }

  masks.bitmask_x16(k => too_far[k] == 0)
}

// For lanes like those of `add_leaps`, adds every reward that one of their voicings might earn.
pub inline fn Target.add_possible_rewards(self, edit scores: Scores, lows: [Row], highs: [Row]) {
  proved require every k in 0..lanes {
    scores[k].abs() + most_parallels(@parallels) <= Int.max_value()
  }

  claim every k in 0..lanes {
    scores[k]
      == (old scores)[k]
        + possible_rewards(@parallels, rows.lane(lows, k), rows.lane(highs, k), @pitches)
  }

  for at, parallel in @parallels {
    invariant every k in 0..lanes {
      scores[k]
        == (old scores)[k]
          + possible_rewards(@parallels[..at], rows.lane(lows, k), rows.lane(highs, k), @pitches)
    }

    invariant every k in 0..lanes {
      (scores[k] - (old scores)[k]).abs() <= most_parallels(@parallels[..at])
    }

    if parallel.score >= 0 { continue }
    (first, second) = (parallel.first, parallel.second)
    (first_low, first_high, first_to) = (lows[first], highs[first], @pitches[first])
    (second_low, second_high, second_to) = (lows[second], highs[second], @pitches[second])
    possible = masks.bitmask_x16(k => {
      can_rise = (first_low[k] < first_to) & (second_low[k] < second_to)
      can_fall = (first_high[k] > first_to) & (second_high[k] > second_to)
      can_rise | can_fall
    })

    add_where(edit scores, possible, parallel.score)
  }
}

// Adds the scores for each lane's parallels, and returns the lanes where they're allowed.
pub inline fn Target.add_parallels(self, edit scores: Scores, block: [Row]) -> Mask {
  proved require rows.are_pitches(block)
  proved require every k in 0..lanes {
    scores[k].abs() + most_parallels(@parallels) <= Int.max_value()
  }

  claim every k in 0..lanes {
    rows.has(result, k) == allows_parallels(@parallels, rows.lane(block, k), @pitches)
  }

  claim every k in 0..lanes {
    not rows.has(result, k)
      or scores[k] == (old scores)[k] + parallel_scores(@parallels, rows.lane(block, k), @pitches)
  }

  claim every k in 0..lanes {
    (scores[k] - (old scores)[k]).abs() <= most_parallels(@parallels)
  }

  var allowed: Mask = 0xffff
  for at, parallel in @parallels {
    invariant every k in 0..lanes {
      rows.has(allowed, k) == allows_parallels(@parallels[..at], rows.lane(block, k), @pitches)
    }

    invariant every k in 0..lanes {
      not rows.has(allowed, k)
        or scores[k]
          == (old scores)[k] + parallel_scores(@parallels[..at], rows.lane(block, k), @pitches)
    }

    invariant every k in 0..lanes {
      (scores[k] - (old scores)[k]).abs() <= most_parallels(@parallels[..at])
    }

    prove most_parallels(@parallels[..at]) + parallel.score.abs() <= most_parallels(@parallels)
    (first, first_to) = (block[parallel.first], @pitches[parallel.first])
    (second, second_to) = (block[parallel.second], @pitches[parallel.second])
    found = masks.bitmask_x16(k => {
      size = interval_size(first[k], second[k])
      both_rise = (first[k] < first_to) & (second[k] < second_to)
      both_fall = (first[k] > first_to) & (second[k] > second_to)
      (both_rise | both_fall) & (parallel.smallest <= size) & (size <= parallel.largest)
    })

    prove every k in 0..lanes {
      rows.has(found, k) == parallel.happens(rows.lane(block, k), @pitches)
    }

    if parallel.is_forbidden {
      allowed &= ~found
    } else {
      add_where(edit scores, found, parallel.score)
    }
  }

  allowed
}

// The rule that two parts could meet by moving to or from these pitches.
pub inline fn Pair.rule_at(self, first: u8, second: u8) -> read Parallel? {
  @by_size[interval_size(first, second)]
}

// Whether two parts move in parallel, given that one end of the move is in this rule's interval.
// The arguments are each part's pitch at the other end, and at that one.
pub inline fn Parallel.is_met(self, first: u8, second: u8, first_end: u8, second_end: u8) -> Bool {
  size = interval_size(first, second)
  both_lower = (first < first_end) & (second < second_end)
  both_higher = (first > first_end) & (second > second_end)
  (both_lower | both_higher) & (@smallest <= size) & (size <= @largest)
}

// What `add_leaps` and `add_possible_rewards` add to one lane.
pub fn Scorer.least_score(self, lows: [u8], highs: [u8], to: [u8]) -> Int {
  var total = 0
  for part, leaps in @leaps {
    total += leaps.scores[shortest_leap(lows[part], highs[part], to[part])]
  }

  for pair in @pairs {
    (first, second) = (pair.first, pair.second)
    parallel = pair.rule_at(to[first], to[second]) else continue
    can_rise = lows[first] < to[first] and lows[second] < to[second]
    can_fall = highs[first] > to[first] and highs[second] > to[second]
    if parallel.score < 0 and (can_rise or can_fall) { total += parallel.score }
  }

  total
}
