// Why the tables of scores say what the rules do.
part of moves

// What one count of a rule adds to a score.
spec fn unit(verdict: Verdict, scale: Int) -> Int {
  if verdict is :charge(points) { points * scale } else { 0 }
}

spec fn Leaps.is_rising(self) -> Bool {
  every long in 0..128 {
    every short in 0..long + 1 { 0 <= @scores[short] <= @scores[long] }
  }
}

spec fn leap_score(leaps: [Leaps], from: [u8], to: [u8], part: Int) -> Int {
  own = leaps.get(part) else return 0
  own.scores.get(meaning.leap(from, to, part)) else 0
}

pub spec fn leap_scores(leaps: [Leaps], from: [u8], to: [u8], end: Int) -> Int {
  if end <= 0 {
    0
  } else {
    leap_scores(leaps, from, to, end - 1) + leap_score(leaps, from, to, end - 1)
  }
}

spec fn allows_leaps(leaps: [Leaps], from: [u8], to: [u8]) -> Bool {
  every part, own in leaps { meaning.leap(from, to, part) <= own.longest }
}

pub spec fn size_between(voicing: [u8], first: Int, second: Int) -> Int {
  claim 0 <= result < 12

  (meaning.pitch_of(voicing, first) - meaning.pitch_of(voicing, second)).abs() % 12
}

// Given that `to` is in this rule's interval.
spec fn Parallel.happens(self, from: [u8], to: [u8]) -> Bool {
  (first, second) = (meaning.pitch_of(from, @first), meaning.pitch_of(from, @second))
  (first_to, second_to) = (meaning.pitch_of(to, @first), meaning.pitch_of(to, @second))
  ((first < first_to and second < second_to) or (first > first_to and second > second_to))
    and @smallest <= size_between(from, @first, @second) <= @largest
}

spec fn Pair.rule_for(self, to: [u8]) -> Parallel? { @by_size[size_between(to, @first, @second)] }

pub spec fn Pair.score(self, from: [u8], to: [u8]) -> Int {
  if @rule_for(to) is some(rule) and rule.happens(from, to) { rule.score } else { 0 }
}

pub spec fn Pair.allows(self, from: [u8], to: [u8]) -> Bool {
  not (@rule_for(to) is some(rule) and rule.happens(from, to) and rule.is_forbidden)
}

// The largest score, either way, for any size below `end`.
spec fn Pair.most(self, end: Int) -> Int {
  require end <= 12
  claim result >= 0 and every size in 0..end { (@by_size[size]?.score else 0).abs() <= result }
  claim result == 0 or any size in 0..end { (@by_size[size]?.score else 0).abs() == result }

  if end <= 0 { 0 } else { max(@most(end - 1), (@by_size[end - 1]?.score else 0).abs()) }
}

// All of an interval's sizes have the same rule, which is for that interval.
pub spec fn Pair.is_whole(self) -> Bool {
  every interval: Interval {
    own = @by_size[interval.smallest]
    (every size in 0..12 {
      not (interval.smallest <= size <= interval.largest) or @by_size[size] == own
    })
      and if own is some(rule) {
        (rule.first, rule.second, rule.smallest, rule.largest)
          == (@first, @second, interval.smallest, interval.largest)
      } else {
        true
      }
  }
}

spec fn are_whole(pairs: Map<(Size, Size), Pair>) -> Bool {
  every key, pair in pairs { key == (pair.first, pair.second) and pair.is_whole() }
}

spec fn leaps_over(limit: Int, from: [u8], to: [u8], parts: [Size]) -> Int {
  claim result >= 0

  parts.sum(part => meaning.excess(meaning.leap(from, to, part), limit))
}

// `after` is `before` with a rule on the leaps of some parts.
spec fn adds_leaps(
  before: [Leaps],
  after: [Leaps],
  parts: [Size],
  limit: u8,
  verdict: Verdict,
  scale: Int,
) -> Bool {
  every from: List<u8>, to: List<u8> {
    count = leaps_over(limit, from, to, parts)
    not (are_pitches(from) and are_pitches(to))
      or (leap_scores(after, from, to, after.size)
          == leap_scores(before, from, to, before.size) + unit(verdict, scale) * count
        and (allows_leaps(after, from, to)
          or not allows_leaps(before, from, to)
          or (verdict is :forbid and count > 0)))
  }
}

// `after` is `before` with a rule that finds `count` parallels in this move.
spec fn adds_count(
  before: [Pair],
  after: [Pair],
  from: [u8],
  to: [u8],
  verdict: Verdict,
  scale: Int,
  count: Int,
) -> Bool {
  count >= 0
    and after.sum(pair => pair.score(from, to))
      == before.sum(pair => pair.score(from, to)) + unit(verdict, scale) * count
    and ((every pair in after { pair.allows(from, to) })
      or not (every pair in before { pair.allows(from, to) })
      or (verdict is :forbid and count > 0))
}

spec fn follow(leaps: [Leaps], pairs: [Pair], preferences: [Rule], scale: Int) -> Bool {
  every from: List<u8>, to: List<u8> {
    not (are_pitches(from) and are_pitches(to))
      or follow_move(leaps, pairs, preferences, scale, from, to)
  }
}

spec fn follow_move(
  leaps: [Leaps],
  pairs: [Pair],
  preferences: [Rule],
  scale: Int,
  from: [u8],
  to: [u8],
) -> Bool {
  leap_scores(leaps, from, to, leaps.size) + pairs.sum(pair => pair.score(from, to))
      == meaning.move_cost(preferences, from, to) * scale + meaning.moved(leaps.size, from, to)
    and ((allows_leaps(leaps, from, to) and every pair in pairs { pair.allows(from, to) })
      or not meaning.is_allowed_move(preferences, from, to))
}

proof fn no_rules(leaps: [Leaps], parts: Int, scale: Int) {
  require leaps.size == parts,
    every own in leaps {
      own.longest == 127 and every size in 0..128 { own.scores[size] == size }
    }

  claim follow(leaps, [], [], scale)
  claim leaps.sum(own => own.scores[127]) == 127 * parts
}

proof fn one_part_differs(
  before: [Leaps],
  after: [Leaps],
  part: Int,
  from: [u8],
  to: [u8],
  end: Int,
) {
  require before.size == after.size,
    0 <= part < before.size,
    every other in 0..before.size { other == part or before[other] == after[other] }
  claim leap_scores(after, from, to, end)
    == leap_scores(before, from, to, end)
      + if part < end {
        leap_score(after, from, to, part) - leap_score(before, from, to, part)
      } else {
        0
      }

  if end > 0 { one_part_differs(before, after, part, from, to, end - 1) }
}

proof fn one_more_leap(
  first: [Leaps],
  before: [Leaps],
  after: [Leaps],
  parts: [Size],
  limit: u8,
  verdict: Verdict,
  scale: Int,
) {
  require parts.size > 0

  spec part = parts[parts.size - 1]

  require adds_leaps(first, before, parts[..parts.size - 1], limit, verdict, scale)
  require before.size == after.size,
    part < before.size,
    every other in 0..before.size { other == part or before[other] == after[other] }
  require after[part].longest
    == if verdict is :forbid { min(before[part].longest, limit) } else { before[part].longest }
  require every size in 0..128 {
    after[part].scores[size]
      == before[part].scores[size] + unit(verdict, scale) * meaning.excess(size, limit)
  }

  claim adds_leaps(first, after, parts, limit, verdict, scale)

  prove every from: List<u8>, to: List<u8> {
    if are_pitches(from) and are_pitches(to) {
      leap_scores(after, from, to, after.size)
          == leap_scores(before, from, to, before.size)
            + unit(verdict, scale) * meaning.excess(meaning.leap(from, to, part), limit)
        and leaps_over(limit, from, to, parts)
          == leaps_over(limit, from, to, parts[..parts.size - 1])
            + meaning.excess(meaning.leap(from, to, part), limit)
    }
  } by {
    one_part_differs(before, after, part, from, to, after.size)
  }
}

proof fn one_pair(
  before: Pair,
  after: Pair,
  interval: Interval,
  verdict: Verdict,
  scale: Int,
  from: [u8],
  to: [u8],
) {
  require before.is_whole(),
    after.is_whole(),
    (before.first, before.second) == (after.first, after.second)
  require every size in 0..12 {
    if interval.smallest <= size <= interval.largest {
      after.by_size[size] is some(rule)
        and rule.score == (before.by_size[size]?.score else 0) + unit(verdict, scale)
        and rule.is_forbidden
          == ((before.by_size[size]?.is_forbidden else false) or verdict is :forbid)
    } else {
      after.by_size[size] == before.by_size[size]
    }
  }

  spec is_met = meaning.is_parallel(interval, from, to, after.second, after.first)
  claim after.score(from, to)
    == before.score(from, to) + if is_met { unit(verdict, scale) } else { 0 }
  claim after.allows(from, to) == (before.allows(from, to) and not (is_met and verdict is :forbid))
}

proof fn one_more_weight(preferences: [Rule], parts: Size, scale: Int) {
  require preferences.size > 0, scale > 0

  spec rule = preferences[preferences.size - 1]

  require rule.suits(parts)

  claim dearest(preferences, parts) * scale
    >= dearest(preferences[..preferences.size - 1], parts) * scale + match rule.feature {
      :spacing(_) | :missing(_) | :doubled(_) => 0
      :leaps_over(_, named) => 127 * named.size * unit(rule.verdict, scale)
      :parallel(_, named) => named.size * named.size * unit(rule.verdict, scale).abs()
    }

  spec each_time = unit(rule.verdict, scale).abs()
  prove each_time == meaning.points_of(rule).abs() * scale
  prove rule.feature is :spacing(_) | :missing(_) | :doubled(_)
    or dearest(preferences, parts) * scale
      == dearest(preferences[..preferences.size - 1], parts) * scale
        + parts * max(127, parts) * each_time

  // A rule counts up to 127 semitones for each part that it names, or else pairs of them.
  match rule.feature {
    :spacing(_) | :missing(_) | :doubled(_) => {}
    :leaps_over(_, named) => { prove 127 * named.size <= parts * max(127, parts) }
    :parallel(_, named) => { prove named.size * named.size <= parts * max(127, parts) }
  }
}

proof fn one_more_rule(
  earlier_leaps: [Leaps],
  earlier_pairs: [Pair],
  leaps: [Leaps],
  pairs: [Pair],
  preferences: [Rule],
  scale: Int,
) {
  require preferences.size > 0, leaps.size == earlier_leaps.size

  spec rule = preferences[preferences.size - 1]
  spec earlier = preferences[..preferences.size - 1]

  require follow(earlier_leaps, earlier_pairs, earlier, scale)
  require match rule.feature {
    :spacing(_) | :missing(_) | :doubled(_) => leaps == earlier_leaps and pairs == earlier_pairs
    :leaps_over(limit, parts) =>
      pairs == earlier_pairs and adds_leaps(earlier_leaps, leaps, parts, limit, rule.verdict, scale)
    :parallel(interval, parts) => leaps == earlier_leaps and every from: List<u8>, to: List<u8> {
      adds_count(
        earlier_pairs,
        pairs,
        from,
        to,
        rule.verdict,
        scale,
        meaning.parallel_count(interval, from, to, parts),
      )
    }
  }

  claim follow(leaps, pairs, preferences, scale)

  prove every from: List<u8>, to: List<u8> {
    if are_pitches(from) and are_pitches(to) {
      follow_move(leaps, pairs, preferences, scale, from, to)
    }
  } by {
    prove meaning.move_cost(preferences, from, to) * scale
      == meaning.move_cost(earlier, from, to) * scale
        + unit(rule.verdict, scale) * meaning.move_count(rule.feature, from, to)
    prove meaning.is_allowed_move(preferences, from, to)
      == (meaning.is_allowed_move(earlier, from, to)
        and (rule.verdict is not :forbid or meaning.move_count(rule.feature, from, to) == 0))
  }
}

spec fn most_leaps(leaps: [Leaps]) -> Int { leaps.sum(own => own.scores[127]) }

spec fn shortest(low: Int, high: Int, to: Int) -> Int { max(max(low - to, to - high), 0) }

spec fn shortest_for(lows: [u8], highs: [u8], to: [u8], part: Int) -> Int {
  shortest(meaning.pitch_of(lows, part), meaning.pitch_of(highs, part), meaning.pitch_of(to, part))
}

spec fn least_leaps(leaps: [Leaps], lows: [u8], highs: [u8], to: [u8], end: Int) -> Int {
  own = leaps.get(end - 1) else return 0
  least_leaps(leaps, lows, highs, to, end - 1)
    + (own.scores.get(shortest_for(lows, highs, to, end - 1)) else 0)
}

spec fn may_leap(leaps: [Leaps], lows: [u8], highs: [u8], to: [u8]) -> Bool {
  every part, own in leaps { shortest_for(lows, highs, to, part) <= own.longest }
}

spec fn most_parallels(parallels: [Parallel]) -> Int {
  claim result >= 0

  parallels.sum(parallel => parallel.score.abs())
}

spec fn parallel_scores(parallels: [Parallel], from: [u8], to: [u8]) -> Int {
  parallels.sum(parallel => if parallel.happens(from, to) { parallel.score } else { 0 })
}

spec fn allows_parallels(parallels: [Parallel], from: [u8], to: [u8]) -> Bool {
  every parallel in parallels { not (parallel.is_forbidden and parallel.happens(from, to)) }
}

spec fn Parallel.may_happen(self, lows: [u8], highs: [u8], to: [u8]) -> Bool {
  (first_to, second_to) = (meaning.pitch_of(to, @first), meaning.pitch_of(to, @second))
  (meaning.pitch_of(lows, @first) < first_to and meaning.pitch_of(lows, @second) < second_to)
    or (meaning.pitch_of(highs, @first) > first_to and meaning.pitch_of(highs, @second) > second_to)
}

spec fn possible_rewards(parallels: [Parallel], lows: [u8], highs: [u8], to: [u8]) -> Int {
  parallels.sum(parallel => if parallel.score < 0 and parallel.may_happen(lows, highs, to) {
    parallel.score
  } else {
    0
  })
}

spec fn Target.lists(self, pairs: [Pair]) -> Bool {
  most_parallels(@parallels) <= pairs.sum(pair => pair.most(12))
    and (@has_rewards or every parallel in @parallels { parallel.score >= 0 })
    and every from: List<u8> {
      parallel_scores(@parallels, from, @pitches) == pairs.sum(pair => pair.score(from, @pitches))
        and allows_parallels(@parallels, from, @pitches)
          == every pair in pairs { pair.allows(from, @pitches) }
    }
}

// A bound never exceeds the true score of a voicing that it stands for.
pub proof fn bounds_hold(scorer: Scorer, target: Target, lows: [u8], highs: [u8]) {
  require scorer.is_aimed(target, target.pitches), are_pitches(highs)

  spec to = target.pitches
  claim every from: List<u8> {
    if is_between(lows, from, highs) and scorer.allows(from, to) {
      may_leap(scorer.leaps, lows, highs, to)
        and least_leaps(scorer.leaps, lows, highs, to, scorer.leaps.size)
            + (if target.has_rewards {
              possible_rewards(target.parallels, lows, highs, to)
            } else {
              0
            })
          <= scorer.score(from, to)
    }
  }

  prove every from: List<u8> {
    if is_between(lows, from, highs) {
      least_leaps(scorer.leaps, lows, highs, to, scorer.leaps.size)
          <= leap_scores(scorer.leaps, from, to, scorer.leaps.size)
        and possible_rewards(target.parallels, lows, highs, to)
          <= parallel_scores(target.parallels, from, to)
        and (target.has_rewards or parallel_scores(target.parallels, from, to) >= 0)
    }
  }
}

// The move's score is in two parts, which are worked out one after the other.
pub spec fn splits(scorer: Scorer, target: Target, from: [u8]) -> Bool {
  (to, parallels) = (target.pitches, target.parallels)
  scorer.score(from, to)
      == least_leaps(scorer.leaps, from, from, to, scorer.leaps.size)
        + parallel_scores(parallels, from, to)
    and scorer.allows(from, to)
      == (may_leap(scorer.leaps, from, from, to) and allows_parallels(parallels, from, to))
    and (target.has_rewards or parallel_scores(parallels, from, to) >= 0)
}

pub proof fn one_voicing(scorer: Scorer, target: Target, from: [u8]) {
  require scorer.is_aimed(target, target.pitches), from.size == scorer.leaps.size
  claim splits(scorer, target, from)
}

pub proof fn score_is_limited(scorer: Scorer, from: [u8], to: [u8]) {
  require are_pitches(from), are_pitches(to)
  claim scorer.score(from, to) <= scorer.most()
}

// Two sizes are under the same rule just if they're the same kind of interval.
pub proof fn same_interval(pair: Pair, before: Int, after: Int) {
  require pair.is_whole(), 0 <= before < 12, 0 <= after < 12
  claim if pair.by_size[after] is some(rule) {
    (rule.first, rule.second) == (pair.first, pair.second)
      and (rule.smallest <= before <= rule.largest)
        == ((pair.by_size[before]?.smallest else before) == rule.smallest)
  }
}
