// Why no rival path beats the plain search's, and why none gets past the chord that it names.
part of search

spec fn can_sing(song: Song, at: Int, voicing: [u8]) -> Bool {
  kind = song.order.get(at) else return false
  beat = song.kinds.get(kind) else return false
  meaning.can_be_sung(song, beat, voicing)
}

spec fn price_of(song: Song, preferences: [Rule], at: Int, voicing: [u8]) -> Int {
  kind = song.order.get(at) else return 0
  beat = song.kinds.get(kind) else return 0
  meaning.price(preferences, beat.chord, voicing)
}

spec fn price_at(song: Song, at: Int, voicing: [u8]) -> Int {
  price_of(song, song.rules, at, voicing)
}

// The rival is a way to sing at least the first `beats` chords.
spec fn gets_through(song: Song, rival: Path, beats: Int) -> Bool {
  (every at in 0..beats { can_sing(song, at, meaning.sung(rival, at)) }) and every at in 1..beats {
    meaning.is_allowed_move(song.rules, meaning.sung(rival, at - 1), meaning.sung(rival, at))
  }
}

spec fn cost_through(song: Song, preferences: [Rule], rival: Path, beats: Int) -> Int {
  if beats <= 0 { return 0 }
  (from, to) = (meaning.sung(rival, beats - 2), meaning.sung(rival, beats - 1))
  cost_through(song, preferences, rival, beats - 1)
    + price_of(song, preferences, beats - 1, to)
    + if beats > 1 { meaning.move_cost(preferences, from, to) } else { 0 }
}

spec fn moved_through(song: Song, rival: Path, beats: Int) -> Int {
  range_list(1, beats)
    .sum(at => meaning.moved(song.parts.size, meaning.sung(rival, at - 1), meaning.sung(rival, at)))
}

spec fn score_through(song: Song, scale: Int, rival: Path, beats: Int) -> Int {
  cost_through(song, song.rules, rival, beats) * scale + moved_through(song, rival, beats)
}

spec fn is_listed(survivors: Survivors, voicing: [u8], wanted: Int) -> Bool {
  any index, price in survivors.prices {
    survivors.voicings.at(index) == voicing and price == wanted
  }
}

spec fn has_them_all(song: Song, at: Int, survivors: Survivors) -> Bool {
  survivors.voicings.parts == song.parts.size
    and survivors.prices.size == survivors.voicings.count
    and (every price in survivors.prices {
      price.abs() <= spacing.dearest(song.rules, song.parts.size)
    })
    and every voicing: List<u8> {
      not can_sing(song, at, voicing) or is_listed(survivors, voicing, price_at(song, at, voicing))
    }
}

spec fn is_scored_by(song: Song, scorer: Scorer) -> Bool {
  scorer.follows(song)
    and scorer.most()
      <= moves.dearest(song.rules, song.parts.size) * scorer.scale + 127 * song.parts.size
    and scorer.scale == 127 * song.parts.size * (song.order.size - 1) + 1
    and (moves.dearest_beat(song) * song.order.size + 1) * scorer.scale <= Int.max_value()
}

// No path through this many beats scores more, either way.
spec fn room(song: Song, scale: Int, beats: Int) -> Int {
  moves.dearest_beat(song) * beats * scale + 127 * song.parts.size * (beats - 1)
}

// The rival's latest voicing has been reached, by a path that's no worse.
spec fn keeps_up(
  song: Song,
  scale: Int,
  reached: Voicings,
  scores: [Int],
  rival: Path,
  beats: Int,
) -> Bool {
  any index, score in scores {
    reached.at(index) == meaning.sung(rival, beats - 1)
      and score <= score_through(song, scale, rival, beats)
  }
}

spec fn Progress.is_unbeaten(self, song: Song, scorer: Scorer, beats: Int) -> Bool {
  @ways.latest().parts == song.parts.size
    and (every score in @scores { score.abs() <= room(song, scorer.scale, beats) })
    and every rival: Path {
      not gets_through(song, rival, beats)
        or keeps_up(song, scorer.scale, @ways.latest(), @scores, rival, beats)
    }
}

proof fn one_beats_points(preferences: [Rule], parts: Size) {
  claim 0 <= spacing.dearest(preferences, parts) and 0 <= moves.dearest(preferences, parts)
  claim spacing.dearest(preferences, parts) + moves.dearest(preferences, parts)
    <= preferences.sum(rule => meaning.points_of(rule).abs()) * parts * max(127, parts)

  if preferences.size > 0 { one_beats_points(preferences[..preferences.size - 1], parts) }
}

// This is why refusing points that are too high rules out a wrap.
proof fn within_room(song: Song, scorer: Scorer, beats: Int) {
  require is_scored_by(song, scorer), 0 < beats < song.order.size

  spec price = spacing.dearest(song.rules, song.parts.size) * scorer.scale
  claim price >= 0 and room(song, scorer.scale, beats) >= 0
  claim room(song, scorer.scale, beats) + scorer.most() + price
    <= room(song, scorer.scale, beats + 1)
  claim room(song, scorer.scale, beats + 1) < Int.max_value()

  one_beats_points(song.rules, song.parts.size)
}

proof fn first_scores(song: Song, scorer: Scorer, opening: Survivors, scores: [Int]) {
  require is_scored_by(song, scorer), has_them_all(song, 0, opening)
  require scores.size == opening.prices.size,
    every index, score in scores { score == opening.prices[index] * scorer.scale }
  claim every score in scores { score.abs() <= room(song, scorer.scale, 1) }
  claim every rival: Path {
    not gets_through(song, rival, 1)
      or keeps_up(song, scorer.scale, opening.voicings, scores, rival, 1)
  }

  one_beats_points(song.rules, song.parts.size)
}

proof fn one_more_beat(song: Song, scorer: Scorer, rival: Path, at: Int) {
  require scorer.follows(song), at > 0, gets_through(song, rival, at + 1)

  spec (from, to) = (meaning.sung(rival, at - 1), meaning.sung(rival, at))
  claim scorer.allows(from, to)
  claim score_through(song, scorer.scale, rival, at + 1)
    == score_through(song, scorer.scale, rival, at)
      + scorer.score(from, to)
      + price_at(song, at, to) * scorer.scale

  prove can_sing(song, at - 1, from) and can_sing(song, at, to)
  prove moves.are_pitches(from) and moves.are_pitches(to)
}

proof fn one_is_counted(
  interval: Interval,
  from: [u8],
  to: [u8],
  parts: [Size],
  earlier: Int,
  later: Int,
) {
  require 0 <= earlier < later < parts.size
  claim if meaning.is_parallel(interval, from, to, parts[later], parts[earlier]) {
    meaning.parallel_count(interval, from, to, parts) > 0
  }

  if later < parts.size - 1 {
    one_is_counted(interval, from, to, parts[..parts.size - 1], earlier, later)
  }
}

proof fn arrangements_get_through(song: Song, rival: Path, beats: Int) {
  require meaning.is_arrangement(song, rival, beats)
  claim gets_through(song, rival, beats)
}

spec fn count_through(song: Song, rival: Path, rule: Rule, beats: Int) -> Int {
  range_list(0, beats).sum(at => meaning.count_in(song, rival, rule.feature, at))
    + range_list(1, beats).sum(at => meaning.count_into(rival, rule.feature, at))
}

proof fn one_more_rule(song: Song, preferences: [Rule], rival: Path, beats: Int) {
  require preferences.size > 0

  spec (earlier, rule) = (preferences[..preferences.size - 1], preferences[preferences.size - 1])
  claim cost_through(song, preferences, rival, beats)
    == cost_through(song, earlier, rival, beats)
      + meaning.points_of(rule) * count_through(song, rival, rule, beats)

  if beats > 0 {
    one_more_rule(song, preferences, rival, beats - 1)
    spec to = meaning.sung(rival, beats - 1)
    spec (within, into) = (
      meaning.count_in(song, rival, rule.feature, beats - 1),
      meaning.count_into(rival, rule.feature, beats - 1),
    )
    prove price_of(song, preferences, beats - 1, to)
      == price_of(song, earlier, beats - 1, to) + meaning.points_of(rule) * within
    prove count_through(song, rival, rule, beats)
      == count_through(song, rival, rule, beats - 1) + within + if beats > 1 { into } else { 0 }
  }
}

// Adding up beat by beat gives what adding up rule by rule does.
proof fn by_beat_or_by_rule(song: Song, preferences: [Rule], rival: Path) {
  claim cost_through(song, preferences, rival, rival.steps.size) == preferences.sum(
    rule => meaning.points_of(rule) * meaning.total_count(song, rival, rule.feature)
  )

  if preferences.size > 0 {
    by_beat_or_by_rule(song, preferences[..preferences.size - 1], rival)
    one_more_rule(song, preferences, rival, rival.steps.size)
  }
}

// The scale is more than a whole song can move.
proof fn movement_is_limited(song: Song, rival: Path, beats: Int) {
  require beats > 0, gets_through(song, rival, beats)
  claim 0 <= moved_through(song, rival, beats) <= 127 * song.parts.size * (beats - 1)

  if beats > 1 {
    movement_is_limited(song, rival, beats - 1)
    spec (from, to) = (meaning.sung(rival, beats - 2), meaning.sung(rival, beats - 1))
    sum_bounds(range_list(0, song.parts.size), part => meaning.leap(from, to, part), 0, 127)
  }
}

proof fn none_cheaper(song: Song, scorer: Scorer, progress: Progress, cost: Int, movement: Int) {
  require is_scored_by(song, scorer), progress.is_unbeaten(song, scorer, song.order.size)
  require 0 <= movement < scorer.scale,
    every score in progress.scores { cost * scorer.scale + movement <= score }
  claim meaning.is_unbeaten(song, cost, movement)

  prove every rival: Path {
    if meaning.is_arrangement(song, rival, song.order.size) {
      cost < meaning.cost(song, rival)
        or (cost == meaning.cost(song, rival) and movement <= meaning.movement(song, rival))
    }
  } by {
    arrangements_get_through(song, rival, song.order.size)
    by_beat_or_by_rule(song, song.rules, rival)
    movement_is_limited(song, rival, song.order.size)
  }
}
