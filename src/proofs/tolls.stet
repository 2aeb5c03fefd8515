// Why a move's tolls never come to more than it costs.
part of tolls

spec fn LeapTolls.undercuts(self, rule: Leaps, scale: Int) -> Bool {
  @longest == rule.longest and every size in 0..32 { @by_size[size] * scale <= rule.scores[size] }
}

spec fn LeapTolls.toll(self, from: [u8], to: [u8], part: Int) -> Int {
  @by_size[min(meaning.leap(from, to, part), 31)]
}

// What a move of the two parts costs beyond the best.
spec fn PairTolls.toll_between(
  self,
  first: Int,
  first_to: Int,
  second: Int,
  second_to: Int,
) -> Int {
  (before, after) = ((first - second).abs() % 12, (first_to - second_to).abs() % 12)
  is_alike = (first < first_to and second < second_to) or (first > first_to and second > second_to)
  if is_alike and @kinds[before] == @kinds[after] { @parallel[after] } else { -@best }
}

spec fn PairTolls.toll(self, from: [u8], to: [u8]) -> Int {
  claim result >= 0

  @toll_between(
    meaning.pitch_of(from, @first),
    meaning.pitch_of(to, @first),
    meaning.pitch_of(from, @second),
    meaning.pitch_of(to, @second),
  )
}

spec fn PairTolls.undercuts(self, pair: Pair, scale: Int) -> Bool {
  every from: List<u8>, to: List<u8> {
    not pair.allows(from, to)
      or (@toll(from, to) != barred_word
        and (@best + @toll(from, to)) * scale <= pair.score(from, to))
  }
}

spec fn is_entry(pair: Pair, scale: Int, best: Int, size: Int, kind: Int, toll: Int) -> Bool {
  rule = pair.by_size.get(size) else return false
  kind == (rule?.smallest else size)
    and ((rule?.is_forbidden else false)
      or (toll != barred_word and (best + toll) * scale <= (rule?.score else 0)))
}

proof fn one_move(tolls: PairTolls, pair: Pair, scale: Int, from: [u8], to: [u8]) {
  require pair.is_whole(),
    pair.allows(from, to),
    (tolls.first, tolls.second) == (pair.first, pair.second)
  require every size in 0..12 {
    is_entry(pair, scale, tolls.best, size, tolls.kinds[size], tolls.parallel[size])
  }

  claim tolls.toll(from, to) != barred_word
    and (tolls.best + tolls.toll(from, to)) * scale <= pair.score(from, to)

  spec (before, after) = (
    moves.size_between(from, pair.first, pair.second),
    moves.size_between(to, pair.first, pair.second),
  )
  moves.same_interval(pair, before, after)
}

spec fn leaps_cost(leaps: [LeapTolls], from: [u8], to: [u8]) -> Int {
  last = leaps.last() else return 0
  leaps_cost(leaps[..leaps.size - 1], from, to) + last.toll(from, to, leaps.size - 1)
}

spec fn pairs_cost(pairs: [PairTolls], from: [u8], to: [u8]) -> Int {
  pairs.sum(pair => pair.best + pair.toll(from, to))
}

spec fn Toller.cost(self, from: [u8], to: [u8]) -> Int {
  leaps_cost(@leaps, from, to) + pairs_cost(@pairs, from, to)
}

spec fn Toller.allows(self, from: [u8], to: [u8]) -> Bool {
  (every part, own in @leaps { meaning.leap(from, to, part) <= own.longest })
    and every pair in @pairs { pair.toll(from, to) != barred_word }
}

proof fn all_leaps(leaps: [LeapTolls], scorer: Scorer, from: [u8], to: [u8]) {
  require moves.are_pitches(from), moves.are_pitches(to), leaps.size <= scorer.leaps.size
  require every part, own in leaps { own.undercuts(scorer.leaps[part], scorer.scale) }
  claim leaps_cost(leaps, from, to) * scorer.scale
    <= moves.leap_scores(scorer.leaps, from, to, leaps.size)

  if leaps.last() is some(last) {
    spec part = leaps.size - 1
    all_leaps(leaps[..part], scorer, from, to)
  }
}

proof fn all_pairs(tolls: [PairTolls], pairs: [Pair], scale: Int, from: List<u8>, to: List<u8>) {
  require tolls.size == pairs.size,
    every at, pair in pairs { pair.allows(from, to) and tolls[at].undercuts(pair, scale) }
  claim pairs_cost(tolls, from, to) * scale <= pairs.sum(pair => pair.score(from, to))

  if pairs.size > 0 {
    spec last = pairs.size - 1
    all_pairs(tolls[..last], pairs[..last], scale, from, to)
  }
}

// Each part's pitch before and after a move, and that pitch's position among the part's choices.
data Move { from: List<u8>, to: List<u8>, from_picks: List<u8>, to_picks: List<u8> }

spec fn voice_at(grid: Grid, part: Int) -> Voice? {
  if part < grid.lower.first_part {
    grid.upper.voices.get(part)
  } else {
    grid.lower.voices.get(part - grid.lower.first_part)
  }
}

spec fn is_pick(grid: Grid, part: Int, pick: Int, pitch: Int) -> Bool {
  voice = voice_at(grid, part) else return false
  0 <= pick < voice.choices.size <= most_choices
    and voice.choices[pick] == voice.padded[pick] == pitch
    and pitch <= 127
}

spec fn Move.picks(self, from: Grid, to: Grid, part: Int) -> Bool {
  is_pick(from, part, meaning.pitch_of(@from_picks, part), meaning.pitch_of(@from, part))
    and is_pick(to, part, meaning.pitch_of(@to_picks, part), meaning.pitch_of(@to, part))
}

// It's a move between the two grids, and it's allowed.
spec fn Toller.lets_through(self, move: Move, from: Grid, to: Grid) -> Bool {
  move.from.size == move.to.size == @leaps.size
    and @allows(move.from, move.to)
    and every part in 0..@leaps.size { move.picks(from, to, part) }
}

spec fn is_pinned_at(from: Grid, to: Grid, part: Int) -> Bool {
  voice_at(from, part) is some(before)
    and voice_at(to, part) is some(after)
    and before.choices.size == 1
    and after.choices.size == 1
}

spec fn PairTolls.is_left_out(self, from: Grid, to: Grid) -> Bool {
  not is_pinned_at(from, to, @first) and not is_pinned_at(from, to, @second)
}

// What the pairs of open parts cost beyond their best.
spec fn left_out(pairs: [PairTolls], from: Grid, to: Grid, move: Move) -> Int {
  pairs.sum(pair => if pair.is_left_out(from, to) { pair.toll(move.from, move.to) } else { 0 })
}

spec fn is_cut<B: Bound>(toll: u32, kept: B) -> Bool {
  if toll == barred_word { kept == B.barred } else { kept != B.barred and kept.points() <= toll }
}

spec fn toll_of(by_part: [PartTolls], move: Move, part: Int) -> Int {
  claim 0 <= result <= barred_word

  own = by_part.get(part) else return 0
  row = own.get(meaning.pitch_of(move.to_picks, part)) else return 0
  row.get(meaning.pitch_of(move.from_picks, part)) else 0
}

spec fn tolls_of(by_part: [PartTolls], move: Move, end: Int) -> Int {
  if end <= 0 {
    0
  } else {
    tolls_of(by_part, move, end - 1) + toll_of(by_part, move, end - 1)
  }
}

spec fn is_open(by_part: [PartTolls], move: Move) -> Bool {
  every part in 0..by_part.size { toll_of(by_part, move, part) != barred_word }
}

spec fn is_under(base: Int, by_part: [PartTolls], move: Move, cost: Int) -> Bool {
  is_open(by_part, move) and base + tolls_of(by_part, move, by_part.size) <= cost
}

spec fn adds_at_most(before: [PartTolls], after: [PartTolls], move: Move, most: Int) -> Bool {
  is_open(after, move)
    and tolls_of(after, move, after.size) <= tolls_of(before, move, before.size) + most
}

spec fn PairTolls.has_added(
  self,
  before: u32,
  after: u32,
  held: Int,
  next: Int,
  start: Int,
  end: Int,
) -> Bool {
  toll = @toll_between(held, next, start, end)
  before == barred_word
    or toll == barred_word
    or max(held, start) > 127
    or (after != barred_word and after <= before + toll)
}

spec fn is_lowered(before: Int, after: Int, least: Int) -> Bool {
  before == barred_word or (after != barred_word and after + least <= before)
}

proof fn just_leaps(leaps: [LeapTolls], by_part: [PartTolls], move: Move) {
  require every part, own in leaps {
    toll_of(by_part, move, part) == own.toll(move.from, move.to, part)
  }

  claim tolls_of(by_part, move, leaps.size) == leaps_cost(leaps, move.from, move.to)

  if leaps.size > 0 { just_leaps(leaps[..leaps.size - 1], by_part, move) }
}

proof fn one_part_differs(
  before: [PartTolls],
  after: [PartTolls],
  move: Move,
  part: Int,
  most: Int,
) {
  require before.size == after.size,
    0 <= part < before.size,
    every other in 0..before.size { other == part or before[other] == after[other] }
  require is_open(before, move),
    toll_of(after, move, part) != barred_word,
    toll_of(after, move, part) <= toll_of(before, move, part) + most
  claim adds_at_most(before, after, move, most)
}
