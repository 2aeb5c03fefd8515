// Why skipping a block never loses the best origin.
part of origins

spec fn Level.score(self, index: Int) -> Int {
  if 0 <= index < @scores.size * lanes { @scores[index / lanes][index % lanes] } else { 0 }
}

spec fn Level.is_whole(self) -> Bool {
  @lows.parts == @highs.parts
    and @lows.count == @highs.count > 0
    and @scores.size == @lows.count.ceil_div(lanes)
    and every index in @lows.count..@scores.size * lanes { @score(index) == 0 }
}

spec fn Level.largest(self, end: Int) -> Int {
  claim result >= 0 and every index in 0..end { @score(index).abs() <= result }
  claim result == 0 or any index in 0..end { @score(index).abs() == result }

  if end <= 0 { 0 } else { max(@largest(end - 1), @score(end - 1).abs()) }
}

// How far the level's scores are from zero, at most.
spec fn Level.reach(self) -> Int { @largest(@scores.size * lanes) }

pub spec fn Origins.reach(self) -> Int { @levels[0].reach() }

spec fn is_at_most(lower: [u8], higher: [u8]) -> Bool {
  lower.size == higher.size and every part, pitch in lower { pitch <= higher[part] }
}

spec fn Level.covers(self, node: Int, below: Level, index: Int) -> Bool {
  0 <= node < @lows.count
    and is_at_most(@lows.at(node), below.lows.at(index))
    and is_at_most(below.highs.at(index), @highs.at(node))
    and @score(node) <= below.score(index)
}

spec fn Level.sums_up(self, below: Level) -> Bool {
  @lows.parts == below.lows.parts
    and @lows.count == below.lows.count.ceil_div(lanes)
    and @reach() <= below.reach()
    and every index in 0..below.lows.count { @covers(index / lanes, below, index) }
}

spec fn is_tree(levels: [Level]) -> Bool {
  levels.size > 0
    and levels[0].lows == levels[0].highs
    and (every level in levels { level.is_whole() })
    and every depth in 1..levels.size { levels[depth].sums_up(levels[depth - 1]) }
}

spec fn node_of(leaf: Int, depth: Int) -> Int {
  if depth <= 0 { leaf } else { node_of(leaf, depth - 1) / lanes }
}

proof fn under_nodes(levels: [Level], depth: Int) {
  require is_tree(levels), 0 <= depth < levels.size
  claim levels[depth].reach() <= levels[0].reach()
    and levels[depth].lows.parts == levels[0].lows.parts
  claim every leaf in 0..levels[0].lows.count {
    levels[depth].covers(node_of(leaf, depth), levels[0], leaf)
  }

  if depth > 0 {
    under_nodes(levels, depth - 1)
    prove every leaf in 0..levels[0].lows.count {
      levels[depth].covers(node_of(leaf, depth), levels[depth - 1], node_of(leaf, depth - 1))
    }
  }
}

// No path to `to` through that voicing scores less than `score`.
spec fn Origins.is_beaten(self, leaf: Int, scorer: Scorer, to: [u8], score: Int) -> Bool {
  from = @levels[0].lows.at(leaf)
  not scorer.allows(from, to) or score <= @levels[0].score(leaf) + scorer.score(from, to)
}

pub spec fn Origins.has_room(self, scorer: Scorer) -> Bool {
  @levels[0].lows.parts == scorer.leaps.size and @reach() + scorer.most() < unreached
}

pub spec fn Origins.is_best(self, found: Origin?, scorer: Scorer, to: [u8]) -> Bool {
  origin = found else return every leaf in 0..@levels[0].lows.count {
    not scorer.allows(@levels[0].lows.at(leaf), to)
  }

  origin.score.abs() <= @reach() + scorer.most()
    and every leaf in 0..@levels[0].lows.count { @is_beaten(leaf, scorer, to, origin.score) }
}
