// Finds the voicing of the previous chord that it's cheapest to come from.
//
// Trying every pair of voicings is too slow for a large choir, so the earlier ones are put in a
// tree. Each block of 16 is summed up by one lane of the level above: each part's lowest and
// highest pitch, and the best score. That gives a score that nothing in the block can beat, and the
// block is skipped if something as good has been found.
part proofs/origins

import masks
import ./moves { Scorer, Scores, Target }
import ./rows { Mask, Row, lanes }
import ./voicings { Voicings }

data Level { lows: Voicings, highs: Voicings, scores: List<Scores> }

// The first level has the voicings that have been reached, with the score of the best path to each.
// The last has a single block.
pub type Origins { levels: List<Level> }
  claim is_tree(@levels) and @levels[@levels.size - 1].lows.count <= lanes

pub spec fn Origins.has(self, reached: Voicings, scores: [Int]) -> Bool {
  leaves = @levels[0]
  leaves.lows == reached
    and scores.size == reached.count
    and every index, score in scores { leaves.score(index) == score }
}

// A voicing to come from, and the score of the path through it to the target.
pub data Origin { voicing: Size, score: Int }

// No real score is this high.
const unreached = Int.max_value()

fn in_blocks(scores: [Int]) -> List<Scores> {
  claim result.size == scores.size.ceil_div(lanes)
  claim every index in 0..result.size * lanes {
    result[index / lanes][index % lanes] == (scores.get(index) else 0)
  }

  var blocks = List.filled(scores.size.ceil_div(lanes), [0; lanes])
  for at, score in scores { blocks[at / lanes][at % lanes] = score }

  blocks
}

fn least<T: Ordered + Plain>(used: [T]) -> T { used.min() else panic("a block isn't empty") }
fn most<T: Ordered + Plain>(used: [T]) -> T { used.max() else panic("a block isn't empty") }

// Fills each part's row with its lowest pitch in the block's used lanes.
inline fn fill_with_least(edit bounds: [Row], block: [Row], used: Int) {
  proved require bounds.size == block.size, rows.are_pitches(block)
  claim rows.are_pitches(bounds)
  claim every k in 0..used { is_at_most(rows.lane(bounds, 0), rows.lane(block, k)) }

  for part, row in block {
    invariant part == 0 or used <= lanes

    bounds[part] = [least(row[..used]); lanes]
  }
}

inline fn fill_with_most(edit bounds: [Row], block: [Row], used: Int) {
  proved require bounds.size == block.size, rows.are_pitches(block)
  claim rows.are_pitches(bounds)
  claim every k in 0..used { is_at_most(rows.lane(block, k), rows.lane(bounds, 0)) }

  for part, row in block {
    invariant every done in 0..part {
      every k in 0..lanes {
        bounds[done][k] <= 127 and (k >= used or bounds[done][0] >= block[done][k])
      }
    }

    bounds[part] = [most(row[..used]); lanes]
  }
}

// The level above this one.
simd fn Level.summary(self) -> Level {
  proved require @is_whole()
  claim result.is_whole() and result.sums_up(self)

  parts = @lows.parts
  var lows = Voicings.new(parts), highs = Voicings.new(parts), scores = List<Int>()
  var bounds = List.filled(parts, [u8(0); lanes])
  for at in 0..@lows.block_count() {
    invariant lows.count == at and highs.count == at and scores.size == at
    invariant every index in 0..min(at * lanes, @lows.count) {
      is_at_most(lows.at(index / lanes), @lows.at(index))
    }

    invariant every index in 0..min(at * lanes, @lows.count) {
      is_at_most(@highs.at(index), highs.at(index / lanes))
    }

    invariant every index in 0..min(at * lanes, @lows.count) {
      scores[index / lanes] <= @score(index)
    }

    invariant every score in scores { score.abs() <= @reach() }

    used = @lows.used_lanes(at).count_ones()
    fill_with_least(edit bounds, @lows.block(at), used)
    lows.append(bounds, 1)
    fill_with_most(edit bounds, @highs.block(at), used)
    highs.append(bounds, 1)
    prove every k in 0..used { @scores[at][k] == @score(at * lanes + k) }
    scores.push(least(@scores[at][..used]))
  }

  Level { lows, highs, scores: in_blocks(scores) }
}

pub fn Origins.new(reached: Voicings, scores: [Int]) -> Origins {
  require scores.size == reached.count, reached.count > 0
  claim result.has(reached, scores)

  var levels: List<Level> = [Level { lows: reached, highs: reached, scores: in_blocks(scores) }]
  spec leaves = levels[0]
  while levels[levels.size - 1].lows.count > lanes {
    invariant is_tree(levels) and levels[0] == leaves

    levels.push(levels[levels.size - 1].summary())
  }

  Origins { levels }
}

inline fn lanes_below(scores: Scores, limit: Int) -> Mask {
  claim every k in 0..lanes { rows.has(result, k) == (scores[k] < limit) }

  masks.bitmask_x16(k => scores[k] < limit)
}

inline fn lowest_lane(scores: Scores, among: Mask) -> Int {
  proved require among != 0, every k in 0..lanes { not rows.has(among, k) or scores[k] < unreached }
  claim rows.has(among, result)
  claim every k in 0..lanes { not rows.has(among, k) or scores[result] <= scores[k] }

  var lowest = 0, score = unreached, left = u64(among)
  while left != 0 {
    invariant left & u64(among) == left
    invariant (left == among and score == unreached)
      or (rows.has(among, lowest) and score == scores[lowest])

    k = left.trailing_zeros()

    (lowest, score) = (if scores[k] < score { k } else { lowest }, min(score, scores[k]))
    left &= left - 1
  }

  lowest
}

// Looks under one block for an origin that beats `best`, starting with the most promising lane.
simd fn Origins.visit(
  self,
  depth: Size,
  at: Size,
  scorer: Scorer,
  target: Target,
  edit best: Origin,
) {
  proved require @has_room(scorer), scorer.is_aimed(target, target.pitches)
  proved require depth < @levels.size, at * lanes < @levels[depth].lows.count
  claim best.score == old best.score
    or (best.score < old best.score and best.score.abs() <= @reach() + scorer.most())
  claim every leaf in 0..@levels[0].lows.count {
    node_of(leaf, depth) / lanes != at or @is_beaten(leaf, scorer, target.pitches, best.score)
  }

  level = @levels[depth]
  (lows, highs) = (level.lows.block(at), level.highs.block(at))
  var scores = level.scores[at], open = level.lows.used_lanes(at)
  proof under_nodes(@levels, depth)
  prove every k in 0..lanes {
    scores[k] == level.score(at * lanes + k) and scores[k].abs() <= @reach()
  }

  open &= scorer.add_leaps(edit scores, target, lows, highs)

  if depth == 0 {
    prove every k in 0..lanes { moves.splits(scorer, target, rows.lane(lows, k)) } by {
      moves.one_voicing(scorer, target, rows.lane(lows, k))
    }

    prove every k in 0..lanes { rows.lane(highs, k) == rows.lane(lows, k) }

    // Without a reward, parallels can only make a lane worse.
    if not target.has_rewards and open & lanes_below(scores, best.score) == 0 {
      prove every k in 0..lanes {
        at * lanes + k >= level.lows.count
          or @is_beaten(at * lanes + k, scorer, target.pitches, best.score)
      }

      return
    }

    open &= target.add_parallels(edit scores, lows)
    open &= lanes_below(scores, best.score)
    if open != 0 {
      k = lowest_lane(scores, open)
      best = Origin { voicing: at * lanes + k, score: scores[k] }
    }

    prove every k in 0..lanes {
      at * lanes + k >= level.lows.count
        or @is_beaten(at * lanes + k, scorer, target.pitches, best.score)
    }

    prove every leaf in 0..level.lows.count {
      leaf / lanes != at
        or @is_beaten(at * lanes + leaf % lanes, scorer, target.pitches, best.score)
    }

    return
  }

  if target.has_rewards { target.add_possible_rewards(edit scores, lows, highs) }
  prove every leaf in 0..@levels[0].lows.count {
    if node_of(leaf, depth) / lanes == at
        and scorer.allows(@levels[0].lows.at(leaf), target.pitches) {
      rows.has(open, node_of(leaf, depth) % lanes)
        and @is_beaten(leaf, scorer, target.pitches, scores[node_of(leaf, depth) % lanes])
    }
  } by {
    spec k = node_of(leaf, depth) % lanes
    prove at * lanes + k == node_of(leaf, depth) and at * lanes + k < level.lows.count
    moves.bounds_hold(scorer, target, rows.lane(lows, k), rows.lane(highs, k))
    prove moves.is_between(rows.lane(lows, k), @levels[0].lows.at(leaf), rows.lane(highs, k))
  }

  loop {
    invariant every k in 0..lanes { not rows.has(open, k) or at * lanes + k < level.lows.count }
    invariant best.score == old best.score
      or (best.score < old best.score and best.score.abs() <= @reach() + scorer.most())
    invariant every leaf in 0..@levels[0].lows.count {
      node_of(leaf, depth) / lanes != at
        or rows.has(open, node_of(leaf, depth) % lanes)
        or @is_beaten(leaf, scorer, target.pitches, best.score)
    }

    open &= lanes_below(scores, best.score)

    if open == 0 { return }
    k = lowest_lane(scores, open)

    open &= ~(u16(1) << k)
    @visit(depth - 1, at * lanes + k, scorer, target, edit best)
  }
}

// Finds the best origin for each of the targets from `first` on, or none if every move is
// forbidden.
pub simd fn Origins.find(
  self,
  scorer: Scorer,
  targets: Voicings,
  first: Size,
  edit found: [Origin?],
) {
  proved require @has_room(scorer), targets.parts == scorer.leaps.size
  claim every at, origin in found { @is_best(origin, scorer, targets.at(first + at)) }

  var target = Target.new()
  for at, edit origin in found {
    scorer.aim(edit target, targets, first + at)
    var best = Origin { voicing: 0, score: unreached }
    @visit(@levels.size - 1, 0, scorer, target, edit best)
    proof under_nodes(@levels, @levels.size - 1)
    prove every leaf in 0..@levels[0].lows.count {
      @is_beaten(leaf, scorer, target.pitches, best.score)
    }

    prove every leaf in 0..@levels[0].lows.count {
      not scorer.allows(@levels[0].lows.at(leaf), target.pitches) or best.score < unreached
    } by {
      moves.score_is_limited(scorer, @levels[0].lows.at(leaf), target.pitches)
    }

    origin = if best.score < unreached { best } else { none }
  }
}
