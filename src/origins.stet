// Finds the voicing of the previous chord that it's cheapest to come from.
//
// Trying every pair of voicings is too slow for a large choir, so the earlier ones are put in a
// tree. Each block of 16 is summed up by one lane of the level above: each part's lowest and
// highest pitch, and the best score. That gives a score that nothing in the block can beat, and the
// block is skipped if something as good has been found.
import masks
import ./moves { Moves, Scores, Target }
import ./rows { Mask, lanes }
import ./voicings { Voicings }

data Level { lows: Voicings, highs: Voicings, scores: List<Scores> }

// The first level has the voicings that have been reached, with the score of the best path to each.
// The last has a single block.
pub type Origins { levels: List<Level> }

// A voicing to come from, and the score of the path through it to the target.
pub data Origin { voicing: Size, score: Int }

// No real score is this high.
const unreached = Int.max_value()

fn in_blocks(scores: [Int]) -> List<Scores> {
  var blocks = List.filled(scores.size.ceil_div(lanes), [0; lanes])
  for at, score in scores { blocks[at / lanes][at % lanes] = score }
  blocks
}

fn least<T: Ordered + Plain>(used: [T]) -> T { used.min() else panic("a block isn't empty") }
fn most<T: Ordered + Plain>(used: [T]) -> T { used.max() else panic("a block isn't empty") }

// The level above this one.
simd fn Level.summary(self) -> Level {
  parts = @lows.parts
  var lows = Voicings.new(parts), highs = Voicings.new(parts), scores = List<Int>()
  var bounds = List.filled(parts, [u8(0); lanes])
  for at in 0..@lows.block_count() {
    used = @lows.used_lanes(at).count_ones()
    for part, row in @lows.block(at) { bounds[part] = [least(row[..used]); lanes] }
    lows.append(bounds, rows.first_lanes(1))
    for part, row in @highs.block(at) { bounds[part] = [most(row[..used]); lanes] }
    highs.append(bounds, rows.first_lanes(1))
    scores.push(least(@scores[at][..used]))
  }

  Level { lows, highs, scores: in_blocks(scores) }
}

pub fn Origins.new(reached: Voicings, scores: [Int]) -> Origins {
  require scores.size == reached.count, reached.count > 0

  var levels: List<Level> = [Level { lows: reached, highs: reached, scores: in_blocks(scores) }]
  while levels[levels.size - 1].lows.count > lanes {
    levels.push(levels[levels.size - 1].summary())
  }

  Origins { levels }
}

inline fn lanes_below(scores: Scores, limit: Int) -> Mask {
  masks.bitmask_x16(k => scores[k] < limit)
}

inline fn lowest_lane(scores: Scores, among: Mask) -> Int {
  var lowest = 0, score = unreached
  rows.each_lane(among, k => {
    (lowest, score) = (if scores[k] < score { k } else { lowest }, min(score, scores[k]))
  })

  lowest
}

// Looks under one block for an origin that beats `best`, starting with the most promising lane.
simd fn Origins.visit(
  self,
  depth: Size,
  at: Size,
  prices: Moves,
  target: Target,
  edit best: Origin,
) {
  level = @levels[depth]
  (lows, highs) = (level.lows.block(at), level.highs.block(at))
  var scores = level.scores[at], open = level.lows.used_lanes(at)
  open &= prices.add_leaps(edit scores, target, lows, highs)

  if depth == 0 {
    // Without a reward, parallels can only make a lane worse.
    if not target.has_rewards and open & lanes_below(scores, best.score) == 0 { return }
    open &= target.add_parallels(edit scores, lows)
    open &= lanes_below(scores, best.score)
    if open != 0 {
      k = lowest_lane(scores, open)
      best = Origin { voicing: at * lanes + k, score: scores[k] }
    }

    return
  }

  if target.has_rewards { target.add_possible_rewards(edit scores, lows, highs) }
  loop {
    open &= lanes_below(scores, best.score)
    if open == 0 { return }
    k = lowest_lane(scores, open)
    open &= ~(u16(1) << k)
    @visit(depth - 1, at * lanes + k, prices, target, edit best)
  }
}

// Finds the best origin for each of the targets from `first` on, or none if every move is
// forbidden.
pub simd fn Origins.find(
  self,
  prices: Moves,
  targets: Voicings,
  first: Size,
  edit found: [Origin?],
) {
  var target = Target.new()
  for at, edit origin in found {
    prices.aim(edit target, targets, first + at)
    var best = Origin { voicing: 0, score: unreached }
    @visit(@levels.size - 1, 0, prices, target, edit best)
    origin = if best.score < unreached { best } else { none }
  }
}
