// Finds the voicing of the previous chord that it's cheapest to come from.
import ./moves { Moves, Scores, Target }
import ./rows { lanes }
import ./voicings { Voicings }

// The voicings that have been reached, with the score of the best path to each.
pub type Origins { voicings: read Voicings, scores: List<Scores> }

// A voicing to come from, and the score of the path through it to the target.
pub data Origin { voicing: Size, score: Int }

pub fn Origins.new(reached: Voicings, scores: [Int]) -> Origins {
  require scores.size == reached.count

  var blocks = List.filled(reached.block_count(), [0; lanes])
  for voicing, score in scores { blocks[voicing / lanes][voicing % lanes] = score }
  Origins { voicings: reached, scores: blocks }
}

inline fn Origins.try_block(self, at: Size, prices: Moves, target: Target, edit best: Origin?) {
  block = @voicings.block(at)
  var scores = @scores[at], allowed = @voicings.used_lanes(at)
  allowed &= prices.add_leaps(edit scores, target, block)
  allowed &= target.add_parallels(edit scores, block)
  rows.each_lane(allowed, k => {
    if best is some(origin) and origin.score <= scores[k] { return }
    best = Origin { voicing: at * lanes + k, score: scores[k] }
  })
}

// Finds the best origin for each of the targets from `first` on, or none if every move is
// forbidden.
pub simd fn Origins.find(
  self,
  prices: Moves,
  targets: Voicings,
  first: Size,
  edit found: [Origin?],
) {
  var target = Target.new()
  for at, edit best in found {
    prices.aim(edit target, targets, first + at)
    for block in 0..@voicings.block_count() { @try_block(block, prices, target, edit best) }
  }
}
