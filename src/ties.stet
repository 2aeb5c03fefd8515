// Chooses among origins that are equally good.
//
// The choice is whichever one origins.stet would meet first, so that a song gets the same result
// from every search. That puts a chord's reached voicings in a tree, in order, with 16 under each
// node. It tries a node's children from the lowest bound up, and then from left to right.
import ./rows { lanes }

// Takes the origins' positions among the reached voicings, in order, and returns the chosen one's
// index in `ranks`. `bound` is given the start and the end of a node's voicings, where the end may
// be past the last. It returns their best score, plus `Scorer.least_score` from their ranges.
pub fn first_met<E>(ranks: [Size], bound: fn(Size, Size) -> Int fails E) -> Size {
  var chosen: Size = 0
  for at in 1..ranks.size {
    // The two are told apart at the highest level where they're under different nodes.
    var size = 1
    while ranks[chosen] / (size * lanes) != ranks[at] / (size * lanes) { size *= lanes }
    if size == 1 { continue }

    (earlier, later) = (ranks[chosen] / size * size, ranks[at] / size * size)
    if bound(later, later + size) < bound(earlier, earlier + size) { chosen = at }
  }

  chosen
}
