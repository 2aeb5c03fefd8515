// The true cost of one move of a large choir's, with a lane for each part or pair of parts.
import masks
import ./halves { Wide, span }
import ./rows { Row, lanes }
import ./rules { Verdict }
import ./songs { Song }

// A voicing is a Row, with zeros after its last part.
pub const most_parts = lanes

// `limits` is 255 for any part that the rule isn't for.
data LeapRule { limits: Row, verdict: Verdict }

data ParallelRule { smallest: u8, largest: u8, pairs: u64, verdict: Verdict }

// Up to 64 pairs of parts, and the rules that are for some of them.
data PairBlock { firsts: Wide, seconds: Wide, rules: List<ParallelRule> }

pub type Judge { leaps: List<LeapRule>, blocks: List<PairBlock> }

pub fn Judge.new(song: Song) -> Judge {
  require song.parts.size <= most_parts

  var pairs = List<(Size, Size)>(), leaps = List<LeapRule>()
  for second in 0..song.parts.size {
    for first in 0..second { pairs.push((first, second)) }
  }

  var blocks = pairs.chunks(span).map(own => {
    var block = PairBlock { firsts: [0; span], seconds: [0; span], rules: [] }
    for k, (first, second) in own {
      (block.firsts[k], block.seconds[k]) = (u8(first), u8(second))
    }

    block
  })

  for rule in song.rules {
    match rule.feature {
      :spacing(_) | :missing(_) | :doubled(_) => {}
      :leaps_over(limit, parts) => {
        var limits = [u8(255); lanes]
        for part in parts { limits[part] = limit }
        leaps.push(LeapRule { limits, verdict: rule.verdict })
      }
      :parallel(interval, parts) => for at, edit block in blocks {
        var named: u64 = 0
        for k, (first, second) in pairs.chunk_up_to(at, span) {
          named |= u64(parts.has(first) and parts.has(second)) << k
        }

        block.rules.push(ParallelRule {
          smallest: interval.smallest,
          largest: interval.largest,
          pairs: named,
          verdict: rule.verdict,
        })
      }
    }
  }

  Judge { leaps, blocks }
}

inline fn distance(a: u8, b: u8) -> u8 { max(a, b) - min(a, b) }

inline fn total_over(sizes: Row, limits: Row) -> Int {
  claim result
    == range_list(0, lanes).sum(k => max((sizes.get(k) else 0) - (limits.get(k) else 0), 0))

  var total: u16 = 0
  for k in 0..lanes { total = total +% u16(sizes[k].saturating_sub(limits[k])) }

  total
}

inline fn spread_out(pitches: Row, parts: Wide) -> Wide {
  var out = [u8(0); span]
  for k in 0..span { out[k] = pitches[Int(parts[k] & 15)] }
  out
}

// Returns the move's cost and movement, or none if it's forbidden.
pub inline fn Judge.assess(self, from: Row, to: Row) -> (Int, Int)? {
  var sizes = [u8(0); lanes], cost = 0, is_forbidden = false
  for k in 0..lanes { sizes[k] = distance(from[k], to[k]) }

  for rule in @leaps {
    count = total_over(sizes, rule.limits)
    match rule.verdict {
      :forbid => is_forbidden = is_forbidden | (count > 0)
      :charge(points) => cost += points * count
      :allow => {}
    }
  }

  for block in @blocks {
    (a, b) = (spread_out(from, block.firsts), spread_out(from, block.seconds))
    (next_a, next_b) = (spread_out(to, block.firsts), spread_out(to, block.seconds))
    alike = masks.bitmask_x64(
      k => ((a[k] < next_a[k]) & (b[k] < next_b[k])) | ((a[k] > next_a[k]) & (b[k] > next_b[k]))
    )

    var narrower = [u8(0); span], wider = [u8(0); span]
    for k in 0..span {
      before = rows.mod_12(distance(a[k], b[k]))
      after = rows.mod_12(distance(next_a[k], next_b[k]))
      (narrower[k], wider[k]) = (min(before, after), max(before, after))
    }

    for rule in block.rules {
      kept = masks.bitmask_x64(k => (narrower[k] >= rule.smallest) & (wider[k] <= rule.largest))
      count = (alike & kept & rule.pairs).count_ones()
      match rule.verdict {
        :forbid => is_forbidden = is_forbidden | (count > 0)
        :charge(points) => cost += points * count
        :allow => {}
      }
    }
  }

  if is_forbidden { none } else { (cost, total_over(sizes, [0; lanes])) }
}
