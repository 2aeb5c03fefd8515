// Applies the rules about single voicings: compacts away the forbidden ones, and prices the rest.
import masks
import ./chords { Chord }
import ./networks { Network }
import ./notes { PitchClass }
import ./rows { Mask, Row, lanes }
import ./rules { Gaps, Rule, Spacing }
import ./voicings { Voicings }

// Voicings, with what the rules on spacing charge for each.
pub data Survivors { voicings: Voicings, prices: List<Int> }

type Counts = [u32; lanes]

// Adds how far each lane of `value` is above that of `limit`.
inline fn add_excess(edit counts: Counts, value: Row, limit: Row) {
  for k in 0..lanes { counts[k] += u32(value[k].saturating_sub(limit[k])) }
}

inline fn distance(lower: Row, higher: Row) -> Row {
  var semitones = [u8(0); lanes]
  for k in 0..lanes { semitones[k] = higher[k] - lower[k] }
  semitones
}

// The position, among the sorted pitches, of the pitch above the first gap that counts.
pub table first_gap(gaps: Gaps) -> Size {
  :every_gap  => 1
  :upper_gaps => 2
}

// `block` has the parts in their own order, and `sorted` has the same pitches from the lowest up.
inline fn count(spacing: Spacing, chord: Chord, block: [Row], sorted: [Row]) -> Counts {
  var counts = [u32(0); lanes]
  match spacing {
    :gaps_over(gaps, limit) => for at in first_gap(gaps)..sorted.size {
      add_excess(edit counts, distance(sorted[at - 1], sorted[at]), [limit; lanes])
    }
    :gaps_under(gaps, limit) => for at in first_gap(gaps)..sorted.size {
      add_excess(edit counts, [limit; lanes], distance(sorted[at - 1], sorted[at]))
    }
    :spread_over(limit) =>
      add_excess(edit counts, distance(sorted[0], sorted[sorted.size - 1]), [limit; lanes])
    :crossing => for part in 1..block.size {
      (above, below) = (block[part - 1], block[part])
      for k in 0..lanes { counts[k] += u32(below[k] > above[k]) }
    }
    :inversions => if chord.bass is none {
      (lowest, root) = (sorted[0], chord.root().class())
      for k in 0..lanes { counts[k] = u32(rows.mod_12(lowest[k]) != root) }
    }
  }

  counts
}

inline fn lanes_of_class(pitches: Row, class: PitchClass) -> Mask {
  masks.bitmask_x16(k => rows.mod_12(pitches[k]) == class)
}

// This also drops the voicings of a slash chord that don't have its bass note at the bottom.
pub simd fn sift(candidates: Voicings, chord: Chord, preferences: [Rule]) -> Survivors {
  network = Network.new(candidates.parts)
  var sorted = List.filled(candidates.parts, [u8(0); lanes])
  var survivors = Survivors { voicings: Voicings.new(candidates.parts), prices: [] }

  for at in 0..candidates.block_count() {
    block = candidates.block(at)
    sorted.copy_from(block)
    network.sort(edit sorted)

    var keep = candidates.used_lanes(at), prices = [0; lanes]
    if chord.bass is some(bass) { keep &= lanes_of_class(sorted[0], bass.class()) }
    for rule in preferences {
      :spacing(spacing) = rule.feature else continue
      counts = count(spacing, chord, block, sorted)
      match rule.verdict {
        :forbid => keep &= masks.bitmask_x16(k => counts[k] == 0)
        :charge(points) => for k in 0..lanes { prices[k] += points * counts[k] }
      }
    }

    survivors.voicings.append(block, keep)
    rows.each_lane(keep, k => survivors.prices.push(prices[k]))
  }

  survivors
}
