// Applies the rules about single voicings: compacts away the forbidden ones, and prices the rest.
part proofs/spacing

import masks
import ./chords { Chord }
import ./meaning
import ./networks { Network }
import ./notes { PitchClass }
import ./rows { Mask, Row, lanes }
import ./rules { Feature, Gaps, Rule, Spacing }
import ./voicings { Voicings }

// Voicings, with what the rules charge for each.
pub data Survivors { voicings: Voicings, prices: List<Int> }

spec fn is_kept(preferences: [Rule], chord: Chord, voicing: [u8]) -> Bool {
  meaning.has_its_bass(chord, voicing) and meaning.is_allowed(preferences, chord, voicing)
}

// The voicing is there at its true price, unless it's ruled out.
pub spec fn has_survived(all: Survivors, preferences: [Rule], chord: Chord, voicing: [u8]) -> Bool {
  not is_kept(preferences, chord, voicing) or any index, price in all.prices {
    all.voicings.at(index) == voicing and price == meaning.price(preferences, chord, voicing)
  }
}

// No voicing is charged or rewarded more than this.
pub spec fn dearest(preferences: [Rule], parts: Int) -> Int {
  127 * parts * preferences.sum(rule => match rule.feature {
    :spacing(_) | :missing(_) | :doubled(_) => meaning.points_of(rule).abs()
    :leaps_over(_, _) | :parallel(_, _) => 0
  })
}

type Counts = [u32; lanes]

// Adds how far each lane of `value` is above that of `limit`.
inline fn add_excess(edit counts: Counts, value: Row, limit: Row) {
  claim every k in 0..lanes {
    counts[k] == (old counts)[k] + meaning.excess(value[k], limit[k])
  }

  for k in 0..lanes { counts[k] += u32(value[k].saturating_sub(limit[k])) }
}

inline fn distance(lower: Row, higher: Row) -> Row {
  claim every k in 0..lanes { result[k] == higher[k] - lower[k] }

  var semitones = [u8(0); lanes]
  for k in 0..lanes { semitones[k] = higher[k] - lower[k] }
  semitones
}

// How many parts sing a class, in each lane.
inline fn count_singers(block: [Row], class: PitchClass) -> Counts {
  proved require rows.are_pitches(block)
  claim every k in 0..lanes { result[k] == meaning.singers(rows.lane(block, k), class) }

  var singers = [u32(0); lanes]
  for row in block {
    for k in 0..lanes { singers[k] += u32(rows.mod_12(row[k]) == class) }
  }

  singers
}

// The position, among the sorted pitches, of the pitch above the first gap that counts.
pub table first_gap(gaps: Gaps) -> Size {
  :every_gap  => 1
  :upper_gaps => 2
}

// `block` has the parts in their own order, and `sorted` has the same pitches from the lowest up.
inline fn count_spacing(spacing: Spacing, chord: Chord, block: [Row], sorted: [Row]) -> Counts {
  proved require rows.are_pitches(block), is_sorting(block, sorted)
  claim every k in 0..lanes {
    result[k] == meaning.spacing_count(spacing, chord, rows.lane(block, k))
  }

  var counts = [u32(0); lanes]
  match spacing {
    :gaps_over(gaps, limit) => for at in first_gap(gaps)..sorted.size {
      invariant every k in 0..lanes {
        counts[k] == meaning.counted_gaps(gaps, at)
          .sum(done => meaning.excess(meaning.gap(rows.lane(sorted, k), done), limit))
      }

      add_excess(edit counts, distance(sorted[at - 1], sorted[at]), [limit; lanes])
    }
    :gaps_under(gaps, limit) => for at in first_gap(gaps)..sorted.size {
      invariant every k in 0..lanes {
        counts[k] == meaning.counted_gaps(gaps, at)
          .sum(done => meaning.excess(limit, meaning.gap(rows.lane(sorted, k), done)))
      }

      add_excess(edit counts, [limit; lanes], distance(sorted[at - 1], sorted[at]))
    }
    :spread_over(limit) =>
      add_excess(edit counts, distance(sorted[0], sorted[sorted.size - 1]), [limit; lanes])
    :crossing => for part in 1..block.size {
      invariant every k in 0..lanes {
        counts[k] == range_list(1, part).count(
          done => meaning.pitch_of(rows.lane(block, k), done)
            > meaning.pitch_of(rows.lane(block, k), done - 1)
        )
      }

      (above, below) = (block[part - 1], block[part])
      for k in 0..lanes { counts[k] += u32(below[k] > above[k]) }
    }
    :inversions => if chord.bass is none {
      (lowest, root) = (sorted[0], chord.root().class())
      for k in 0..lanes { counts[k] = u32(rows.mod_12(lowest[k]) != root) }
    }
  }

  counts
}

inline fn count(feature: Feature, chord: Chord, block: [Row], sorted: [Row]) -> Counts {
  proved require rows.are_pitches(block), is_sorting(block, sorted)
  claim every k in 0..lanes {
    result[k] == meaning.voicing_count(feature, chord, rows.lane(block, k))
  }

  var counts = [u32(0); lanes]
  match feature {
    :spacing(spacing) => counts = count_spacing(spacing, chord, block, sorted)
    :missing(selector) => for tone in chord.tones {
      if not chord.selects(selector, tone) { continue }
      singers = count_singers(block, tone.class())
      for k in 0..lanes { counts[k] += u32(singers[k] == 0) }
    }
    :doubled(selector) => for tone in chord.tones {
      if not chord.selects(selector, tone) { continue }
      singers = count_singers(block, tone.class())
      for k in 0..lanes { counts[k] += singers[k].saturating_sub(1) }
    }
    :leaps_over(_, _) | :parallel(_, _) => {}
  }

  counts
}

inline fn lanes_of_class(pitches: Row, class: PitchClass) -> Mask {
  masks.bitmask_x16(k => rows.mod_12(pitches[k]) == class)
}

// The network isn't proved to sort, so that's checked here.
inline fn sort_into(network: Network, block: [Row], edit sorted: [Row]) {
  proved require rows.are_pitches(block)
  claim is_sorting(block, sorted)

  sorted.copy_from(block)
  network.sort(edit sorted)
  for at in 1..sorted.size {
    invariant every k in 0..lanes {
      every done in 1..at { sorted[done - 1][k] <= sorted[done][k] }
    }

    (lower, higher) = (sorted[at - 1], sorted[at])
    if masks.bitmask_x16(k => lower[k] > higher[k]) != 0 { panic("the network didn't sort") }
  }
}

// Returns the lanes that no rule forbids, and each lane's price.
inline fn judge(
  block: [Row],
  sorted: [Row],
  chord: Chord,
  preferences: [Rule],
) -> (Mask, [Int; lanes]) {
  proved require rows.are_pitches(block), is_sorting(block, sorted)
  claim every k in 0..lanes {
    rows.has(result.0, k) == is_kept(preferences, chord, rows.lane(block, k))
  }

  claim every k in 0..lanes {
    result.1[k] == meaning.price(preferences, chord, rows.lane(block, k))
  }

  var keep: Mask = 0xffff, prices = [0; lanes]
  if chord.bass is some(bass) { keep = lanes_of_class(sorted[0], bass.class()) }
  prove every k in 0..lanes {
    rows.has(keep, k) == meaning.has_its_bass(chord, rows.lane(block, k))
  } by {
    prove chord.bass is none or rows.lane(sorted, k)[0] == sorted[0][k]
  }

  for at, rule in preferences {
    invariant every k in 0..lanes {
      rows.has(keep, k) == is_kept(preferences[..at], chord, rows.lane(block, k))
    }

    invariant every k in 0..lanes {
      prices[k] == meaning.price(preferences[..at], chord, rows.lane(block, k))
    }

    if rule.feature is :leaps_over(_, _) | :parallel(_, _) { continue }
    counts = count(rule.feature, chord, block, sorted)
    match rule.verdict {
      :forbid => keep &= masks.bitmask_x16(k => counts[k] == 0)
      :charge(points) => for k in 0..lanes { prices[k] += points * counts[k] }
      :allow => {}
    }
  }

  (keep, prices)
}

inline fn push_kept(edit all: List<Int>, prices: [Int; lanes], keep: Mask) {
  claim all.size == (old all).size + keep.count_ones() and (old all).is_prefix_of(all)
  claim every k in 0..lanes {
    not rows.has(keep, k) or all.get((old all).size + rows.rank(keep, k)) == prices[k]
  }

  claim every at in (old all).size..all.size { prices.has(all[at]) }

  proof rows.ranks_count_up(keep)
  for k, price in prices {
    invariant all.size == (old all).size + rows.rank(keep, k) and (old all).is_prefix_of(all)

    if (keep >> k) & 1 == 1 { all.push(price) }
  }
}

// This also drops the voicings of a slash chord that don't have its bass note at the bottom.
pub simd fn sift(candidates: Voicings, chord: Chord, preferences: [Rule]) -> Survivors {
  require candidates.parts > 0
  claim result.voicings.parts == candidates.parts and result.prices.size == result.voicings.count
  claim every index in 0..candidates.count {
    has_survived(result, preferences, chord, candidates.at(index))
  }

  claim every price in result.prices { price.abs() <= dearest(preferences, candidates.parts) }

  network = Network.new(candidates.parts)
  var sorted = List.filled(candidates.parts, [u8(0); lanes])
  var survivors = Survivors { voicings: Voicings.new(candidates.parts), prices: [] }

  for at in 0..candidates.block_count() {
    invariant survivors.voicings.parts == candidates.parts
      and survivors.prices.size == survivors.voicings.count
    invariant every index in 0..min(at * lanes, candidates.count) {
      has_survived(survivors, preferences, chord, candidates.at(index))
    }

    block = candidates.block(at)
    sort_into(network, block, edit sorted)
    (allowed, prices) = judge(block, sorted, chord, preferences)
    prove every k in 0..lanes { prices[k].abs() <= dearest(preferences, candidates.parts) } by {
      price_is_limited(preferences, chord, candidates.at(at * lanes + k))
    }

    keep = allowed & candidates.used_lanes(at)
    survivors.voicings.append(block, keep)
    push_kept(edit survivors.prices, prices, keep)

    prove every k in 0..min(lanes, candidates.count - at * lanes) {
      has_survived(survivors, preferences, chord, candidates.at(at * lanes + k))
    }
  }

  survivors
}
