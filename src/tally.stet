// Counts what a rule finds in a finished path, one note at a time. It shares no code with the
// vector search, so it checks the search's answer as well as explaining its cost.
import ./chords { Chord }
import ./rules { Feature, Gaps, Interval, Spacing }
import ./songs { Song }

fn gap_sizes(sorted: [u8], gaps: Gaps) -> List<Int> {
  var sizes = List<Int>()
  for at in 1..sorted.size {
    if at > 1 or gaps is :every_gap { sizes.push(sorted[at] - sorted[at - 1]) }
  }

  sizes
}

fn excess(value: Int, limit: Int) -> Int { max(value - limit, 0) }

fn count_spacing(spacing: Spacing, chord: Chord, pitches: [u8]) -> Int {
  sorted = pitches.sorted()
  match spacing {
    :gaps_over(gaps, limit) => gap_sizes(sorted, gaps).sum(size => excess(size, limit))
    :gaps_under(gaps, limit) => gap_sizes(sorted, gaps).sum(size => excess(limit, size))
    :spread_over(limit) => excess(sorted[sorted.size - 1] - sorted[0], limit)
    :crossing => List.filled_by(pitches.size - 1, at => Int(pitches[at + 1] > pitches[at])).sum()
    :inversions => Int(chord.bass is none and sorted[0] % 12 != chord.root().class())
  }
}

fn is_interval(interval: Interval, a: Int, b: Int) -> Bool {
  interval.smallest <= (a - b).abs() % 12 <= interval.largest
}

fn count_parallels(interval: Interval, parts: [Size], from: [u8], to: [u8]) -> Int {
  var found = 0
  for at, a in parts {
    found += parts[..at].count(
      b => (Int(to[a]) - from[a]) * (Int(to[b]) - from[b]) > 0
        and is_interval(interval, from[a], from[b])
        and is_interval(interval, to[a], to[b])
    )
  }

  found
}

pub fn count(feature: Feature, song: Song, voicings: [List<u8>]) -> Int {
  var total = 0
  for at, to in voicings {
    total += match feature {
      :spacing(spacing) => count_spacing(spacing, song.beat(at).chord, to)
      :leaps_over(limit, parts) if at > 0 =>
        parts.sum(part => excess((Int(to[part]) - voicings[at - 1][part]).abs(), limit))
      :parallel(interval, parts) if at > 0 => count_parallels(interval, parts, voicings[at - 1], to)
      :leaps_over(_, _) | :parallel(_, _) => 0  // Nothing moves into the first chord.
    }
  }

  total
}
