// Counts what each rule finds in a finished path. It shares no code with the searches, so it checks
// their answer as well as explaining its cost.
import parallel
import ./chords { Chord }
import ./paths { Path }
import ./rules { Gaps, Interval, Spacing }
import ./songs { Song }

inline fn excess(value: Int, limit: Int) -> Int { max(value - limit, 0) }

inline fn sum_over_gaps(sorted: [u8], gaps: Gaps, count: fn(Int) -> Int) -> Int {
  var total = 0
  for at in 1..sorted.size {
    if at > 1 or gaps is :every_gap { total += count(sorted[at] - sorted[at - 1]) }
  }

  total
}

fn count_crossings(pitches: [u8]) -> Int {
  var found = 0
  for at in 1..pitches.size { found += Int(pitches[at] > pitches[at - 1]) }
  found
}

fn count_spacing(spacing: Spacing, chord: Chord, pitches: [u8], sorted: [u8]) -> Int {
  match spacing {
    :gaps_over(gaps, limit) => sum_over_gaps(sorted, gaps, size => excess(size, limit))
    :gaps_under(gaps, limit) => sum_over_gaps(sorted, gaps, size => excess(limit, size))
    :spread_over(limit) => excess(sorted[sorted.size - 1] - sorted[0], limit)
    :crossing => count_crossings(pitches)
    :inversions => Int(chord.bass is none and sorted[0] % 12 != chord.root().class())
  }
}

// Each voicing is looked at once, however often it's sung.
fn add_spacing(edit counts: [Int], song: Song, path: Path) {
  var times = List.filled(path.voicings.size, 0), sorted = List<u8>()
  for step in path.steps { times[step] += 1 }

  for at, voicing in path.voicings {
    if times[at] == 0 { continue }
    sorted.clear()
    sorted.extend(voicing.pitches)
    sorted.sort()
    chord = song.kinds[voicing.kind].chord
    for index, rule in song.rules {
      :spacing(spacing) = rule.feature else continue
      counts[index] += times[at] * count_spacing(spacing, chord, voicing.pitches, sorted)
    }
  }
}

// Moves are counted a stretch at a time, in each part's own line of pitches.
const stretch_size = 4096

inline fn distance(a: u8, b: u8) -> u8 { max(a, b) - min(a, b) }

simd fn count_leaps(limit: u8, line: [u8]) -> Int {
  require line.size <= stretch_size + 1

  var total: u32 = 0
  for at in 1..line.size {
    total = total +% u32(distance(line[at - 1], line[at]).saturating_sub(limit))
  }

  total
}

simd fn count_parallels(interval: Interval, first: [u8], second: [u8]) -> Int {
  require first.size == second.size, first.size <= stretch_size + 1

  (smallest, largest) = (interval.smallest, interval.largest)
  var total: u16 = 0
  for at in 1..first.size {
    before = distance(first[at - 1], second[at - 1]) % 12
    after = distance(first[at], second[at]) % 12
    both_rise = (first[at - 1] < first[at]) & (second[at - 1] < second[at])
    both_fall = (first[at - 1] > first[at]) & (second[at - 1] > second[at])
    is_kept = (smallest <= min(before, after)) & (max(before, after) <= largest)
    total = total +% u16((both_rise | both_fall) & is_kept)
  }

  total
}

// `by_part` has each part's pitch in each of the path's voicings.
fn count_moves(song: Song, by_part: [List<u8>], steps: [u32]) -> List<Int> {
  lines = by_part.map(pitches => steps.map(step => pitches[step]))
  song.rules.map(rule => match rule.feature {
    :spacing(_) => 0
    :leaps_over(limit, parts) => parts.sum(part => count_leaps(limit, lines[part]))
    :parallel(interval, parts) => {
      var found = 0
      for at, a in parts {
        found += parts[..at].sum(b => count_parallels(interval, lines[a], lines[b]))
      }

      found
    }
  })
}

// Returns a count for each of the song's rules.
pub fn count(song: Song, path: Path) -> List<Int> {
  by_part =
    List.filled_by(song.parts.size, part => path.voicings.map(voicing => voicing.pitches[part]))
  stretches = parallel.filled_by(
    path.steps.size.ceil_div(stretch_size),
    at => count_moves(song, by_part, path.steps[at * stretch_size..].first_items(stretch_size + 1)),
  )

  var counts = List.filled_by(song.rules.size, rule => stretches.sum(found => found[rule]))
  add_spacing(edit counts, song, path)
  counts
}
