// Counts what each rule finds in a finished path. It shares no code with the searches, so it checks
// their answer as well as explaining its cost.
part proofs/tally

import parallel
import ./chords { Chord }
import ./meaning
import ./notes { Note }
import ./paths { Path }
import ./rules { Feature, Gaps, Interval, Semitones, Spacing }
import ./songs { Song }

inline fn excess(value: Int, limit: Int) -> Int { max(value - limit, 0) }

inline fn sum_over_gaps(sorted: [u8], gaps: Gaps, count: fn(Int) -> Int) -> Int {
  first = if gaps is :every_gap { 1 } else { 2 }
  var total = 0
  for at in first..sorted.size {
    invariant total == range_list(first, at).sum(i => count(meaning.gap(sorted, i)))

    total += count(sorted[at] - sorted[at - 1])
  }

  total
}

fn count_crossings(pitches: [u8]) -> Int {
  claim result == range_list(1, pitches.size)
    .count(at => meaning.pitch_of(pitches, at) > meaning.pitch_of(pitches, at - 1))

  var found = 0
  for at in 1..pitches.size { found += Int(pitches[at] > pitches[at - 1]) }
  found
}

fn count_singers(pitches: [u8], tone: Note) -> Int {
  claim result == meaning.singers(pitches, meaning.class_of(tone))

  pitches.count(pitch => pitch % 12 == tone.class())
}

fn count_spacing(spacing: Spacing, chord: Chord, pitches: [u8], sorted: [u8]) -> Int {
  proved require sorted == pitches.sorted()
  claim result == meaning.spacing_count(spacing, chord, pitches)

  match spacing {
    :gaps_over(gaps, limit) => sum_over_gaps(sorted, gaps, size => excess(size, limit))
    :gaps_under(gaps, limit) => sum_over_gaps(sorted, gaps, size => excess(limit, size))
    :spread_over(limit) => excess(sorted[sorted.size - 1] - sorted[0], limit)
    :crossing => count_crossings(pitches)
    :inversions => Int(chord.bass is none and sorted[0] % 12 != chord.root().class())
  }
}

fn count_voicing(feature: Feature, chord: Chord, pitches: [u8], sorted: [u8]) -> Int {
  proved require sorted == pitches.sorted()
  claim result == meaning.voicing_count(feature, chord, pitches)

  match feature {
    :spacing(spacing) => count_spacing(spacing, chord, pitches, sorted)
    :missing(selector) => chord.tones.sum(
      tone => Int(chord.selects(selector, tone) and count_singers(pitches, tone) == 0)
    )
    :doubled(selector) => chord.tones.sum(tone => if chord.selects(selector, tone) {
      excess(count_singers(pitches, tone), 1)
    } else {
      0
    })
    :leaps_over(_, _) | :parallel(_, _) => 0
  }
}

// Each voicing is looked at once, however often it's sung.
fn count_voicings(song: Song, path: Path, features: [Feature]) -> List<Int> {
  claim result.size == features.size
  claim every index, feature in features {
    result[index] == path.steps.sum(step => count_of(song, path, feature, step))
  }

  var times = List.filled(path.voicings.size, 0), sorted = List<u8>()
  for done, step in path.steps {
    invariant every at, seen in times { seen == path.steps[..done].count(earlier => earlier == at) }

    times[step] += 1
  }

  var counts = List.filled(features.size, 0)
  for at, voicing in path.voicings {
    invariant every index, feature in features {
      counts[index] == count_below(song, path, feature, path.steps, at)
    }

    prove every feature in features {
      count_below(song, path, feature, path.steps, at + 1)
        == count_below(song, path, feature, path.steps, at)
          + times[at] * count_of(song, path, feature, at)
    } by {
      one_more_voicing(song, path, feature, path.steps, at)
    }

    if times[at] == 0 { continue }
    sorted.clear()
    sorted.extend(voicing.pitches)
    sorted.sort()
    chord = song.kinds[voicing.kind].chord
    for index, feature in features {
      counts[index] += times[at] * count_voicing(feature, chord, voicing.pitches, sorted)
    }
  }

  counts
}

// Moves are counted a stretch at a time, in each part's own line of pitches.
const stretch_size = 4096

inline fn distance(a: u8, b: u8) -> u8 { max(a, b) - min(a, b) }

simd fn count_leaps(limit: u8, line: [u8]) -> Int {
  require line.size <= stretch_size + 1
  claim result == leaps_in(limit, line, line.size)

  var total: u32 = 0
  for at in 1..line.size {
    total = total +% u32(distance(line[at - 1], line[at]).saturating_sub(limit))
  }

  total
}

simd fn count_parallels(interval: Interval, first: [u8], second: [u8]) -> Int {
  require first.size == second.size, first.size <= stretch_size + 1
  claim result == parallels_in(interval, first, second, first.size)

  (smallest, largest) = (interval.smallest, interval.largest)
  var total: u16 = 0
  for at in 1..first.size {
    before = distance(first[at - 1], second[at - 1]) % 12
    after = distance(first[at], second[at]) % 12
    both_rise = (first[at - 1] < first[at]) & (second[at - 1] < second[at])
    both_fall = (first[at - 1] > first[at]) & (second[at - 1] > second[at])
    is_kept = (smallest <= min(before, after)) & (max(before, after) <= largest)
    total = total +% u16((both_rise | both_fall) & is_kept)
  }

  total
}

// Each line has `size` pitches.
fn count_moves(feature: Feature, lines: [List<u8>], size: Size) -> Int {
  proved require every line in lines { line.size == size }
  claim result == moves_in(feature, lines, size)

  var found = 0
  match feature {
    :spacing(_) | :missing(_) | :doubled(_) => {}
    :leaps_over(limit, parts) => {
      for at, part in parts {
        invariant found == parts[..at].sum(p => leaps_in(limit, line_of(lines, p), size))

        found += count_leaps(limit, lines[part])
      }

      proof leaps_by_part(limit, parts, lines, size)
    }
    :parallel(interval, parts) => for at, a in parts {
      invariant found == moves_in(:parallel(interval, parts[..at]), lines, size)

      spec before = found
      for done, b in parts[..at] {
        invariant found
          == before + parts[..done].sum(
            p => parallels_in(interval, line_of(lines, a), line_of(lines, p), size)
          )

        found += count_parallels(interval, lines[a], lines[b])
      }

      proof parallels_by_pair(interval, parts[..at + 1], lines, size)
    }
  }

  found
}

// Counts the moves that start in one stretch. `by_part` has each part's pitch in each voicing.
fn count_stretch(path: Path, features: [Feature], by_part: [List<u8>], stretch: Size) -> List<Int> {
  proved require is_by_part(path, by_part)
  claim result.size == features.size
  claim every index, feature in features {
    result[index] == count_in_stretch(path, feature, stretch)
  }

  start = stretch * stretch_size
  steps = path.steps[start..].first_items(stretch_size + 1)
  lines = by_part.map(pitches => steps.map(step => pitches[step]))
  prove every feature in features {
    moves_in(feature, lines, steps.size) == count_in_stretch(path, feature, stretch)
  } by {
    same_moves(path, feature, lines, start, steps.size)
  }

  features.map(feature => count_moves(feature, lines, steps.size))
}

// Returns how often each feature is found.
pub fn count(song: Song, path: Path, features: [Feature]) -> List<Int> {
  proved require meaning.is_laid_out(song, path)
  claim result.size == features.size
  claim every index, feature in features {
    result[index] == meaning.total_count(song, path, feature)
  }

  by_part =
    List.filled_by(song.parts.size, part => path.voicings.map(voicing => voicing.pitches[part]))
  stretches = parallel.filled_by(
    path.steps.size.ceil_div(stretch_size),
    stretch => count_stretch(path, features, by_part, stretch),
  )

  var counts = count_voicings(song, path, features)
  for index, edit total in counts {
    proof all_voicings(song, path, features[index], path.steps.size)
    proof all_stretches(path, features[index], stretches, index)

    total += stretches.sum(found => found[index])
  }

  counts
}
