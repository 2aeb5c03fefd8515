// Why counting by voicing, and by line and stretch, gives what counting beat by beat would.
part of tally

// What a rule counts in one of the path's voicings.
spec fn count_of(song: Song, path: Path, feature: Feature, index: Int) -> Int {
  voicing = path.voicings.get(index) else return 0
  beat = song.kinds.get(voicing.kind) else return 0
  meaning.voicing_count(feature, beat.chord, voicing.pitches)
}

// What it counts at those of `steps` that sing one of the first `end` voicings.
spec fn count_below(song: Song, path: Path, feature: Feature, steps: [u32], end: Int) -> Int {
  steps.sum(step => if step < end { count_of(song, path, feature, step) } else { 0 })
}

proof fn one_more_voicing(song: Song, path: Path, feature: Feature, steps: [u32], at: Int) {
  claim count_below(song, path, feature, steps, at + 1)
    == count_below(song, path, feature, steps, at)
      + steps.count(step => step == at) * count_of(song, path, feature, at)

  if steps.size > 0 {
    one_more_voicing(song, path, feature, steps[..steps.size - 1], at)
  }
}

proof fn all_voicings(song: Song, path: Path, feature: Feature, end: Int) {
  require meaning.is_laid_out(song, path), 0 <= end <= path.steps.size
  claim path.steps[..end].sum(step => count_of(song, path, feature, step))
    == range_list(0, end).sum(at => meaning.count_in(song, path, feature, at))

  if end > 0 { all_voicings(song, path, feature, end - 1) }
}

spec fn line_of(lines: [List<u8>], part: Int) -> [u8] { lines.get(part) else [] }

// Each line's pitch at one place.
spec fn column(lines: [List<u8>], at: Int) -> [u8] { lines.map(line => line.get(at) else 0) }

spec fn leaps_in(limit: Int, line: [u8], end: Int) -> Int {
  if end <= 1 { return 0 }
  size = (meaning.pitch_of(line, end - 1) - meaning.pitch_of(line, end - 2)).abs()
  leaps_in(limit, line, end - 1) + meaning.excess(size, limit)
}

spec fn parallel_at(interval: Interval, first: [u8], second: [u8], at: Int) -> Bool {
  from: [u8] = [first.get(at - 1) else 0, second.get(at - 1) else 0]
  to: [u8] = [first.get(at) else 0, second.get(at) else 0]
  meaning.is_parallel(interval, from, to, 0, 1)
}

spec fn parallels_in(interval: Interval, first: [u8], second: [u8], end: Int) -> Int {
  if end <= 1 { return 0 }
  parallels_in(interval, first, second, end - 1)
    + Int(parallel_at(interval, first, second, end - 1))
}

spec fn moves_in(feature: Feature, lines: [List<u8>], end: Int) -> Int {
  if end <= 1 { return 0 }
  moves_in(feature, lines, end - 1)
    + meaning.move_count(feature, column(lines, end - 2), column(lines, end - 1))
}

proof fn leaps_by_part(limit: Semitones, parts: List<Size>, lines: [List<u8>], end: Int) {
  claim parts.sum(part => leaps_in(limit, line_of(lines, part), end))
    == moves_in(:leaps_over(limit, parts), lines, end)

  if end > 1 { leaps_by_part(limit, parts, lines, end - 1) }
}

proof fn one_more_move(
  interval: Interval,
  part: Size,
  others: [Size],
  lines: [List<u8>],
  end: Int,
) {
  require end > 1
  claim others.sum(
    other => parallels_in(interval, line_of(lines, part), line_of(lines, other), end)
  )
    == others.sum(
      other => parallels_in(interval, line_of(lines, part), line_of(lines, other), end - 1)
    )
      + meaning.parallels_with(
        interval,
        column(lines, end - 2),
        column(lines, end - 1),
        part,
        others,
      )

  if others.last() is some(other) {
    one_more_move(interval, part, others[..others.size - 1], lines, end)
  }
}

proof fn parallels_by_pair(interval: Interval, parts: List<Size>, lines: [List<u8>], end: Int) {
  require parts.size > 0

  spec others = parts[..parts.size - 1]
  spec last = parts[parts.size - 1]
  claim moves_in(:parallel(interval, parts), lines, end)
    == moves_in(:parallel(interval, others), lines, end) + others.sum(
      other => parallels_in(interval, line_of(lines, last), line_of(lines, other), end)
    )

  if end > 1 {
    parallels_by_pair(interval, parts, lines, end - 1)
    one_more_move(interval, last, others, lines, end)
  }
}

spec fn is_by_part(path: Path, by_part: [List<u8>]) -> Bool {
  (every step in path.steps { step < path.voicings.size })
    and (every pitches in by_part { pitches.size == path.voicings.size })
    and every at, voicing in path.voicings {
      voicing.pitches.size == by_part.size
        and every part, pitches in by_part { pitches[at] == voicing.pitches[part] }
    }
}

spec fn count_between(path: Path, feature: Feature, start: Int, end: Int) -> Int {
  range_list(start + 1, end).sum(at => meaning.count_into(path, feature, at))
}

spec fn count_in_stretch(path: Path, feature: Feature, stretch: Int) -> Int {
  count_between(
    path,
    feature,
    stretch * stretch_size,
    min((stretch + 1) * stretch_size + 1, path.steps.size),
  )
}

proof fn same_moves(path: Path, feature: Feature, lines: [List<u8>], start: Int, size: Int) {
  require every at in 0..size { column(lines, at) == meaning.sung(path, start + at) }
  claim moves_in(feature, lines, size) == count_between(path, feature, start, start + size)

  if size > 1 { same_moves(path, feature, lines, start, size - 1) }
}

proof fn all_stretches(path: Path, feature: Feature, stretches: [List<Int>], index: Int) {
  require every at, found in stretches {
    0 <= index < found.size and found[index] == count_in_stretch(path, feature, at)
  }

  claim stretches.sum(found => found.get(index) else 0)
    == count_between(path, feature, 0, min(stretches.size * stretch_size + 1, path.steps.size))

  if stretches.size > 0 {
    all_stretches(path, feature, stretches[..stretches.size - 1], index)
  }
}
