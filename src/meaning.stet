// What README.md's words mean, for the claims to use. None of this is built, and it calls none of
// the code that it judges.
import ./chords { Chord, Selector }
import ./notes { Note }
import ./paths { Path }
import ./rules { Feature, Gaps, Interval, Rule, Spacing }
import ./songs { Beat, Part, Song }

// A fifth is seven semitones.
pub spec fn class_of(note: Note) -> Int { (7 * note.fifths).floor_mod(12) }

pub spec fn pitch_of(voicing: [u8], part: Int) -> Int { voicing.get(part) else 0 }

pub spec fn keeps_fixed_notes(beat: Beat, voicing: [u8]) -> Bool {
  every part, fixed in beat.fixed {
    if fixed is some(note) { pitch_of(voicing, part) == note.pitch } else { true }
  }
}

// The pitch is in the part's range, and the one an octave above it is in each of its descants'.
pub spec fn is_within(part: Part, pitch: Int) -> Bool {
  part.low <= pitch <= part.high
    and every descant in part.descants { descant.low <= pitch + 12 <= descant.high }
}

pub spec fn is_in_range(song: Song, voicing: [u8]) -> Bool {
  voicing.size == song.parts.size
    and every part, singer in song.parts { is_within(singer, voicing[part]) }
}

pub spec fn is_tone(chord: Chord, pitch: Int) -> Bool {
  any tone in chord.tones { class_of(tone) == pitch % 12 }
}

// C is 0, D is 1 and so on. A fifth is four letters.
pub spec fn letter_of(note: Note) -> Int { (4 * note.fifths).floor_mod(7) }

// Whether a rule's NOTE fits one of a chord's tones.
pub spec fn fits(selector: Selector, chord: Chord, tone: Note) -> Bool {
  root = chord.tones[0]
  match selector {
    :named(class) => class_of(tone) == class
    :degree(:root) => tone.fifths == root.fifths
    :degree(:fifth) => tone.fifths == root.fifths + 1
    :degree(degree) => (letter_of(tone) - letter_of(root)).floor_mod(7) == degree.letters
  }
}

pub spec fn is_sung(voicing: [u8], class: Int) -> Bool {
  any pitch in voicing { pitch % 12 == class }
}

pub spec fn is_fixed(beat: Beat, class: Int) -> Bool {
  any fixed in beat.fixed { fixed is some(note) and note.pitch % 12 == class }
}

pub spec fn is_required_bass(song: Song, chord: Chord, class: Int) -> Bool {
  if chord.bass is some(bass) { return class == class_of(bass) }
  class == class_of(chord.tones[0]) and any rule in song.rules {
    rule.verdict is :forbid and rule.feature is :spacing(:inversions)
  }
}

// The note after a slash is the lowest.
pub spec fn has_its_bass(chord: Chord, voicing: [u8]) -> Bool {
  bass = chord.bass else return true
  any lowest in voicing {
    lowest % 12 == class_of(bass) and every pitch in voicing { lowest <= pitch }
  }
}

// The lowest note is the required bass, if there is one.
pub spec fn is_on_its_bass(song: Song, chord: Chord, voicing: [u8]) -> Bool {
  every class in 0..12 {
    not is_required_bass(song, chord, class) or any lowest in voicing {
      lowest % 12 == class and every pitch in voicing { lowest <= pitch }
    }
  }
}

pub spec fn may_be_missing(song: Song, chord: Chord, tone: Note) -> Bool {
  any rule in song.rules {
    rule.verdict is :allow and rule.feature is :missing(selector) and fits(selector, chord, tone)
  }
}

// Any note that's left out is one that she allowed to be.
pub spec fn is_full(song: Song, chord: Chord, voicing: [u8]) -> Bool {
  every tone in chord.tones {
    is_sung(voicing, class_of(tone)) or may_be_missing(song, chord, tone)
  }
}

// There's an open part for each note that isn't fixed, and for the required bass too.
pub spec fn has_enough_open_parts(song: Song, beat: Beat) -> Bool {
  beat.fixed.count(fixed => fixed is none) >= beat.chord.tones.count(
    tone => not is_fixed(beat, class_of(tone)) or is_required_bass(song, beat.chord, class_of(tone))
  )
}

// No other part has this one's note, in any octave.
pub spec fn is_alone(voicing: [u8], part: Int) -> Bool {
  every other, pitch in voicing { other == part or pitch % 12 != pitch_of(voicing, part) % 12 }
}

pub spec fn is_fixed_on(beat: Beat, part: Int, pitch: Int) -> Bool {
  beat.fixed.get(part) is some(fixed) and fixed is some(note) and note.pitch == pitch
}

// The part is the lowest, on a required bass that a fixed note has too. Only fixed notes may share
// its pitch, and then it's listed after one of them.
pub spec fn doubles_the_bass(song: Song, beat: Beat, voicing: [u8], part: Int) -> Bool {
  own = pitch_of(voicing, part)
  may_join = any earlier in 0..part { is_fixed_on(beat, earlier, own) }
  is_required_bass(song, beat.chord, own % 12)
    and is_fixed(beat, own % 12)
    and every other, pitch in voicing {
      other == part or own < pitch or (may_join and own == pitch and is_fixed_on(beat, other, own))
    }
}

// An open part sings one of the chord's notes. If the voicing isn't full, that's one that nobody
// else has, unless it doubles the bass.
pub spec fn is_dealt(song: Song, beat: Beat, voicing: [u8], part: Int) -> Bool {
  is_tone(beat.chord, pitch_of(voicing, part))
    and (is_full(song, beat.chord, voicing)
      or is_alone(voicing, part)
      or doubles_the_bass(song, beat, voicing, part))
}

// One of the ways to sing a beat, before any rule is applied.
pub spec fn is_candidate(song: Song, beat: Beat, voicing: [u8]) -> Bool {
  is_in_range(song, voicing)
    and keeps_fixed_notes(beat, voicing)
    and has_its_bass(beat.chord, voicing)
    and (is_full(song, beat.chord, voicing) or not has_enough_open_parts(song, beat))
    and every part, fixed in beat.fixed { fixed is not none or is_dealt(song, beat, voicing, part) }
}

pub spec fn excess(value: Int, limit: Int) -> Int { max(value - limit, 0) }

// The gap under one of the sorted pitches.
pub spec fn gap(sorted: [u8], at: Int) -> Int { pitch_of(sorted, at) - pitch_of(sorted, at - 1) }

pub spec fn counted_gaps(gaps: Gaps, parts: Int) -> [Int] {
  range_list(if gaps is :every_gap { 1 } else { 2 }, parts)
}

pub spec fn singers(voicing: [u8], class: Int) -> Int {
  voicing.count(pitch => pitch % 12 == class)
}

pub spec fn times_missing(selector: Selector, chord: Chord, voicing: [u8], tone: Note) -> Int {
  Int(fits(selector, chord, tone) and singers(voicing, class_of(tone)) == 0)
}

pub spec fn times_doubled(selector: Selector, chord: Chord, voicing: [u8], tone: Note) -> Int {
  if fits(selector, chord, tone) { excess(singers(voicing, class_of(tone)), 1) } else { 0 }
}

pub spec fn spacing_count(spacing: Spacing, chord: Chord, voicing: [u8]) -> Int {
  claim result >= 0

  (sorted, parts) = (voicing.sorted(), voicing.size)
  match spacing {
    :gaps_over(gaps, limit) => counted_gaps(gaps, parts).sum(at => excess(gap(sorted, at), limit))
    :gaps_under(gaps, limit) => counted_gaps(gaps, parts).sum(at => excess(limit, gap(sorted, at)))
    :spread_over(limit) => excess(pitch_of(sorted, parts - 1) - pitch_of(sorted, 0), limit)
    :crossing => range_list(1, parts).count(at => pitch_of(voicing, at) > pitch_of(voicing, at - 1))
    :inversions => Int(chord.bass is none and pitch_of(sorted, 0) % 12 != class_of(chord.tones[0]))
  }
}

pub spec fn voicing_count(feature: Feature, chord: Chord, voicing: [u8]) -> Int {
  claim result >= 0

  match feature {
    :spacing(spacing) => spacing_count(spacing, chord, voicing)
    :missing(selector) => chord.tones.sum(tone => times_missing(selector, chord, voicing, tone))
    :doubled(selector) => chord.tones.sum(tone => times_doubled(selector, chord, voicing, tone))
    :leaps_over(_, _) | :parallel(_, _) => 0
  }
}

// No rule forbids the voicing.
pub spec fn is_allowed(preferences: [Rule], chord: Chord, voicing: [u8]) -> Bool {
  every rule in preferences {
    rule.verdict is not :forbid or voicing_count(rule.feature, chord, voicing) == 0
  }
}

pub spec fn can_be_sung(song: Song, beat: Beat, voicing: [u8]) -> Bool {
  is_candidate(song, beat, voicing) and is_allowed(song.rules, beat.chord, voicing)
}

pub spec fn points_of(rule: Rule) -> Int {
  if rule.verdict is :charge(points) { points } else { 0 }
}

// What the rules charge for a voicing.
pub spec fn price(preferences: [Rule], chord: Chord, voicing: [u8]) -> Int {
  preferences.sum(rule => points_of(rule) * voicing_count(rule.feature, chord, voicing))
}

pub spec fn leap(from: [u8], to: [u8], part: Int) -> Int {
  (pitch_of(to, part) - pitch_of(from, part)).abs()
}

pub spec fn moved(parts: Int, from: [u8], to: [u8]) -> Int {
  range_list(0, parts).sum(part => leap(from, to, part))
}

pub spec fn is_interval(interval: Interval, a: Int, b: Int) -> Bool {
  interval.smallest <= (a - b).abs() % 12 <= interval.largest
}

// Whether parts `a` and `b` move the same way, and are that interval apart before and after.
pub spec fn is_parallel(interval: Interval, from: [u8], to: [u8], a: Int, b: Int) -> Bool {
  (from_a, from_b) = (pitch_of(from, a), pitch_of(from, b))
  (to_a, to_b) = (pitch_of(to, a), pitch_of(to, b))
  ((from_a < to_a and from_b < to_b) or (from_a > to_a and from_b > to_b))
    and is_interval(interval, from_a, from_b)
    and is_interval(interval, to_a, to_b)
}

// How many of `others` move in parallel with `part`.
pub spec fn parallels_with(
  interval: Interval,
  from: [u8],
  to: [u8],
  part: Int,
  others: [Size],
) -> Int {
  others.count(other => is_parallel(interval, from, to, part, other))
}

pub spec fn parallel_count(interval: Interval, from: [u8], to: [u8], parts: [Size]) -> Int {
  claim result >= 0

  last = parts.last() else return 0
  others = parts[..parts.size - 1]
  parallel_count(interval, from, to, others) + parallels_with(interval, from, to, last, others)
}

pub spec fn move_count(feature: Feature, from: [u8], to: [u8]) -> Int {
  claim result >= 0

  match feature {
    :spacing(_) | :missing(_) | :doubled(_) => 0
    :leaps_over(limit, parts) => parts.sum(part => excess(leap(from, to, part), limit))
    :parallel(interval, parts) => parallel_count(interval, from, to, parts)
  }
}

pub spec fn is_allowed_move(preferences: [Rule], from: [u8], to: [u8]) -> Bool {
  every rule in preferences {
    rule.verdict is not :forbid or move_count(rule.feature, from, to) == 0
  }
}

pub spec fn move_cost(preferences: [Rule], from: [u8], to: [u8]) -> Int {
  preferences.sum(rule => points_of(rule) * move_count(rule.feature, from, to))
}

// Each step is a voicing for that beat of the song, with a pitch for each part. The path may stop
// before the song does.
pub spec fn is_laid_out(song: Song, path: Path) -> Bool {
  path.steps.size <= song.order.size
    and (every at, step in path.steps {
      step < path.voicings.size and path.voicings[step].kind == song.order[at]
    })
    and every voicing in path.voicings {
      voicing.kind < song.kinds.size and voicing.pitches.size == song.parts.size
    }
}

// Each part's pitch at one beat.
pub spec fn sung(path: Path, at: Int) -> [u8] {
  step = path.steps.get(at) else return []
  voicing = path.voicings.get(step) else return []
  voicing.pitches
}

// What a rule counts in one beat's voicing.
pub spec fn count_in(song: Song, path: Path, feature: Feature, at: Int) -> Int {
  claim result >= 0

  kind = song.order.get(at) else return 0
  beat = song.kinds.get(kind) else return 0
  voicing_count(feature, beat.chord, sung(path, at))
}

// What it counts in the move to a beat from the one before.
pub spec fn count_into(path: Path, feature: Feature, at: Int) -> Int {
  claim result >= 0

  move_count(feature, sung(path, at - 1), sung(path, at))
}

pub spec fn total_count(song: Song, path: Path, feature: Feature) -> Int {
  range_list(0, path.steps.size).sum(at => count_in(song, path, feature, at))
    + range_list(1, path.steps.size).sum(at => count_into(path, feature, at))
}

pub spec fn is_absent(song: Song, path: Path, feature: Feature) -> Bool {
  (every at in 0..path.steps.size { count_in(song, path, feature, at) == 0 })
    and every at in 1..path.steps.size { count_into(path, feature, at) == 0 }
}

pub spec fn has_nothing_forbidden(song: Song, path: Path) -> Bool {
  every rule in song.rules {
    rule.verdict is not :forbid or is_absent(song, path, rule.feature)
  }
}

// The path is a way to sing the song's first `beats` chords.
pub spec fn is_arrangement(song: Song, path: Path, beats: Int) -> Bool {
  path.steps.size == beats
    and is_laid_out(song, path)
    and (every at in 0..beats {
      is_candidate(song, song.kinds[song.order[at]], sung(path, at))
    })
    and has_nothing_forbidden(song, path)
}

pub spec fn cost(song: Song, path: Path) -> Int {
  song.rules.sum(rule => points_of(rule) * total_count(song, path, rule.feature))
}

pub spec fn movement(song: Song, path: Path) -> Int {
  range_list(1, path.steps.size)
    .sum(at => moved(song.parts.size, sung(path, at - 1), sung(path, at)))
}

// No way to sing the whole song costs less, or costs the same and moves less.
pub spec fn is_unbeaten(song: Song, least_cost: Int, least_movement: Int) -> Bool {
  every rival: Path {
    not is_arrangement(song, rival, song.order.size)
      or least_cost < cost(song, rival)
      or (least_cost == cost(song, rival) and least_movement <= movement(song, rival))
  }
}

// There's no way to sing the song as far as this beat.
pub spec fn is_out_of_reach(song: Song, beat: Int) -> Bool {
  beat < song.order.size and every rival: Path { not is_arrangement(song, rival, beat + 1) }
}
