// Looks for a chord that can't be reached, without searching. search.stet checks what it finds, so
// a wrong answer here costs nothing but time.
import parallel
import ./budgets
import ./dealing
import ./large_search
import ./rules { Interval }
import ./songs { Beat, Song }
import ./spacing
import ./terms

// Stands for a part that isn't fixed.
const open: u8 = 255

fn longest_leap(song: Song, part: Size) -> u8 {
  var longest: u8 = 127
  for rule in song.rules {
    if rule.verdict is :forbid and rule.feature is :leaps_over(limit, parts) and parts.has(part) {
      longest = min(longest, limit)
    }
  }

  longest
}

// `pitches` has one part's fixed note in each kind of beat.
fn first_leap_over(longest: u8, pitches: [u8], order: [u32]) -> Size? {
  var from = open
  for at, kind in order {
    to = pitches[kind]
    if (max(from, to) != open) & (max(from, to) - min(from, to) > longest) { return at }
    from = to
  }

  none
}

// `firsts` and `seconds` have two parts' fixed notes at each beat.
simd fn first_parallel(interval: Interval, firsts: [u8], seconds: [u8]) -> Size? {
  require firsts.size == seconds.size

  for at in 1..firsts.size {
    from = (firsts[at - 1], seconds[at - 1])
    to = (firsts[at], seconds[at])
    are_fixed = max(max(from.0, from.1), max(to.0, to.1)) != open
    if are_fixed & interval.is_parallel(from, to) { return at }
  }

  none
}

// The first beat with a fixed note that's out of range, or that fixed notes reach by a forbidden
// leap or parallel. This runs on every song, so it only goes through the beats for parts whose
// notes could do that.
pub fn first_slip(song: Song) -> Size? {
  var slips = List<Size>(), fixed_parts = Map<Size, List<u8>>()
  for index, part in song.parts {
    pitches = song.kinds.map(beat => beat.fixed[index]?.pitch else open)
    fixed = pitches.filter(pitch => pitch != open)
    (some(lowest), some(highest)) = (fixed.min(), fixed.max()) else continue
    if not part.can_take(lowest) or not part.can_take(highest) {
      is_wrong = pitches.map(pitch => pitch != open and not part.can_take(pitch))
      if song.order.find_where(kind => is_wrong[kind]) is some(at) { slips.push(at) }
    }

    longest = longest_leap(song, index)
    if highest - lowest > longest and first_leap_over(longest, pitches, song.order) is some(at) {
      slips.push(at)
    }

    fixed_parts[index] = pitches
  }

  for rule in song.rules {
    (:forbid, :parallel(interval, parts)) = (rule.verdict, rule.feature) else continue
    named = parts.filter(part => fixed_parts.has(part))
    if named.size < 2 { continue }
    lines = named.map(part => {
      pitches = fixed_parts[part]
      song.order.map(kind => pitches[kind])
    })

    for done, second in lines {
      for first in lines[..done] {
        if first_parallel(interval, first, second) is some(at) { slips.push(at) }
      }
    }
  }

  slips.min()
}

fn has_voicing_among_few(song: Song, beat: Beat) -> Bool {
  require beat.fixed.size == song.parts.size

  terms.is_quick_to_deal(song, beat)
    and spacing.sift(dealing.deal(song, beat), beat.chord, song.rules).voicings.count > 0
}

// The first beat before `end` that has no voicing, or is too large for the faster searches to tell.
// They can't get past one of those, so there's no need to look any further.
pub fn first_unvoiced(song: Song, end: Size) -> Size? {
  kinds = song.kinds_before(end)
  var kind = 0, room = F64(budgets.usual_budget)
  loop {
    kind += try parallel.find_where(kinds[kind..], beat => not has_voicing_among_few(song, beat))
    if not large_search.has_voicing(song, kinds[kind], edit room) {
      return song.order.find(u32(kind))
    }

    kind += 1
  }
}
