// What it costs to move from one voicing to the next, worked out for a block of 16 at a time.
//
// The search compares scores. A score is `cost * scale + semitones moved`, and the scale is more
// than a whole song can move, so movement only decides between equal costs.
import arrays
import masks
import ./rows { Mask, Row, lanes }
import ./rules { Interval, Rule, Verdict }
import ./songs { Song }
import ./voicings { Voicings }

pub type Scores = [Int; lanes]

// The rules on one part's leaps, added up.
data Leaps {
  scores: [Int; 128],  // By the leap's size. A longer leap always scores more.
  longest: u8 = 127,   // Any that's longer is forbidden.
}

// The rules on two parts that move in one kind of interval, added up.
data Parallel {
  first: Size,
  second: Size,
  smallest: u8,
  largest: u8,
  is_forbidden: Bool = false,
  score: Int = 0,
}

// The rules on two parts, by the semitones between them once whole octaves are taken away.
data Pair { first: Size, second: Size, by_size: [Parallel?; 12] = [none; 12] }

pub type Moves { pub readonly scale: Int, leaps: List<Leaps>, pairs: List<Pair> }

// The points are so high, and the song so long, that a score might not fit in 64 bits.
pub data TooCostly {}

// Returns the scale, after making sure that no sum of scores in this song can overflow.
fn checked_scale(song: Song) -> Int {
  (parts, beats) = (i128(song.parts.size), i128(song.beats.size))
  scale = 127 * parts * (beats - 1) + 1

  var points: i128 = 0
  for rule in song.rules {
    if rule.verdict is :charge(each_time) { points += each_time.abs() }
  }

  // At one chord, a rule counts up to 127 semitones for each part, or else pairs of parts.
  most_cost = points * parts * max(127, parts) * beats
  if most_cost + 1 > Int.max_value() / scale { fail TooCostly {} }
  Int(scale)
}

fn Leaps.add_rule(edit self, limit: u8, verdict: Verdict, scale: Int) {
  match verdict {
    :forbid => @longest = min(@longest, limit)
    :charge(points) => for size in Int(limit)..128 {
      @scores[size] += points * (size - limit) * scale
    }
  }
}

fn Pair.add_rule(edit self, interval: Interval, verdict: Verdict, scale: Int) {
  (smallest, largest) = (interval.smallest, interval.largest)
  var parallel = @by_size[smallest]
    else Parallel { first: @first, second: @second, smallest, largest }
  match verdict {
    :forbid => parallel.is_forbidden = true
    :charge(points) => parallel.score += points * scale
  }

  for size in smallest..=largest { @by_size[size] = parallel }
}

pub fn Moves.new(song: Song) -> Moves {
  scale = checked_scale(song)
  var leaps =
    List.filled(song.parts.size, Leaps { scores: arrays.filled_by<128, Int>(size => size) })
  var pairs = Map<(Size, Size), Pair>()

  for rule in song.rules {
    match rule.feature {
      :spacing(_) => {}
      :leaps_over(limit, parts) => for part in parts {
        leaps[part].add_rule(limit, rule.verdict, scale)
      }
      :parallel(interval, parts) => for at, second in parts {
        for first in parts[..at] {
          edit pair = pairs.get_or_insert((first, second), Pair { first, second })
          pair.add_rule(interval, rule.verdict, scale)
        }
      }
    }
  }

  Moves { scale, leaps, pairs: pairs.values() }
}

// A voicing to move to, with the only parallels that a move to it could make.
pub type Target { pitches: List<u8> = [], parallels: List<Parallel> = [] }

pub fn Target.new() -> Target { Target {} }

inline fn interval_size(a: u8, b: u8) -> u8 { rows.mod_12(max(a, b) - min(a, b)) }

// This reuses the target's memory, since it runs for every voicing.
pub inline fn Moves.aim(self, edit target: Target, table: Voicings, voicing: Size) {
  target.pitches.clear()
  for part in 0..table.parts { target.pitches.push(table.pitch(voicing, part)) }

  target.parallels.clear()
  for pair in @pairs {
    size = interval_size(target.pitches[pair.first], target.pitches[pair.second])
    if pair.by_size[size] is some(parallel) { target.parallels.push(parallel) }
  }
}

// Adds the scores for each lane's leaps to the target, and returns the lanes where they're allowed.
pub inline fn Moves.add_leaps(self, edit scores: Scores, target: Target, block: [Row]) -> Mask {
  var too_far = [u8(0); lanes]
  for part, leaps in @leaps {
    (from, to) = (block[part], target.pitches[part])
    var sizes = [u8(0); lanes]
    for k in 0..lanes { sizes[k] = max(from[k], to) - min(from[k], to) }
    for k in 0..lanes { too_far[k] |= sizes[k].saturating_sub(leaps.longest) }
    for k in 0..lanes { scores[k] += leaps.scores[sizes[k]] }
  }

  masks.bitmask_x16(k => too_far[k] == 0)
}

// Adds the scores for each lane's parallels, and returns the lanes where they're allowed.
pub inline fn Target.add_parallels(self, edit scores: Scores, block: [Row]) -> Mask {
  var allowed: Mask = 0xffff
  for parallel in @parallels {
    (first, first_to) = (block[parallel.first], @pitches[parallel.first])
    (second, second_to) = (block[parallel.second], @pitches[parallel.second])
    found = masks.bitmask_x16(k => {
      size = interval_size(first[k], second[k])
      both_rise = (first[k] < first_to) & (second[k] < second_to)
      both_fall = (first[k] > first_to) & (second[k] > second_to)
      (both_rise | both_fall) & (parallel.smallest <= size) & (size <= parallel.largest)
    })

    if parallel.is_forbidden {
      allowed &= ~found
    } else {
      rows.each_lane(found, k => scores[k] += parallel.score)
    }
  }

  allowed
}
