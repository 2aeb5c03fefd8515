// Carries a lower bound on the cost of each path from one grid to the next.
//
// A leap's cost depends on one part alone, and so does that of a parallel with a fixed note. With
// only those, the parts can move one at a time, each by trying a handful of pitches, where whole
// voicings would have to try every pair. What's left out is the charges for parallels between open
// parts, so the result is a bound, but it's nearly always the true cost.
import ./grids { Grid, barred, cap }
import ./halves { Half, Voice, Wide, most_choices, span }
import ./moves { Moves, Pair }
import ./paths { Unsuited }
import ./rows { Row }

// Costs are clamped to this while they're added up, and one that's forbidden is far above it.
const dear = 1 << 12
const forbidden: i32 = 1 << 20

// The least that a move between two grids can cost, which is `base` plus a byte for each part.
pub data Tolls {
  base: Int,
  // For each part and each choice that it moves to, a byte for each that it moves from.
  by_part: List<[Row; most_choices]>,
}

// With more parts, a byte would leave no room for each one's toll.
pub const most_parts = 32

// The rules on two parts, with the best that they could do for a move.
data Pairing { pair: Pair, best: Int, has_ban: Bool }

// The rules on moves, in whole points.
pub type Toller { leaps: List<[i32; 256]>, pairs: List<Pairing> }

pub fn Toller.new(prices: Moves) -> Toller {
  require prices.leaps.size <= most_parts

  var leaps = List.filled(prices.leaps.size, [forbidden; 256])
  for part, rule in prices.leaps {
    for size in 0..=rule.longest {
      leaps[part][size] = i32(min(rule.scores[size] / prices.scale, dear))
    }
  }

  pairs = prices.pairs.map(scaled => {
    var pairing = Pairing { pair: scaled, best: 0, has_ban: false }
    for edit rule in pairing.pair.by_size {
      if edit rule is some(parallel) {
        parallel.score = min(parallel.score / prices.scale, dear)
        pairing.best = min(pairing.best, parallel.score)
        if parallel.is_forbidden { pairing.has_ban = true }
      }
    }

    pairing
  })

  if pairs.any(pairing => pairing.best < -dear) { fail Unsuited {} }
  Toller { leaps, pairs }
}

inline fn voice_of(grid: Grid, part: Size) -> read Voice {
  if part < grid.lower.first_part {
    grid.upper.voices[part]
  } else {
    grid.lower.voices[part - grid.lower.first_part]
  }
}

// Whether a part has no choice at either end of the move.
inline fn is_pinned(from: Voice, to: Voice) -> Bool {
  from.choices.size == 1 and to.choices.size == 1
}

// Gives up if two open parts have a forbidden parallel, since `carry` then couldn't tell just which
// voicings are reached.
pub simd fn Toller.tolls(self, from: Grid, to: Grid) -> Tolls {
  parts = @leaps.size
  var base = 0, costs = List.filled(parts, [[forbidden; most_choices]; most_choices])
  for part, leaps in @leaps {
    for at, end in voice_of(to, part).choices {
      edit row = costs[part][at]
      for k, start in voice_of(from, part).choices {
        row[k] = leaps[max(start, end) - min(start, end)]
      }
    }
  }

  for pairing in @pairs {
    pair = pairing.pair
    is_first_pinned = is_pinned(voice_of(from, pair.first), voice_of(to, pair.first))
    (pinned, part) = if is_first_pinned {
      (pair.first, pair.second)
    } else {
      (pair.second, pair.first)
    }

    (pinned_from, pinned_to) = (voice_of(from, pinned), voice_of(to, pinned))
    if not is_pinned(pinned_from, pinned_to) {
      if pairing.has_ban { fail Unsuited {} }
      base += pairing.best
      continue
    }

    (held, next, starts) =
      (pinned_from.choices[0], pinned_to.choices[0], voice_of(from, part).padded)
    for at, end in voice_of(to, part).choices {
      rule = pair.rule_at(next, end) else continue
      cost = if rule.is_forbidden { forbidden } else { i32(rule.score) }
      edit row = costs[part][at]
      for k in 0..most_choices {
        row[k] = row[k] +% if rule.is_met(held, starts[k], next, end) { cost } else { 0 }
      }
    }
  }

  // The bytes of an allowed move have to add up to less than `barred`, along with a bound's.
  most = i32(cap / parts)
  var by_part = List.filled(parts, [[barred; most_choices]; most_choices])
  for part, own in costs {
    count = voice_of(to, part).choices.size
    var lowest = [forbidden; most_choices], least = forbidden
    for row in own[..count] {
      for k in 0..most_choices { lowest[k] = min(lowest[k], row[k]) }
    }

    for k in 0..most_choices { least = min(least, lowest[k]) }
    if least >= forbidden / 2 { fail Unsuited {} }

    base += least
    for at, row in own[..count] {
      var bytes = [barred; most_choices]
      for k in 0..most_choices {
        bytes[k] =
          u8.wrap(if row[k] >= forbidden / 2 { i32(barred) } else { min(row[k] -% least, most) })
      }

      by_part[part][at] = bytes
    }
  }

  Tolls { base, by_part }
}

// One part's move, for the rows whose later parts can follow the same `n` of its old choices.
//
// A row stands for a deal of the earlier parts to their new choices, and then one of this and the
// later parts to their old ones. `starts` says where each old choice's rows are among the latter.
data Pass { from_size: Size, to_size: Size, first: Size, end: Size, is_first: Bool }

inline fn run_pass<n>(
  pass: Pass,
  starts: [Size],
  fanouts: [u8],
  tolls: [Wide],
  stride: Size,
  from: [Wide],
  edit to: [Wide],
) {
  var offsets = [Size(0); n], from_at = 0, to_at = 0
  for source in 0..n { offsets[source] = starts[source] }

  for fanout in fanouts {
    for later in pass.first..pass.end {
      var sources = [[u8(0); span]; n]
      for source in 0..n { sources[source] = from[from_at + offsets[source] + later] }

      for choice in 0..Int(fanout) {
        own = tolls[choice * stride..choice * stride + n]
        edit target = to[to_at + choice * pass.to_size + later]
        var best = if pass.is_first { [barred; span] } else { copy target }
        for source in 0..n {
          for k in 0..span {
            best[k] = min(best[k], sources[source][k].saturating_add(own[source][k]))
          }
        }

        target = best
      }
    }

    from_at += pass.from_size
    to_at += fanout * pass.to_size
  }
}

// This many sources fit in the registers.
const most_sources = 8

// Moves one part. `tolls` has a row for each of its new choices and then each of its old ones.
simd fn move_part(before: Voice, after: Voice, tolls: [Wide], from: [Wide], edit to: [Wide]) {
  count = before.choices.size
  var starts = [Size(0); most_choices + 1]
  for at, followers in before.followers { starts[at + 1] = starts[at] + followers }

  // A higher choice can be followed by all that a lower one can, and perhaps more.
  var first: Size = 0
  for lowest, end in before.followers {
    if end == first { continue }
    for source in lowest..count by most_sources {
      pass = Pass {
        from_size: starts[count],
        to_size: before.followers[count - 1],
        first,
        end,
        is_first: source == lowest,
      }

      (some_starts, own) = (starts[source..], tolls[source..])
      match count - source {
        1 => run_pass<1>(pass, some_starts, after.fanouts, own, count, from, edit to)
        2 => run_pass<2>(pass, some_starts, after.fanouts, own, count, from, edit to)
        3 => run_pass<3>(pass, some_starts, after.fanouts, own, count, from, edit to)
        4 => run_pass<4>(pass, some_starts, after.fanouts, own, count, from, edit to)
        5 => run_pass<5>(pass, some_starts, after.fanouts, own, count, from, edit to)
        6 => run_pass<6>(pass, some_starts, after.fanouts, own, count, from, edit to)
        7 => run_pass<7>(pass, some_starts, after.fanouts, own, count, from, edit to)
        else => run_pass<most_sources>(pass, some_starts, after.fanouts, own, count, from, edit to)
      }
    }

    first = end
  }
}

// Memory that's used again for each move.
pub type Scratch {
  tolls: List<Wide> = [],  // Each byte of the tolls, in every lane.
  spread: List<Wide> = [],
  front: List<Wide> = [],
  back: List<Wide> = [],
  turned: List<Wide> = [],
}

pub fn Scratch.new() -> Scratch { Scratch {} }

simd fn widen(tolls: Tolls, before: Half, after: Half, edit wide: List<Wide>) {
  wide.clear()
  for index, voice in before.voices {
    for row in tolls.by_part[before.first_part + index][..after.voices[index].choices.size] {
      for toll in row[..voice.choices.size] { wide.push([toll; span]) }
    }
  }
}

// Moves each part of one half in turn. `from` has a row for each of its old deals, and `front` ends
// up with one for each of its new ones.
fn move_half(
  before: Half,
  after: Half,
  tolls: [Wide],
  from: [Wide],
  edit front: List<Wide>,
  edit back: List<Wide>,
) {
  var at: Size = 0, has_moved = false
  for index, voice in before.voices {
    next = after.voices[index]
    own = tolls[at..at + voice.choices.size * next.choices.size]
    at += own.size
    if is_pinned(voice, next) { continue }

    deals = after.voices.get(index + 1)?.fanouts.size else after.dealt_count
    back.grow_to(deals * voice.followers[voice.choices.size - 1], [0; span])
    move_part(voice, next, own, if has_moved { front[..] } else { from }, edit back)
    swap(edit front, edit back)
    has_moved = true
  }

  if not has_moved { front = from.list() }
}

// The 16-byte quarters of `a` and `b` in turn, starting from byte `first` of each.
inline fn zip_quarters(a: Wide, b: Wide, first: Int) -> Wide {
  var out = [u8(0); span]
  for k in 0..span {
    at = first + k / 32 * 16 + k % 16
    out[k] = if k / 16 % 2 == 0 { a[at] } else { b[at] }
  }

  out
}

// Within each quarter, the bytes of `a` and `b` in turn, starting from byte `first` of each.
inline fn zip_bytes(a: Wide, b: Wide, first: Int) -> Wide {
  var out = [u8(0); span]
  for k in 0..span {
    at = k / 16 * 16 + first + k % 16 / 2
    out[k] = if k % 2 == 0 { a[at] } else { b[at] }
  }

  out
}

// Four of these transpose the four squares of 16 by 16 bytes.
inline fn riffle(square: [Wide; 16]) -> [Wide; 16] {
  var out = [[u8(0); span]; 16]
  for at in 0..8 {
    out[2 * at] = zip_bytes(square[at], square[at + 8], 0)
    out[2 * at + 1] = zip_bytes(square[at], square[at + 8], 8)
  }

  out
}

// Sets row r of `tile` to lane r of each of the chosen rows, for at least the first `count` rows.
simd fn transpose(from: [Wide], chosen: [u32], count: Size, edit tile: [Wide; span]) {
  require chosen.size == span

  for at in 0..16 {
    (a, b) = (from[chosen[at]], from[chosen[16 + at]])
    (c, d) = (from[chosen[32 + at]], from[chosen[48 + at]])
    (low_ac, high_ac) = (zip_quarters(a, c, 0), zip_quarters(a, c, 32))
    (low_bd, high_bd) = (zip_quarters(b, d, 0), zip_quarters(b, d, 32))
    tile[at] = zip_quarters(low_ac, low_bd, 0)
    tile[16 + at] = zip_quarters(low_ac, low_bd, 32)
    tile[32 + at] = zip_quarters(high_ac, high_bd, 0)
    tile[48 + at] = zip_quarters(high_ac, high_bd, 32)
  }

  for group in 0..min(count, span).ceil_div(16) {
    edit own = tile[16 * group..16 * group + 16]
    var square = [[u8(0); span]; 16]
    for at in 0..16 { square[at] = own[at] }
    square = riffle(riffle(riffle(riffle(square))))
    for at in 0..16 { own[at] = square[at] }
  }
}

simd fn scatter(from: [Wide], positions: [u32], edit to: [Wide]) {
  for at, position in positions { to[position] = from[at] }
}

// Takes `floor` off the moves' bounds, and adds the voicings' own prices.
simd fn arrive(moved: [Wide], prices: [Wide], floor: u8, edit bounds: [Wide]) {
  require moved.size == bounds.size, prices.size == bounds.size

  for at, edit row in bounds {
    (so_far, price) = (moved[at], prices[at])
    var totals = [u8(0); span]
    for k in 0..span {
      total = min(so_far[k].saturating_sub(floor).saturating_add(price[k]), cap)
      totals[k] = if max(so_far[k], price[k]) == barred { barred } else { total }
    }

    row = totals
  }
}

// Returns a bound for each cell of `to`, which is short of `floor + tolls.base`. It's `barred` just
// if the cell can't be reached. `floor` is at most the least of `bounds`.
pub fn carry(
  from: Grid,
  bounds: [Wide],
  floor: u8,
  tolls: Tolls,
  to: Grid,
  edit scratch: Scratch,
) -> List<Wide> {
  var tile = [[u8(0); span]; span]

  // The upper parts move in each strip. The result is turned, so that each row is a lower deal.
  widen(tolls, from.upper, to.upper, edit scratch.tolls)
  turned_size = from.lower.dealt_count
  scratch.turned.grow_to(to.upper.strip_count() * turned_size, [barred; span])
  if from.lower.count() < turned_size { scratch.turned.fill([barred; span]) }
  for strip in 0..from.lower.strip_count() {
    kept = bounds.chunk(strip, from.upper.count())
    is_whole = kept.size == from.upper.dealt_count
    if not is_whole {
      scratch.spread = List.filled(from.upper.dealt_count, [barred; span])
      scatter(kept, from.upper.positions[..kept.size], edit scratch.spread)
    }

    start = if is_whole { kept } else { scratch.spread[..] }
    move_half(from.upper, to.upper, scratch.tolls, start, edit scratch.front, edit scratch.back)

    columns = from.lower.positions[..from.lower.count()].chunk_up_to(strip, span)
    for group in 0..to.upper.strip_count() {
      transpose(scratch.front, to.upper.positions.chunk(group, span), columns.size, edit tile)
      scatter(tile, columns, edit scratch.turned.chunk(group, turned_size))
    }
  }

  // Then the lower parts move, and the result is turned back.
  widen(tolls, from.lower, to.lower, edit scratch.tolls)
  var next = List.filled(to.prices.size, [u8(0); span])
  for group in 0..to.upper.strip_count() {
    start = scratch.turned.chunk(group, turned_size)
    move_half(from.lower, to.lower, scratch.tolls, start, edit scratch.front, edit scratch.back)

    count = min(span, to.upper.count() - group * span)
    for strip in 0..to.lower.strip_count() {
      transpose(scratch.front, to.lower.positions.chunk(strip, span), count, edit tile)
      first = strip * to.upper.count() + group * span
      arrive(tile[..count], to.prices[first..first + count], floor, edit next[first..first + count])
    }
  }

  next
}
