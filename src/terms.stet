// The scores of a small choir's moves, as sums of rows that are worked out once.
//
// A move's score has a term for each part's leap, and one for each pair of parts that start in an
// interval that has a rule. Few different terms come up in a song. So each kind of beat has a row
// for each of them, with that term's score for a move to each of its voicings.
import parallel
import ./dealing
import ./moves { Moves }
import ./paths { Unsuited }
import ./songs { Song }
import ./spacing { Survivors }

pub const width = 32
pub type Scores = [i32; width]

// A score's low bits are left free for a lane's number, and its movement comes next.
pub const lane_bits = 5
pub const scale = 1 << 10

// A sum of terms is less than this either way, unless one of them is `forbidden`.
pub const limit = 1 << 25
pub const forbidden: i32 = 1 << 27

// This many can be forbidden at once, and still add up in 32 bits.
pub const most_terms = 14

// Past this, large_search.stet is faster.
const most_voicings = 256

type Term = nothing | leap(part: Size, from: u8) | parallel(pair: Size, first: u8, second: u8)

// Up to 32 of a kind's voicings.
pub data Batch {
  used: u32,  // Bit k is set if lane k has a voicing.
  prices: Scores,
  rows: List<Scores>,  // For each term.
}

pub data Kind {
  pitches: List<List<u8>>,  // For each voicing.
  first_voicing: Size = 0,  // How many voicings the kinds before this one have.
  batches: List<Batch>,
  shared_terms: List<u16>,  // The leaps from the fixed notes.
  terms_each: Size,
  terms: List<u16>,  // Each voicing's others, padded with `nothing`.
}

pub data Tables { moves: Moves, kinds: List<Kind> }

fn checked_moves(song: Song) -> Moves {
  spans = song.parts.map(part => part.high - part.low)
  if song.parts.size > most_terms or spans.sum(span => Int(span)) >= scale / 4 { fail Unsuited {} }

  moves = Moves.with_scale(song, scale)
  var most = 0
  for part, leaps in moves.leaps { most += leaps.scores[min(spans[part], leaps.longest)] }
  for pair in moves.pairs {
    most += pair.by_size.map(rule => (rule?.score else 0).abs()).max() else 0
  }

  if most >= limit >> lane_bits { fail Unsuited {} }
  moves
}

fn survivors_of(song: Song, kind: Size) -> Survivors {
  beat = song.kinds[kind]
  survivors = spacing.sift(dealing.deal(song, beat), beat.chord, song.rules)
  if not (0 < survivors.voicings.count <= most_voicings) { fail Unsuited {} }
  if survivors.prices.any(price => price.abs() >= (limit >> lane_bits) / scale) { fail Unsuited {} }
  survivors
}

// A kind with no batches yet. Terms are numbered as they're met.
fn Kind.new(
  song: Song,
  kind: Size,
  survivors: Survivors,
  moves: Moves,
  edit numbers: Map<Term, u16>,
) -> Kind {
  fixed = song.kinds[kind].fixed
  pitches = List.filled_by(survivors.voicings.count, at => survivors.voicings.pitches(at))

  var shared_terms = List<u16>()
  for part, note in fixed {
    if note is some(named) {
      shared_terms.push(number(edit numbers, :leap(part, named.pitch)))
    }
  }

  var padded = List.filled(pitches.size, [u16(0); most_terms]), terms_each: Size = 1
  for at, from in pitches {
    var count: Size = 0
    for part, pitch in from {
      if fixed[part] is not none { continue }
      padded[at][count] = number(edit numbers, :leap(part, pitch))
      count += 1
    }

    for index, pair in moves.pairs {
      (first, second) = (from[pair.first], from[pair.second])
      if pair.rule_at(first, second) is none { continue }
      if shared_terms.size + count == most_terms { fail Unsuited {} }
      padded[at][count] = number(edit numbers, :parallel(index, first, second))
      count += 1
    }

    terms_each = max(terms_each, count)
  }

  var terms = List<u16>()
  for some_terms in padded { terms.extend(some_terms[..terms_each]) }
  Kind { pitches, batches: [], shared_terms, terms_each, terms }
}

fn number(edit numbers: Map<Term, u16>, term: Term) -> u16 {
  numbers.get_or_insert(term, u16.of(numbers.size) else fail Unsuited {})
}

// `to` has each part's pitch in each lane.
inline fn row_of(term: Term, moves: Moves, to: [[u8; width]]) -> Scores {
  var row = [i32(0); width]
  match term {
    :nothing => {}
    :leap(part, from) => {
      (leaps, ends) = (moves.leaps[part], to[part])
      for k in 0..width {
        size = max(ends[k], from) - min(ends[k], from)
        row[k] = if size > leaps.longest { forbidden } else { i32(leaps.scores[size] << lane_bits) }
      }
    }
    :parallel(index, first, second) => {
      pair = moves.pairs[index]
      rule = pair.rule_at(first, second) else panic("a term has a rule")
      score = if rule.is_forbidden { forbidden } else { i32(rule.score * (1 << lane_bits)) }
      (firsts, seconds) = (to[pair.first], to[pair.second])
      for k in 0..width {
        row[k] = if rule.is_met(firsts[k], seconds[k], first, second) { score } else { 0 }
      }
    }
  }

  row
}

simd fn Batch.new(voicings: [List<u8>], prices: [Int], moves: Moves, terms: [Term]) -> Batch {
  var to = voicings[0].map(pitch => [pitch; width]), scores = [i32(0); width]
  for k, pitches in voicings {
    for part, pitch in pitches { to[part][k] = pitch }
    scores[k] = i32(prices[k] * scale * (1 << lane_bits))
  }

  var rows = List<Scores>()
  rows.reserve_exact(terms.size)
  for term in terms { rows.push(row_of(term, moves, to)) }
  Batch { used: u32((1 << voicings.size) - 1), prices: scores, rows }
}

// Rows only pay if they're used again, so they may take this many bytes for each beat.
fn budget(song: Song) -> Int { max(16 << 20, 256 * song.order.size) }

// How many kinds one thread prepares at a time.
const kinds_at_once = 16

pub fn Tables.new(song: Song) -> Tables {
  every_part = song.parts.size
  if song.kinds.size * 1024 > budget(song)
      or song.kinds.any(
        beat => dealing.count_deals(song, beat, 0, every_part) > F64(8 * most_voicings)
      ) {
    fail Unsuited {}
  }

  moves = checked_moves(song)
  survivors = parallel
    .filled_by(song.kinds.size.ceil_div(kinds_at_once), group => {
      first = group * kinds_at_once
      List.filled_by(
        min(kinds_at_once, song.kinds.size - first),
        at => survivors_of(song, first + at),
      )
    })
    .flatten()

  var numbers = Map<Term, u16>()
  numbers[:nothing] = 0
  var kinds =
    List.filled_by(survivors.size, at => Kind.new(song, at, survivors[at], moves, edit numbers))

  for at in 1..kinds.size {
    kinds[at].first_voicing = kinds[at - 1].first_voicing + kinds[at - 1].pitches.size
  }

  terms = numbers.keys()
  if kinds.sum(kind => kind.pitches.size.round_up(width)) * terms.size * 4 > budget(song) {
    fail Unsuited {}
  }

  kinds.parallel_chunks(kinds_at_once, (first, edit group) => {
    for at, edit kind in group {
      prices = survivors[first + at].prices
      kind.batches = List.filled_by(prices.size.ceil_div(width), batch => {
        voicings = kind.pitches.chunk_up_to(batch, width)
        Batch.new(voicings, prices.chunk_up_to(batch, width), moves, terms)
      })
    }
  })

  Tables { moves, kinds }
}
