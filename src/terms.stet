// The scores of a small choir's moves, as sums of rows that are worked out once.
//
// A move's score has a term for each part. That's its leap, and any parallels that it could make
// with fixed notes or with the parts before it. Few different terms come up in a song. So each kind
// of beat has a row for each of them, with that term's score for a move to each of its voicings.
import masks
import parallel
import ./dealing
import ./moves { Scorer }
import ./paths { Unsuited }
import ./songs { Beat, Song }
import ./spacing { Survivors }

pub const width = 32
pub type Scores = [i32; width]

// A score's low bits are left free for a lane's number, and its movement comes next.
pub const lane_bits = 5
pub const scale = 1 << 10

// A sum of terms is less than this either way, unless one of them is `forbidden`.
pub const limit = 1 << 25
pub const forbidden: i32 = 1 << 27

// This many can be forbidden at once, and still add up in 32 bits.
pub const most_terms = 14

// An overflow guard would keep a sum out of vectors, so each caller proves that there's no need of
// one.
pub inline fn plus(a: i32, b: i32) -> i32 {
  proved require i32.min_value() <= a + b <= i32.max_value()
  claim result == a + b

  a +% b
}

pub spec fn are_within(scores: Scores, low: Int, high: Int) -> Bool {
  every k in 0..width { low <= scores[k] <= high }
}

pub spec fn are_terms(rows: [Scores]) -> Bool {
  every row in rows { are_within(row, -limit, forbidden) }
}

// Past this, large_search.stet is faster.
const most_voicings = 256

// `checked_scorer` and `survivors_of` turn away any song in which one wouldn't fit.
type Score = i32 where -limit <= it <= limit

type Term =
  | leap(part: Size, from: u8)
  | parallel(rest: u16, pair: Size, first: u8, second: u8)  // This is added to an earlier term.

// Up to 32 of a kind's voicings.
pub type Batch {
  pub readonly used: u32,  // Bit k is set if lane k has a voicing.
  pub readonly prices: Scores,
  pub readonly rows: List<Scores>,         // For scorer to these voicings, a row for each term.
  pub readonly terms: List<[u16; width]>,  // For scorer from them, each open part's terms.
}
  claim are_within(@prices, -limit, limit) and are_terms(@rows) and @terms.size <= most_terms

pub type Kind {
  pub readonly pitches: List<List<u8>>,  // For each voicing.
  pub readonly first_voicing: Size = 0,  // How many voicings the kinds before this one have.
  pub readonly batches: List<Batch>,
  pub readonly shared_terms: List<u16>,  // The fixed notes'.
}
  claim @shared_terms.size <= most_terms

pub data Tables { scorer: Scorer, kinds: List<Kind> }

fn checked_scorer(song: Song) -> Scorer {
  spans = song.parts.map(part => part.high - part.low)
  if song.parts.size > most_terms or spans.sum(span => Int(span)) >= scale / 4 { fail Unsuited {} }

  // A short song's own scale is smaller than this one, so its points could overflow at this one.
  points =
    song.rules.sum(rule => if rule.verdict is :charge(each_time) { each_time.abs() } else { 0 })
  if points > u32.max_value() { fail Unsuited {} }

  scorer = Scorer.with_scale(song, scale)
  var most = 0
  for part, leaps in scorer.leaps { most += leaps.scores[min(spans[part], leaps.longest)] }
  for pair in scorer.pairs {
    most += pair.by_size.map(rule => (rule?.score else 0).abs()).max() else 0
  }

  if most >= limit >> lane_bits { fail Unsuited {} }
  scorer
}

fn survivors_of(song: Song, kind: Size) -> Survivors {
  beat = song.kinds[kind]
  survivors = spacing.sift(dealing.deal(song, beat), beat.chord, song.rules)
  if not (0 < survivors.voicings.count <= most_voicings) { fail Unsuited {} }
  if survivors.prices.any(price => price.abs() >= (limit >> lane_bits) / scale) { fail Unsuited {} }
  survivors
}

// Each part's term for a move from one voicing. Terms are numbered as they're met.
fn terms_from(
  beat: Beat,
  from: [u8],
  scorer: Scorer,
  edit numbers: Map<Term, u16>,
) -> [u16; most_terms] {
  var terms = [u16(0); most_terms]
  for part, pitch in from { terms[part] = number(edit numbers, :leap(part, pitch)) }
  for index, pair in scorer.pairs {
    (first, second) = (from[pair.first], from[pair.second])
    if pair.rule_at(first, second) is none { continue }
    part = if beat.fixed[pair.second] is none { pair.second } else { pair.first }
    terms[part] = number(edit numbers, :parallel(terms[part], index, first, second))
  }

  terms
}

// A kind whose batches have no rows yet.
fn Kind.new(
  beat: Beat,
  survivors: Survivors,
  scorer: Scorer,
  edit numbers: Map<Term, u16>,
) -> Kind {
  pitches = List.filled_by(survivors.voicings.count, at => survivors.voicings.pitches(at))
  var open = List<Size>(), shared_terms = List<u16>(), batches = List<Batch>()
  for part, term in terms_from(beat, pitches[0], scorer, edit numbers)[..beat.fixed.size] {
    if beat.fixed[part] is none { open.push(part) } else { shared_terms.push(term) }
  }

  for at, from in pitches {
    if at % width == 0 {
      batches.push(Batch {
        used: 0,
        prices: [0; width],
        rows: [],
        terms: open.map(_ => [u16(0); width]),
      })
    }

    edit batch = batches[at / width]
    (lane, terms) = (at % width, terms_from(beat, from, scorer, edit numbers))
    batch.used |= u32(1) << lane
    batch.prices[lane] = Score(survivors.prices[at] * scale * (1 << lane_bits))
    for index, part in open { batch.terms[index][lane] = terms[part] }
  }

  Kind { pitches, batches, shared_terms }
}

fn number(edit numbers: Map<Term, u16>, term: Term) -> u16 {
  numbers.get_or_insert(term, u16.of(numbers.size) else fail Unsuited {})
}

// `to` has each part's pitch in each lane.
inline fn row_of(term: Term, scorer: Scorer, to: [[u8; width]], earlier: [Scores]) -> Scores {
  proved require are_terms(earlier)

  var row = [i32(0); width]
  match term {
    :leap(part, from) => {
      (leaps, ends) = (scorer.leaps[part], to[part])
      for k in 0..width {
        size = max(ends[k], from) - min(ends[k], from)
        row[k] = if size > leaps.longest { forbidden } else { i32(leaps.scores[size] << lane_bits) }
      }
    }
    :parallel(rest, index, first, second) => {
      pair = scorer.pairs[index]
      rule = pair.rule_at(first, second) else panic("a term has a rule")
      score = if rule.is_forbidden { forbidden } else { Score(rule.score * (1 << lane_bits)) }
      (firsts, seconds, before) = (to[pair.first], to[pair.second], earlier[rest])
      for k in 0..width {
        sum = plus(
          before[k],
          if rule.is_met(firsts[k], seconds[k], first, second) { score } else { 0 },
        )
        row[k] = if sum > 2 * limit { forbidden } else { sum }
      }
    }
  }

  row
}

simd fn rows_for(voicings: [List<u8>], scorer: Scorer, terms: [Term]) -> List<Scores> {
  claim are_terms(result)

  var to = voicings[0].map(pitch => [pitch; width]), rows = List<Scores>()
  for k, pitches in voicings {
    for part, pitch in pitches { to[part][k] = pitch }
  }

  rows.reserve_exact(terms.size)
  for term in terms {
    row = row_of(term, scorer, to, rows)
    if masks.bitmask_x32(k => (row[k] < -limit) | (row[k] > forbidden)) != 0 {
      panic("checked_scorer should have turned this song away")
    }

    rows.push(row)
  }

  rows
}

// Rows only pay if they're used again, so they may take this many bytes for each beat.
fn budget(song: Song) -> Int { max(16 << 20, 256 * song.order.size) }

// How many kinds one thread prepares at a time.
const kinds_at_once = 16

// A beat with no deals may still have a great many for the parts before the one that's stuck.
pub fn is_quick_to_deal(song: Song, beat: Beat) -> Bool {
  0.0 < dealing.count_deals(song, beat, 0, song.parts.size) <= F64(8 * most_voicings)
}

pub fn Tables.new(song: Song) -> Tables {
  if song.kinds.size * 1024 > budget(song)
      or not song.kinds.all(beat => is_quick_to_deal(song, beat)) {
    fail Unsuited {}
  }

  scorer = checked_scorer(song)
  survivors = parallel
    .filled_by(song.kinds.size.ceil_div(kinds_at_once), group => {
      first = group * kinds_at_once
      List.filled_by(
        min(kinds_at_once, song.kinds.size - first),
        at => survivors_of(song, first + at),
      )
    })
    .flatten()

  var numbers = Map<Term, u16>()
  var kinds = List.filled_by(
    survivors.size,
    at => Kind.new(song.kinds[at], survivors[at], scorer, edit numbers),
  )

  for at in 1..kinds.size {
    kinds[at].first_voicing = kinds[at - 1].first_voicing + kinds[at - 1].pitches.size
  }

  terms = numbers.keys()
  if kinds.sum(kind => kind.pitches.size.round_up(width)) * terms.size * 4 > budget(song) {
    fail Unsuited {}
  }

  kinds.parallel_chunks(kinds_at_once, (_, edit group) => {
    for edit kind in group {
      for at, edit batch in kind.batches {
        batch.rows = rows_for(kind.pitches.chunk_up_to(at, width), scorer, terms)
      }
    }
  })

  Tables { scorer, kinds }
}
