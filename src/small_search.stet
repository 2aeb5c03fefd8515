// The search for a small choir, which tries every move, 32 at a time.
//
// A long song is cut into sections, for the cores to share. The best paths soon forget how they
// began, and soon merge as they go back, so a section guesses how it starts and ends by running a
// little way into its neighbors. Any section whose guess was wrong is then searched again.
import hint
import masks
import parallel
import ./paths { Path, Unsuited, Voicing }
import ./rows
import ./songs { Song }
import ./terms { Kind, Scores, Tables, forbidden, lane_bits, limit, scale, width }
import ./ties

const lane_mask: i32 = (1 << lane_bits) - 1

// The best paths to one batch of a beat's voicings. Scores are relative to that of the beat's first
// reached voicing, and have their lane's number in their low bits. They're 0 where it's unreached.
data Reach { scores: Scores, reached: u32 }

// A voicing's best origin, with `tied` added if `ties` may have to choose another.
type Parents = [u16; width]
const tied: i32 = 1 << 8

data Total { cost: Int = 0, movement: Int = 0 }

// Relative to each other, a beat's paths move less than this.
const drift = scale / 4

inline fn Total.plus(self, score: i32) -> Total {
  whole = (Int(score) >> lane_bits) + drift
  Total {
    cost: @cost + whole.floor_div(scale),
    movement: @movement + whole.floor_mod(scale) - drift,
  }
}

// `first` is where the beat's batches start, and `base` is what its scores are relative to.
data Layer { first: Size, base: Total }

// The layers from the beat `start` on.
type Run { start: Size, layers: List<Layer>, reaches: List<Reach>, parents: List<Parents> }

// The best that some origins offer each lane.
data Offers { scores: Scores = [forbidden; width], parents: [i32; width] = [0; width] }

// Takes in the offers of some origins from the batch that starts with voicing `first`.
inline fn Offers.add(edit self, best: Scores, first: i32) {
  for k in 0..width {
    score = best[k] & ~lane_mask
    kept = if score == @scores[k] { @parents[k] | tied } else { @parents[k] }
    @parents[k] = if score < @scores[k] { first | (best[k] & lane_mask) } else { kept }
    @scores[k] = min(@scores[k], score)
  }
}

// `count` is `from.terms_each`, or 0 if that's only known as this runs.
inline fn offers_for<count>(from: Kind, origins: [Reach], term_rows: [Scores]) -> Offers {
  terms_each = if count > 0 { count } else { from.terms_each }
  var offers = Offers {}, room = rows.lanes
  for batch, reach in origins {
    own_terms = from.terms[batch * width * terms_each..]
    var left = u64(reach.reached)
    while left != 0 {
      // Within one leaf of the tree that `ties` describes, the lowest lane wins.
      var best = [forbidden; width]
      taken = min(room, left.count_ones())
      for _ in 0..taken {
        lane = masks.first_set_bit(left) & (width - 1)
        left = masks.clear_first_set_bit(left)
        var sums = [reach.scores[lane]; width]
        for term in own_terms[lane * terms_each..lane * terms_each + terms_each] {
          row = term_rows[term]
          for k in 0..width { sums[k] = sums[k] +% row[k] }
        }

        for k in 0..width { best[k] = min(best[k], sums[k]) }
      }

      offers.add(best, i32(batch * width))
      room = if taken == room { rows.lanes } else { room - taken }
    }
  }

  offers
}

// Makes the newest layer's scores relative, once they're all known, and makes sure that they fit.
inline fn Run.end_layer(edit self, first: Size, base: Total) {
  edit newest = @reaches[first..]
  leader = newest.first_where(reach => reach.reached != 0) else fail Unsuited {}
  zero = leader.scores[masks.first_set_bit(u64(leader.reached))]

  for edit reach in newest {
    var scores = reach.scores
    for k in 0..width {
      scores[k] = if scores[k] < forbidden { (scores[k] -% zero) | i32(k) } else { 0 }
    }

    too_far = masks.bitmask_x32(k => {
      has_drifted = (scores[k] +% (drift << lane_bits)) & ((2 * drift) << lane_bits) != 0
      has_drifted | (u32.wrap(scores[k] +% limit / 2) >= limit)
    })

    if too_far != 0 { fail Unsuited {} }
    reach.scores = scores
  }

  @layers.push(Layer { first, base: base.plus(zero) })
}

simd fn Run.advance(edit self, song: Song, tables: Tables, end: Size) {
  for at in @start + @layers.size..end {
    (from, to) = (tables.kinds[song.order[at - 1]], tables.kinds[song.order[at]])
    (previous, first) = (@layers[@layers.size - 1], @reaches.size)
    for batch in to.batches {
      origins = @reaches[previous.first..first]
      offers = match from.terms_each {
        3 => offers_for<3>(from, origins, batch.rows)
        4 => offers_for<4>(from, origins, batch.rows)
        5 => offers_for<5>(from, origins, batch.rows)
        6 => offers_for<6>(from, origins, batch.rows)
        else => offers_for<0>(from, origins, batch.rows)
      }

      var scores = offers.scores, parents = [u16(0); width]
      for term in from.shared_terms {
        row = batch.rows[term]
        for k in 0..width { scores[k] = scores[k] +% row[k] }
      }

      reached = batch.used & masks.bitmask_x32(k => scores[k] < 2 * limit)
      for k in 0..width {
        is_reached = (reached >> k) & 1 == 1
        scores[k] = if is_reached { scores[k] +% batch.prices[k] } else { forbidden }
      }

      for k in 0..width { parents[k] = u16.wrap(offers.parents[k]) }
      @reaches.push(Reach { scores, reached })
      @parents.push(parents)
    }

    @end_layer(first, previous.base)
  }
}

// With no `reaches`, the beat is treated as the song's first.
fn Run.new(start: Size, end: Size, kind: Kind, reaches: [Reach]?) -> Run {
  var run = Run { start, layers: [], reaches: [], parents: [] }
  run.layers.reserve(end - start)
  run.reaches.reserve(2 * (end - start))
  run.parents.reserve(2 * (end - start))
  run.parents.grow_to(kind.batches.size, [0; width])

  if reaches is some(known) {
    run.reaches.extend(known)
    run.layers.push(Layer { first: 0, base: Total {} })
    return run
  }

  for batch in kind.batches {
    var scores = batch.prices
    for k in batch.used.count_ones()..width { scores[k] = forbidden }
    run.reaches.push(Reach { scores, reached: batch.used })
  }

  run.end_layer(0, Total {})
  run
}

fn Run.reaches_at(self, at: Size) -> [Reach] {
  @reaches[@layers[at - @start].first..@layers.get(at - @start + 1)?.first else @reaches.size]
}

// Each of a beat's reached voicings, with its score.
fn Run.reached_at(self, at: Size) -> List<(Size, Int)> {
  var all = List<(Size, Int)>()
  all.reserve(2 * width)
  for batch, reach in @reaches_at(at) {
    for k, score in reach.scores {
      if (reach.reached >> k) & 1 == 1 { all.push((batch * width + k, score >> lane_bits)) }
    }
  }

  all
}

fn Run.total(self, at: Size, voicing: Size) -> Total {
  @layers[at - @start].base.plus(@reaches_at(at)[voicing / width].scores[voicing % width])
}

fn Run.break_tie(self, song: Song, tables: Tables, at: Size, voicing: Size) -> Size {
  hint.no_inline()

  (from, to) = (tables.kinds[song.order[at - 1]], tables.kinds[song.order[at]])
  (origins, end) = (@reached_at(at - 1), to.pitches[voicing])
  term_rows = to.batches[voicing / width].rows

  var best = Int.max_value(), ranks = List<Size>()
  for rank, (origin, score) in origins {
    own_terms = from.terms.chunk(origin, from.terms_each)
    total = score + (own_terms.sum(term => Int(term_rows[term][voicing % width])) >> lane_bits)
    if total < best { ranks.clear() }
    if total <= best { ranks.push(rank) }
    best = min(best, total)
  }

  chosen = ties.first_met(ranks, (first, past) => {
    var least = Int.max_value()
    var lows = List.filled(end.size, u8(127))
    var highs = List.filled(end.size, u8(0))
    for (origin, score) in origins[first..].first_items(past - first) {
      least = min(least, score)
      for part, pitch in from.pitches[origin] {
        (lows[part], highs[part]) = (min(lows[part], pitch), max(highs[part], pitch))
      }
    }

    least + tables.moves.least_score(lows, highs, end)
  })

  origins[ranks[chosen]].0
}

// The voicing before this one, on the best path to it.
inline fn Run.parent(self, song: Song, tables: Tables, at: Size, voicing: Size) -> Size {
  parent = @parents[@layers[at - @start].first + voicing / width][voicing % width]
  if parent < u16(tied) { parent } else { @break_tie(song, tables, at, voicing) }
}

// How a section's search stood at the beat before its first, or at its last.
data Seam { reaches: List<Reach>, voicing: Size }

data Section { entry: Seam, exit: Seam, total: Total }

// A section's length, and how far it runs into each neighbor, in beats.
pub data Cut { size: Size = 1024, overlap: Size = 20 }

// Fills in the steps from beat `start` on. It guesses whichever of the other two isn't given.
fn search_section(
  song: Song,
  tables: Tables,
  overlap: Size,
  start: Size,
  edit steps: [u32],
  entry_reaches: [Reach]? = none,
  exit_voicing: Size? = none,
) -> Section {
  (entry_at, exit_at) = (max(start - 1, 0), start + steps.size - 1)
  first = if entry_reaches is none { max(entry_at - overlap, 0) } else { entry_at }
  last = if exit_voicing is none { min(exit_at + overlap, song.order.size - 1) } else { exit_at }
  var run = Run.new(first, last + 1, tables.kinds[song.order[first]], entry_reaches)
  run.advance(song, tables, last + 1)

  var voicing = exit_voicing
    else run.reached_at(last).min_by(reached => reached.1)?.0
    else panic("each layer is reached")
  for at in reverse exit_at + 1..=last { voicing = run.parent(song, tables, at, voicing) }

  exit = Seam { reaches: run.reaches_at(exit_at).list(), voicing }
  for at in reverse start..=exit_at {
    steps[at - start] = u32(tables.kinds[song.order[at]].first_voicing + voicing)
    if at > 0 { voicing = run.parent(song, tables, at, voicing) }
  }

  before = if start == 0 { Total {} } else { run.total(entry_at, voicing) }
  after = run.total(exit_at, exit.voicing)
  Section {
    entry: Seam { reaches: run.reaches_at(entry_at).list(), voicing },
    exit,
    total: Total { cost: after.cost - before.cost, movement: after.movement - before.movement },
  }
}

pub fn cheapest_path(song: Song, cut: Cut = Cut {}) -> Path {
  tables = Tables.new(song)
  var steps = List.filled(song.order.size, u32(0))
  bounds = List.filled_by(steps.size.ceil_div(cut.size) + 1, at => min(at * cut.size, steps.size))
  var sections = parallel.map_parts(
    edit steps,
    bounds,
    (index, edit own) => search_section(song, tables, cut.overlap, bounds[index], edit own),
  )

  // The first section's entry is right, and each right entry makes its exit's scores right.
  for index in 1..sections.size {
    known = sections[index - 1].exit.reaches
    if sections[index].entry.reaches == known { continue }
    edit own = steps[bounds[index]..bounds[index + 1]]
    sections[index] = search_section(song, tables, cut.overlap, bounds[index], edit own, known)
  }

  // In the same way, the last section's final voicing is right.
  for index in reverse 0..sections.size - 1 {
    wanted = sections[index + 1].entry.voicing
    if sections[index].exit.voicing == wanted { continue }
    known: [Reach]? = if index > 0 { sections[index].entry.reaches[..] } else { none }
    edit own = steps[bounds[index]..bounds[index + 1]]
    sections[index] = search_section(song, tables, 0, bounds[index], edit own, known, wanted)
  }

  var voicings = List<Voicing>()
  for index, kind in tables.kinds {
    for pitches in kind.pitches { voicings.push(Voicing { kind: u32(index), pitches }) }
  }

  Path {
    voicings,
    steps,
    cost: sections.sum(section => section.total.cost),
    movement: sections.sum(section => section.total.movement),
  }
}
