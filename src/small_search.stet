// The search for a small choir, which tries every move, 32 at a time.
//
// A long song is cut into sections, for the cores to share. The best paths soon forget how they
// began, and soon merge as they go back, so a section guesses how it starts and ends by running a
// little way into its neighbors. Any section whose guess was wrong is then searched again.
import masks
import parallel
import ./paths { Path, Unsuited, Voicing }
import ./rows
import ./songs { Song }
import ./terms {
  Batch, Kind, Scores, Tables, are_terms, are_within, forbidden, lane_bits, limit, most_terms, plus,
  scale, width,
}
import ./ties

const lane_mask: i32 = (1 << lane_bits) - 1

// A voicing's best origin, with `tied` added if `ties` may have to choose another.
type Parents = [u16; width]
const tied: i32 = 1 << 8

data Total { cost: Int = 0, movement: Int = 0 }

// Relative to each other, a beat's paths move less than this.
const drift = scale / 4

inline fn Total.plus(self, score: i32) -> Total {
  whole = (Int(score) >> lane_bits) + drift
  Total {
    cost: @cost + whole.floor_div(scale),
    movement: @movement + whole.floor_mod(scale) - drift,
  }
}

// `first` is where the beat's batches start. Its scores are relative to that of its first reached
// voicing, and `rise` is how far that is above the previous beat's.
data Layer { first: u32, rise: i32 }

// The best paths to each batch of each beat from `start` on. A score has its lane's number in its
// low bits, and is 0 if it's unreached. The lists are only ever lengthened, to be used again.
type Run {
  start: Size = 0,
  layers: List<Layer> = [],  // With one more at the end, to say where the last beat's batches stop.
  scores: List<Scores> = [],
  reached: List<u32> = [],
  parents: List<Parents> = [],
}
  claim are_stored(@scores)

spec fn are_stored(all: [Scores]) -> Bool {
  every scores in all { are_within(scores, -limit, limit) }
}

// No origin's score and terms add up to less.
const lowest = -(most_terms + 1) * limit

// The best that the first `count` origins in `left` offer each lane, with the lowest origin's
// number if there's a tie. `parts` is how many are open, or 0 if that's only known as this runs.
inline fn best_of<parts>(
  edit left: u32,
  count: Int,
  from: Batch,
  scores: Scores,
  to: [Scores],
) -> Scores {
  proved require are_within(scores, -limit, limit), are_terms(to)
  claim are_within(result, lowest, forbidden)

  own_terms = if parts > 0 { from.terms[..parts] } else { from.terms[..] }
  var best = [forbidden; width]
  for _ in 0..count {
    lane = left.trailing_zeros() % width
    left &= left -% 1
    var sums = [scores[lane]; width]
    for at, own in own_terms {
      invariant are_within(sums, -limit * (at + 1), limit + forbidden * at)

      row = to[own[lane]]
      for k in 0..width { sums[k] = plus(sums[k], row[k]) }
    }

    for k in 0..width { best[k] = min(best[k], sums[k]) }
  }

  best
}

data Offers { scores: Scores, parents: [i32; width] }

// Origins are taken one leaf at a time of the tree that `ties` describes, since within a leaf the
// first one wins.
inline fn offers_for<parts>(from: Kind, scores: [Scores], reached: [u32], to: [Scores]) -> Offers {
  proved require are_stored(scores), are_terms(to)
  claim are_within(result.scores, lowest, forbidden)

  var offers = Offers { scores: [forbidden; width], parents: [0; width] }
  if reached.size == 1 {
    var left = reached[0]
    (count, batch) = (left.count_ones(), from.batches[0])
    first = best_of<parts>(edit left, min(count, rows.lanes), batch, scores[0], to)
    second = best_of<parts>(edit left, count - rows.lanes, batch, scores[0], to)
    for k in 0..width {
      best = min(first[k], second[k])
      offers.scores[k] = best & ~lane_mask
      offers.parents[k] = (best & lane_mask)
        | if (first[k] ^ second[k]) & ~lane_mask == 0 { tied } else { 0 }
    }

    return offers
  }

  var room = rows.lanes
  for index, batch in from.batches {
    var left = reached[index]
    while left != 0 {
      count = min(room, left.count_ones())
      best = best_of<parts>(edit left, count, batch, scores[index], to)
      for k in 0..width {
        (score, parent) = (best[k] & ~lane_mask, i32(index * width) | (best[k] & lane_mask))
        kept = if score == offers.scores[k] { offers.parents[k] | tied } else { offers.parents[k] }
        offers.parents[k] = if score < offers.scores[k] { parent } else { kept }
        offers.scores[k] = min(offers.scores[k], score)
      }

      room = if count == room { rows.lanes } else { room - count }
    }
  }

  offers
}

// Stores a batch's scores, relative to `zero`, and makes sure that they fit.
inline fn Run.store(edit self, at: Size, scores: Scores, reached: u32, zero: i32) {
  proved require -32 * limit <= zero <= 3 * limit
  proved require every k in 0..width {
    (reached >> k) & 1 == 0 or -32 * limit <= scores[k] <= 3 * limit
  }

  offset = -zero
  var relative = [i32(0); width]
  for k in 0..width {
    invariant are_within(relative, -40 * limit, 40 * limit)

    relative[k] = if (reached >> k) & 1 == 1 { plus(scores[k], offset) | i32(k) } else { 0 }
  }

  too_far = masks.bitmask_x32(k => {
    has_drifted = plus(relative[k], drift << lane_bits) & ((2 * drift) << lane_bits) != 0
    has_drifted | (u32.wrap(plus(relative[k], limit)) >= 2 * limit)
  })

  if too_far != 0 { fail Unsuited {} }
  @scores[at] = relative
  @reached[at] = reached
}

inline fn Run.make_room(edit self, batches: Size) {
  if batches <= @reached.size { return }
  @scores.grow_to(batches + 256, [0; width])
  @reached.grow_to(batches + 256, 0)
  @parents.grow_to(batches + 256, [0; width])
}

inline fn Run.add_layer<parts>(edit self, from: Kind, to: Kind) {
  (previous, first) = (@layers[@layers.size - 2].first, @layers[@layers.size - 1].first)
  @make_room(first + to.batches.size)

  var zero: i32? = none
  for index, batch in to.batches {
    invariant are_stored(@scores) and -32 * limit <= (zero else 0) <= 3 * limit

    offers =
      offers_for<parts>(from, @scores[previous..first], @reached[previous..first], batch.rows)
    var scores = copy offers.scores, parents = [u16(0); width]
    for at, term in from.shared_terms {
      invariant are_within(scores, lowest - limit * at, forbidden * (at + 1))

      row = batch.rows[term]
      for k in 0..width { scores[k] = plus(scores[k], row[k]) }
    }

    reached = batch.used & masks.bitmask_x32(k => scores[k] < 2 * limit)
    for k in 0..width { scores[k] = plus(scores[k], batch.prices[k]) }
    for k in 0..width { parents[k] = u16.wrap(offers.parents[k]) }
    if zero is none and reached != 0 { zero = scores[reached.trailing_zeros()] }
    @store(first + index, scores, reached, zero else 0)
    @parents[first + index] = parents
  }

  @layers[@layers.size - 1].rise = zero else fail Unsuited {}
  @layers.push(Layer { first: first + u32(to.batches.size), rise: 0 })
}

simd fn Run.advance(edit self, song: Song, tables: Tables, end: Size) {
  for at in @start + 1..end {
    (from, to) = (tables.kinds[song.order[at - 1]], tables.kinds[song.order[at]])
    match from.batches[0].terms.size {
      2 => @add_layer<2>(from, to)
      3 => @add_layer<3>(from, to)
      4 => @add_layer<4>(from, to)
      else => @add_layer<0>(from, to)
    }
  }
}

// How a search stood at one beat.
type Standing { scores: List<Scores>, reached: List<u32> }
  claim are_stored(@scores)

// With no standing, the beat is treated as the song's first.
fn Run.restart(edit self, start: Size, kind: Kind, standing: read Standing?) {
  @make_room(kind.batches.size)
  rise = if standing is none { kind.batches[0].prices[0] } else { 0 }
  for index, batch in kind.batches {
    if standing is some(known) {
      (@scores[index], @reached[index]) = (known.scores[index], known.reached[index])
    } else {
      @store(index, batch.prices, batch.used, rise)
    }
  }

  @start = start
  @layers.clear()
  @layers.extend([Layer { first: 0, rise }, Layer { first: u32(kind.batches.size), rise: 0 }])
}

fn Run.standing(self, at: Size) -> Standing {
  (first, end) = (@layers[at - @start].first, @layers[at - @start + 1].first)
  Standing { scores: @scores[first..end].list(), reached: @reached[first..end].list() }
}

// Each of a beat's reached voicings, with its score.
fn Run.reached_at(self, at: Size) -> List<(Size, Int)> {
  (first, end) = (@layers[at - @start].first, @layers[at - @start + 1].first)
  var all = List<(Size, Int)>()
  all.reserve((end - first) * width)
  for batch, scores in @scores[first..end] {
    rows.each_lane(
      @reached[first + batch],
      k => all.push((batch * width + k, scores[k] >> lane_bits)),
    )
  }

  all
}

// The best path to a voicing, in the terms of the run's first beat.
fn Run.total(self, at: Size, voicing: Size) -> Total {
  var total = Total {}
  for layer in @layers[..at - @start + 1] { total = total.plus(layer.rise) }
  total.plus(@scores[@layers[at - @start].first + voicing / width][voicing % width])
}

fn Run.break_tie(self, song: Song, tables: Tables, at: Size, voicing: Size) -> Size {
  (from, to) = (tables.kinds[song.order[at - 1]], tables.kinds[song.order[at]])
  (origins, end) = (@reached_at(at - 1), to.pitches[voicing])
  term_rows = to.batches[voicing / width].rows

  var best = Int.max_value(), ranks = List<Size>()
  for rank, (origin, score) in origins {
    terms_sum = from.batches[origin / width].terms.sum(
      own => Int(term_rows[own[origin % width]][voicing % width])
    )

    total = score + (terms_sum >> lane_bits)
    if total < best { ranks.clear() }
    if total <= best { ranks.push(rank) }
    best = min(best, total)
  }

  chosen = ties.first_met(ranks, (first, past) => {
    var least = Int.max_value(), lows = [u8(127); most_terms], highs = [u8(0); most_terms]
    for (origin, score) in origins[first..].first_items(past - first) {
      least = min(least, score)
      for part, pitch in from.pitches[origin] {
        (lows[part], highs[part]) = (min(lows[part], pitch), max(highs[part], pitch))
      }
    }

    least + tables.scorer.least_score(lows, highs, end)
  })

  origins[ranks[chosen]].0
}

// The voicing before this one, on the best path to it.
inline fn Run.parent(self, song: Song, tables: Tables, at: Size, voicing: Size) -> Size {
  parent = @parents[@layers[at - @start].first + voicing / width][voicing % width]
  if parent < u16(tied) { parent } else { @break_tie(song, tables, at, voicing) }
}

// How a section's search stood at the beat before its first, or at its last.
data Seam { standing: Standing, voicing: Size }

data Section { entry: Seam, exit: Seam, total: Total }

// A section's length, and how far it runs into each neighbor, in beats.
pub data Cut { size: Size = 1024, overlap: Size = 32 }

// Fills in the steps from beat `start` on. It guesses whichever of the other two isn't given.
fn Run.search(
  edit self,
  song: Song,
  tables: Tables,
  overlap: Size,
  start: Size,
  edit steps: [u32],
  entry: read Standing? = none,
  exit_voicing: Size? = none,
) -> Section {
  (entry_at, exit_at) = (max(start - 1, 0), start + steps.size - 1)
  first = if entry is none { max(entry_at - overlap, 0) } else { entry_at }
  last = if exit_voicing is none { min(exit_at + overlap, song.order.size - 1) } else { exit_at }
  @restart(first, tables.kinds[song.order[first]], entry)
  @advance(song, tables, last + 1)

  var voicing = exit_voicing
    else @reached_at(last).min_by(reached => reached.1)?.0
    else panic("each layer is reached")
  for at in reverse exit_at + 1..=last { voicing = @parent(song, tables, at, voicing) }

  exit = Seam { standing: @standing(exit_at), voicing }
  for at in reverse start..=exit_at {
    steps[at - start] = u32(tables.kinds[song.order[at]].first_voicing + voicing)
    if at > 0 { voicing = @parent(song, tables, at, voicing) }
  }

  before = if start == 0 { Total {} } else { @total(entry_at, voicing) }
  after = @total(exit_at, exit.voicing)
  Section {
    entry: Seam { standing: @standing(entry_at), voicing },
    exit,
    total: Total { cost: after.cost - before.cost, movement: after.movement - before.movement },
  }
}

// One thread searches this many sections in the same memory.
const sections_at_once = 8

pub fn cheapest_path(song: Song, cut: Cut = Cut {}) -> Path {
  tables = Tables.new(song)
  var steps = List.filled(song.order.size, u32(0))
  share = cut.size * sections_at_once
  edges = List.filled_by(steps.size.ceil_div(share) + 1, at => min(at * share, steps.size))
  var sections = parallel
    .map_parts(edit steps, edges, (index, edit some_steps) => {
      var run = Run {}
      List.filled_by(some_steps.size.ceil_div(cut.size), at => {
        start = edges[index] + at * cut.size
        run.search(song, tables, cut.overlap, start, edit some_steps.chunk_up_to(at, cut.size))
      })
    })
    .flatten()

  // The first section's entry is right, and each right entry makes its exit's scores right.
  var again = Run {}
  for index in 1..sections.size {
    known = sections[index - 1].exit.standing
    if sections[index].entry.standing == known { continue }
    edit own = steps.chunk_up_to(index, cut.size)
    sections[index] = again.search(song, tables, cut.overlap, index * cut.size, edit own, known)
  }

  // In the same way, the last section's final voicing is right.
  for index in reverse 0..sections.size - 1 {
    wanted = sections[index + 1].entry.voicing
    if sections[index].exit.voicing == wanted { continue }
    known: read Standing? = if index > 0 { sections[index].entry.standing } else { none }
    edit own = steps.chunk_up_to(index, cut.size)
    sections[index] = again.search(song, tables, 0, index * cut.size, edit own, known, wanted)
  }

  var voicings = List<Voicing>()
  for index, kind in tables.kinds {
    for pitches in kind.pitches { voicings.push(Voicing { kind: u32(index), pitches }) }
  }

  Path {
    voicings,
    steps,
    cost: sections.sum(section => section.total.cost),
    movement: sections.sum(section => section.total.movement),
  }
}
