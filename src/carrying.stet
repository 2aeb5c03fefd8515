// Carries a lower bound on the cost of each path from one grid to the next.
//
// Each part has tolls of its own. So the parts can move one at a time, each by trying a handful of
// pitches, where whole voicings would have to try every pair.
import ./bounds { Bound, add_tolls }
import ./fans { Fans }
import ./grids { Grid }
import ./halves { Half, Voice, Wide, most_choices, span }
import ./paths { Unsuited }
import ./routes { Route, Routes, link_row }
import ./rows { Row }
import ./tolls { PairTolls, Sources, is_pinned, most_toll }

// Rows of bounds that are used again for each move.
type Buffer<B> { most_rows: Size, rows: List<[B; span]> = [] }

// Partway through a move, some parts have their new choices and the others their old ones. That can
// take far more rows than either grid, if the two chords have different parts open.
fn Buffer.make_room<B: Bound>(edit self, count: Size) {
  if count > @most_rows { fail Unsuited {} }
  @rows.grow_to(count, [B.barred; span])
}

// Each part moves from the front rows to the back ones, and then the two change places.
type Relay<B> { front: Buffer<B>, back: Buffer<B> }

// Memory that's used again for each move.
pub type Scratch<B> {
  fans: List<Fans<B>>,  // For each part.
  relay: Relay<B>,
  spread: Buffer<B>,  // One strip's bounds, with a row for each upper deal that was dealt.
  turned: Buffer<B>,  // The bounds once the upper parts have moved, with a row for each lower deal.
  tile: [[B; span]; span],  // One square of bounds, as it's turned.
}

pub fn Scratch.new<B: Bound>(most_rows: Size) -> Scratch<B> {
  empty = Buffer<B> { most_rows }
  Scratch {
    fans: [],
    relay: Relay { front: empty, back: empty },
    spread: empty,
    turned: empty,
    tile: [[B.barred; span]; span],
  }
}

// A linked pair's tolls on one route, for each of the first part's new choices and then the
// second's.
data LinkTolls<B> { first: Size, second: Size, rows: List<Sources<B>> }

simd fn LinkTolls.new<B: Bound>(
  pair: PairTolls,
  route: Route,
  from: Grid,
  to: Grid,
) -> LinkTolls<B> {
  var rows = List<Sources<B>>()
  for first in 0..to.voice(pair.first).choices.size {
    for second in 0..to.voice(pair.second).choices.size {
      rows.push(link_row<B>(pair, route, from, to, first, second))
    }
  }

  LinkTolls { first: pair.first, second: pair.second, rows }
}

// Adds a link from an upper part to a lower one's fans, whose lanes are one strip of upper deals.
simd fn LinkTolls.add_across<B: Bound>(self, to: Grid, strip: Size, most: B, edit fans: Fans<B>) {
  (picks, after) = (to.upper.strip(strip)[@first], to.voice(@second))
  fans.add(most, (choice, source) => {
    var by_pick = [B.barred; most_choices], tolls = [B.barred; span]
    for pick in 0..to.voice(@first).choices.size {
      by_pick[pick] = @rows[pick * after.choices.size + choice][source]
    }

    for k in 0..span { tolls[k] = by_pick[Int(picks[k] & 15)] }
    tolls
  })
}

// Moves a part that's linked to earlier ones in its half, after one deal of those at a time.
simd fn move_linked<B: Bound>(
  before: Voice,
  after: Voice,
  deals: [Row],
  links: [LinkTolls<B>],
  most: B,
  fans: Fans<B>,
  from: [[B; span]],
  edit to: [[B; span]],
) {
  (from_size, to_size) = (before.followers.sum(), before.followers[before.choices.size - 1])
  var own = copy fans, done = 0
  for deal, picks in deals {
    var extras = [[B.of(0); most_choices]; most_choices]
    for link in links {
      for choice, row in link.rows.chunk(picks[link.first], after.choices.size) {
        var sums = extras[choice]
        for k in 0..most_choices { sums[k] = add_tolls(sums[k], row[k], most) }
        extras[choice] = sums
      }
    }

    own.restore(fans)
    own.add(most, (choice, source) => [extras[choice][source]; span])
    fanout = after.fanouts[deal..deal + 1]
    own.move_part(before, fanout, from[deal * from_size..], edit to[done * to_size..])
    done += after.fanouts[deal]
  }
}

// One half's share of a move, along one route.
data Leg<B> {
  before: read Half,
  after: read Half,
  links: List<LinkTolls<B>>,  // Those whose second part is in this half.
  most: B,                    // The highest toll for one of its parts.
}

// Moves each part in turn. `from` has a row for each of the half's old deals, and the relay's front
// ends up with one for each of its new ones.
fn Leg.move_parts<B: Bound>(self, by_part: [Fans<B>], from: [[B; span]], edit relay: Relay<B>) {
  var has_moved = false
  for index, voice in @before.voices {
    (next, part) = (@after.voices[index], @before.first_part + index)
    if is_pinned(voice, next) { continue }

    deals = @after.voices.get(index + 1)?.fanouts.size else @after.dealt_count
    relay.back.make_room(deals * voice.followers[voice.choices.size - 1])
    start = if has_moved { relay.front.rows[..] } else { from }
    own = @links.filter(link => link.second == part and link.first >= @before.first_part)
    if own.is_empty() {
      by_part[part].move_part(voice, next.fanouts, start, edit relay.back.rows)
    } else {
      earlier = @after.deals_before(index)
      move_linked(voice, next, earlier, own, @most, by_part[part], start, edit relay.back.rows)
    }

    swap(edit relay.front.rows, edit relay.back.rows)
    has_moved = true
  }

  if not has_moved { relay.front.rows = from.list() }
}

simd fn bar<B: Bound>(edit some_rows: [[B; span]]) {
  for edit row in some_rows { row = [B.barred; span] }
}

// This also brings the bounds back down to the cap.
simd fn scatter<B: Bound>(from: [[B; span]], positions: [u32], edit to: [[B; span]]) {
  for at, position in positions {
    var row = from[at]
    for k in 0..span {
      row[k] = if row[k] == B.barred { B.barred } else { min(row[k], B.cap) }
    }

    to[position] = row
  }
}

spec fn arrival<B: Bound>(moved: B, price: u8, floor: B) -> Int {
  if moved == B.barred or price == grids.barred { return B.barred.points() }
  min(max(moved.points() - floor.points(), 0) + price, B.cap.points())
}

// Takes `floor` off the moves' bounds, and adds the voicings' own prices. It keeps any lower bound
// that another route has left.
simd fn arrive<B: Bound>(moved: [[B; span]], prices: [Wide], floor: B, edit bounds: [[B; span]]) {
  require moved.size == bounds.size, prices.size == bounds.size

  // A cell is barred just if its move or its voicing is, and no sum wraps or comes out too high.
  claim every at, row in bounds {
    every k in 0..span {
      row[k].points()
        == min((old bounds)[at][k].points(), arrival(moved[at][k], prices[at][k], floor))
    }
  }

  for at, edit row in bounds {
    (so_far, price) = (moved[at], prices[at])
    var totals = copy row
    for k in 0..span {
      own = B.of_price(price[k])
      total = min(so_far[k].minus(floor).plus(own), B.cap)
      totals[k] = min(totals[k], if max(so_far[k], own) == B.barred { B.barred } else { total })
    }

    row = totals
  }
}

// A move between two grids, along one of its routes.
data Trip<B> { from: read Grid, to: read Grid, routes: read Routes<B>, route: Route }

fn Trip.leg<B: Bound>(self, before: Half, after: Half) -> Leg<B> {
  var links = List<LinkTolls<B>>()
  for pair in @routes.links {
    if before.first_part <= pair.second < before.first_part + before.voices.size {
      links.push(LinkTolls.new<B>(pair, @route, @from, @to))
    }
  }

  Leg { before, after, links, most: most_toll<B>(before, after) }
}

// Sets the fans of each part that moves in a leg to its own tolls.
simd fn Trip.widen<B: Bound>(self, leg: Leg<B>, edit by_part: [Fans<B>]) {
  var rows = [[B.barred; most_choices]; most_choices]
  for index, voice in leg.before.voices {
    (next, part) = (leg.after.voices[index], leg.before.first_part + index)
    if is_pinned(voice, next) { continue }
    for choice in 0..next.choices.size { rows[choice] = @routes.row(@route, part, choice) }
    by_part[part].fill(voice.choices.size, rows[..next.choices.size])
  }
}

// Puts back the deals of a half that were compacted away, as barred rows.
fn spread_out<B: Bound>(half: Half, kept: [[B; span]], edit spread: Buffer<B>) {
  spread.make_room(half.dealt_count)
  bar(edit spread.rows[..half.dealt_count])
  scatter(kept, half.positions[..kept.size], edit spread.rows)
}

// Moves the upper parts in each strip of `bounds`, and leaves the result in `scratch.turned`.
fn Trip.move_upper<B: Bound>(self, bounds: [[B; span]], edit scratch: Scratch<B>) {
  (leg, lower) = (@leg(@from.upper, @to.upper), @from.lower)
  @widen(leg, edit scratch.fans)

  needed = leg.after.strip_count() * lower.dealt_count
  scratch.turned.make_room(needed)
  if lower.count() < lower.dealt_count { bar(edit scratch.turned.rows[..needed]) }

  for strip in 0..lower.strip_count() {
    kept = bounds.chunk(strip, leg.before.count())
    is_whole = kept.size == leg.before.dealt_count
    if not is_whole { spread_out(leg.before, kept, edit scratch.spread) }
    start = if is_whole { kept } else { scratch.spread.rows[..] }
    leg.move_parts(scratch.fans, start, edit scratch.relay)

    columns = lower.positions[..lower.count()].chunk_up_to(strip, span)
    for group in 0..leg.after.strip_count() {
      chosen = leg.after.positions.chunk(group, span)
      B.transpose(scratch.relay.front.rows, chosen, columns.size, edit scratch.tile)
      scatter(scratch.tile, columns, edit scratch.turned.rows.chunk(group, lower.dealt_count))
    }
  }
}

// Moves the lower parts in each group of 64 upper deals, turns the result back, and keeps it in
// `next` wherever it's less than another route's.
fn Trip.move_lower<B: Bound>(self, floor: B, edit scratch: Scratch<B>, edit next: [[B; span]]) {
  (leg, upper) = (@leg(@from.lower, @to.lower), @to.upper)
  for group in 0..upper.strip_count() {
    // What a link from an upper part adds to the fans is only right for one group.
    if group == 0 or not leg.links.is_empty() { @widen(leg, edit scratch.fans) }
    for link in leg.links {
      if link.first < leg.before.first_part {
        link.add_across(@to, group, leg.most, edit scratch.fans[link.second])
      }
    }

    start = scratch.turned.rows.chunk(group, leg.before.dealt_count)
    leg.move_parts(scratch.fans, start, edit scratch.relay)

    count = min(span, upper.count() - group * span)
    for strip in 0..leg.after.strip_count() {
      chosen = leg.after.positions.chunk(strip, span)
      B.transpose(scratch.relay.front.rows, chosen, count, edit scratch.tile)
      first = strip * upper.count() + group * span
      end = first + count
      arrive(scratch.tile[..count], @to.prices[first..end], floor, edit next[first..end])
    }
  }
}

// Returns a bound for each cell of `to`, which is short of `floor` and the tolls' base. It's
// `barred` just if the cell can't be reached. `floor` is at most the least of `bounds`.
pub fn carry<B: Bound>(
  from: Grid,
  bounds: [[B; span]],
  floor: B,
  routes: Routes<B>,
  to: Grid,
  edit scratch: Scratch<B>,
) -> List<[B; span]> {
  var next = List.filled(to.prices.size, [B.barred; span])
  scratch.fans.grow_to(routes.tolls.by_part.size, Fans.new<B>())
  for route in routes.all {
    trip = Trip { from, to, routes, route }
    trip.move_upper(bounds, edit scratch)
    trip.move_lower(floor, edit scratch, edit next)
  }

  next
}
