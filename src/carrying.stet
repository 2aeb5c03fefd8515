// Carries a lower bound on the cost of each path from one grid to the next.
//
// Each part has tolls of its own. So the parts can move one at a time, each by trying a handful of
// pitches, where whole voicings would have to try every pair.
import ./bounds { PairTolls, Sources, is_pinned, most_toll }
import ./fans { Fans }
import ./grids { Grid }
import ./halves { Half, Voice, Wide, most_choices, span }
import ./paths { Unsuited }
import ./routes { Route, Routes, link_row }
import ./rows { Row }
import ./widths { Bound, add_tolls }

// Memory that's used again for each move.
pub type Scratch<B> {
  most_rows: Size,           // For each list of rows.
  fans: List<Fans<B>> = [],  // For each part.
  spread: List<[B; span]> = [],
  front: List<[B; span]> = [],
  back: List<[B; span]> = [],
  turned: List<[B; span]> = [],
}

pub fn Scratch.new<B>(most_rows: Size) -> Scratch<B> { Scratch<B> { most_rows } }

// Partway through a move, some parts have their new choices and the others their old ones. That can
// take far more rows than either grid, if the two chords have different parts open.
fn make_room<B: Bound>(edit some_rows: List<[B; span]>, count: Size, most_rows: Size) {
  if count > most_rows { fail Unsuited {} }
  some_rows.grow_to(count, [B.barred; span])
}

// Sets each part's fans to its own tolls.
simd fn widen<B: Bound>(
  routes: Routes<B>,
  route: Route,
  from: Grid,
  to: Grid,
  edit by_part: List<Fans<B>>,
) {
  by_part.grow_to(routes.tolls.by_part.size, Fans.new<B>())
  var rows = [[B.barred; most_choices]; most_choices]
  for part, edit own in by_part {
    choices = to.voice(part).choices.size
    for choice in 0..choices { rows[choice] = routes.row(route, part, choice) }
    own.fill(from.voice(part).choices.size, rows[..choices])
  }
}

// A linked pair's tolls on one route, for each of the first part's new choices and then the
// second's.
data Link<B> { first: Size, second: Size, rows: List<Sources<B>> }

simd fn Link.new<B: Bound>(pair: PairTolls, route: Route, from: Grid, to: Grid) -> Link<B> {
  var rows = List<Sources<B>>()
  for first in 0..to.voice(pair.first).choices.size {
    for second in 0..to.voice(pair.second).choices.size {
      rows.push(link_row<B>(pair, route, from, to, first, second))
    }
  }

  Link { first: pair.first, second: pair.second, rows }
}

// Adds a link from an upper part to a lower one's fans, whose lanes are one strip of upper deals.
simd fn Link.add_across<B: Bound>(self, to: Grid, strip: Size, most: B, edit fans: Fans<B>) {
  (picks, after) = (to.upper.strip(strip)[@first], to.voice(@second))
  fans.add(most, (choice, source) => {
    var by_pick = [B.barred; most_choices], tolls = [B.barred; span]
    for pick in 0..to.voice(@first).choices.size {
      by_pick[pick] = @rows[pick * after.choices.size + choice][source]
    }

    for k in 0..span { tolls[k] = by_pick[Int(picks[k] & 15)] }
    tolls
  })
}

// Moves a part that's linked to earlier ones in its half, after one deal of those at a time.
simd fn move_linked<B: Bound>(
  before: Voice,
  after: Voice,
  deals: [Row],
  links: [Link<B>],
  most: B,
  fans: Fans<B>,
  from: [[B; span]],
  edit to: [[B; span]],
) {
  (from_size, to_size) = (before.followers.sum(), before.followers[before.choices.size - 1])
  var own = copy fans, done = 0
  for deal, picks in deals {
    var extras = [[B.of(0); most_choices]; most_choices]
    for link in links {
      for choice, row in link.rows.chunk(picks[link.first], after.choices.size) {
        var sums = extras[choice]
        for k in 0..most_choices { sums[k] = add_tolls(sums[k], row[k], most) }
        extras[choice] = sums
      }
    }

    own.restore(fans)
    own.add(most, (choice, source) => [extras[choice][source]; span])
    fanout = after.fanouts[deal..deal + 1]
    own.move_part(before, fanout, from[deal * from_size..], edit to[done * to_size..])
    done += after.fanouts[deal]
  }
}

// Moves each part of one half in turn. `from` has a row for each of its old deals, and `front` ends
// up with one for each of its new ones.
fn move_half<B: Bound>(
  before: Half,
  after: Half,
  fans: [Fans<B>],
  links: [Link<B>],
  most: B,
  from: [[B; span]],
  edit front: List<[B; span]>,
  edit back: List<[B; span]>,
  most_rows: Size,
) {
  var has_moved = false
  for index, voice in before.voices {
    (next, part) = (after.voices[index], before.first_part + index)
    if is_pinned(voice, next) { continue }

    deals = after.voices.get(index + 1)?.fanouts.size else after.dealt_count
    make_room(edit back, deals * voice.followers[voice.choices.size - 1], most_rows)
    start = if has_moved { front[..] } else { from }
    own = links.filter(link => link.second == part and link.first >= before.first_part)
    if own.is_empty() {
      fans[part].move_part(voice, next.fanouts, start, edit back)
    } else {
      move_linked(voice, next, after.deals_before(index), own, most, fans[part], start, edit back)
    }

    swap(edit front, edit back)
    has_moved = true
  }

  if not has_moved { front = from.list() }
}

simd fn bar<B: Bound>(edit some_rows: [[B; span]]) {
  for edit row in some_rows { row = [B.barred; span] }
}

// This also brings the bounds back down to the cap.
simd fn scatter<B: Bound>(from: [[B; span]], positions: [u32], edit to: [[B; span]]) {
  for at, position in positions {
    var row = from[at]
    for k in 0..span {
      row[k] = if row[k] == B.barred { B.barred } else { min(row[k], B.cap) }
    }

    to[position] = row
  }
}

spec fn arrival<B: Bound>(moved: B, price: u8, floor: B) -> Int {
  if moved == B.barred or price == grids.barred { return B.barred.points() }
  min(max(moved.points() - floor.points(), 0) + price, B.cap.points())
}

// Takes `floor` off the moves' bounds, and adds the voicings' own prices. It keeps any lower bound
// that another route has left.
simd fn arrive<B: Bound>(moved: [[B; span]], prices: [Wide], floor: B, edit bounds: [[B; span]]) {
  require moved.size == bounds.size, prices.size == bounds.size

  // A cell is barred just if its move or its voicing is, and no sum wraps or comes out too high.
  claim every at, row in bounds {
    every k in 0..span {
      row[k].points()
        == min((old bounds)[at][k].points(), arrival(moved[at][k], prices[at][k], floor))
    }
  }

  for at, edit row in bounds {
    (so_far, price) = (moved[at], prices[at])
    var totals = copy row
    for k in 0..span {
      own = B.of_price(price[k])
      total = min(so_far[k].minus(floor).plus(own), B.cap)
      totals[k] = min(totals[k], if max(so_far[k], own) == B.barred { B.barred } else { total })
    }

    row = totals
  }
}

// Lowers `next` to the bounds along one route.
fn carry_along<B: Bound>(
  route: Route,
  from: Grid,
  bounds: [[B; span]],
  floor: B,
  routes: Routes<B>,
  to: Grid,
  edit scratch: Scratch<B>,
  edit next: [[B; span]],
) {
  (most_rows, split) = (scratch.most_rows, from.lower.first_part)
  (above, below) = (most_toll<B>(from.upper, to.upper), most_toll<B>(from.lower, to.lower))
  links = routes.links.map(pair => Link.new<B>(pair, route, from, to))
  var tile = [[B.barred; span]; span]

  // The upper parts move in each strip. The result is turned, so that each row is a lower deal.
  widen(routes, route, from, to, edit scratch.fans)
  turned_size = from.lower.dealt_count
  needed = to.upper.strip_count() * turned_size
  make_room(edit scratch.turned, needed, most_rows)
  if from.lower.count() < turned_size { bar(edit scratch.turned[..needed]) }
  for strip in 0..from.lower.strip_count() {
    kept = bounds.chunk(strip, from.upper.count())
    is_whole = kept.size == from.upper.dealt_count
    if not is_whole {
      make_room(edit scratch.spread, from.upper.dealt_count, most_rows)
      bar(edit scratch.spread[..from.upper.dealt_count])
      scatter(kept, from.upper.positions[..kept.size], edit scratch.spread)
    }

    start = if is_whole { kept } else { scratch.spread[..] }
    move_half(
      from.upper,
      to.upper,
      scratch.fans,
      links,
      above,
      start,
      edit scratch.front,
      edit scratch.back,
      most_rows,
    )

    columns = from.lower.positions[..from.lower.count()].chunk_up_to(strip, span)
    for group in 0..to.upper.strip_count() {
      B.transpose(scratch.front, to.upper.positions.chunk(group, span), columns.size, edit tile)
      scatter(tile, columns, edit scratch.turned.chunk(group, turned_size))
    }
  }

  // Then the lower parts move, and the result is turned back.
  for group in 0..to.upper.strip_count() {
    if group > 0 and not links.is_empty() { widen(routes, route, from, to, edit scratch.fans) }
    for link in links {
      if link.first < split <= link.second {
        link.add_across(to, group, below, edit scratch.fans[link.second])
      }
    }

    start = scratch.turned.chunk(group, turned_size)
    move_half(
      from.lower,
      to.lower,
      scratch.fans,
      links,
      below,
      start,
      edit scratch.front,
      edit scratch.back,
      most_rows,
    )

    count = min(span, to.upper.count() - group * span)
    for strip in 0..to.lower.strip_count() {
      B.transpose(scratch.front, to.lower.positions.chunk(strip, span), count, edit tile)
      first = strip * to.upper.count() + group * span
      arrive(tile[..count], to.prices[first..first + count], floor, edit next[first..first + count])
    }
  }
}

// Returns a bound for each cell of `to`, which is short of `floor` and the tolls' base. It's
// `barred` just if the cell can't be reached. `floor` is at most the least of `bounds`.
pub fn carry<B: Bound>(
  from: Grid,
  bounds: [[B; span]],
  floor: B,
  routes: Routes<B>,
  to: Grid,
  edit scratch: Scratch<B>,
) -> List<[B; span]> {
  var next = List.filled(to.prices.size, [B.barred; span])
  for route in routes.all {
    carry_along(route, from, bounds, floor, routes, to, edit scratch, edit next)
  }

  next
}
