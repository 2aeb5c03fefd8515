// Carries a lower bound on the cost of each path from one grid to the next.
//
// Each part has tolls of its own. So the parts can move one at a time, each by trying a handful of
// pitches, where whole voicings would have to try every pair.
import ./bounds { PairTolls, Sources, is_pinned, most_toll }
import ./grids { Grid }
import ./halves { Half, Voice, Wide, most_choices, span }
import ./paths { Unsuited }
import ./routes { Route, Routes, link_row }
import ./rows { Row }
import ./widths { Bound, add_tolls }

// This many of a part's old choices fit in the registers.
const most_sources = 8

// The tolls to one new choice, each in every lane. They're from up to eight old ones, from the
// highest down.
type Fan<B> = [[B; span]; most_sources]

// One part's move, for the rows whose later parts can follow the same `n` of its old choices.
//
// A row stands for a deal of the earlier parts to their new choices, and then one of this and the
// later parts to their old ones. There are `from_size` of the latter, and `starts` says where each
// old choice's are. After the move, there are `to_size` deals of just the later parts.
data Pass { starts: [u32; most_sources], from_size: u32, to_size: u32, first: u32, end: u32 }

// With `merges`, the rows already have the best of some other sources.
inline fn run_pass<B: Bound, n, merges>(
  pass: Pass,
  fanouts: [u8],
  fans: [Fan<B>],
  from: [[B; span]],
  edit to: [[B; span]],
) {
  var from_at: u32 = 0, to_at: u32 = 0
  for fanout in fanouts {
    own_fans = fans[..fanout]
    for later in pass.first..pass.end {
      var sources = [[B.barred; span]; n], at = to_at + later
      for source in 0..n {
        sources[source] = from[Int(from_at + later) + pass.starts[source]]
      }

      for fan in own_fans {
        var best = if merges == 1 { copy to[at] } else { [B.barred; span] }
        for source in 0..n {
          for k in 0..span {
            total = sources[source][k].plus(fan[source][k])
            best[k] = if source == 0 and merges == 0 { total } else { min(best[k], total) }
          }
        }

        to[at] = best
        at += pass.to_size
      }
    }

    from_at += pass.from_size
    to_at += u32(fanout) * pass.to_size
  }
}

// Moves one part, after each deal of the earlier parts in `fanouts`. `fans` has one for each new
// choice, and as many again for each old choice past the first eight.
simd fn move_part<B: Bound>(
  before: Voice,
  fanouts: [u8],
  choices: Size,
  fans: [Fan<B>],
  from: [[B; span]],
  edit to: [[B; span]],
) {
  count = before.choices.size
  var starts = [[u32(0); most_sources]; 2], from_size: u32 = 0
  for at, followers in before.followers {
    starts[(count - 1 - at) / most_sources][(count - 1 - at) % most_sources] = from_size
    from_size += u32(followers)
  }

  // A higher choice can be followed by all that a lower one can, and perhaps more.
  var first: u32 = 0
  for lowest, followers in before.followers {
    end = u32(followers)
    if end == first { continue }

    pass = Pass {
      starts: starts[0],
      from_size,
      to_size: u32(before.followers[count - 1]),
      first,
      end,
    }

    match count - lowest {
      1 => run_pass<B, 1, 0>(pass, fanouts, fans, from, edit to)
      2 => run_pass<B, 2, 0>(pass, fanouts, fans, from, edit to)
      3 => run_pass<B, 3, 0>(pass, fanouts, fans, from, edit to)
      4 => run_pass<B, 4, 0>(pass, fanouts, fans, from, edit to)
      5 => run_pass<B, 5, 0>(pass, fanouts, fans, from, edit to)
      6 => run_pass<B, 6, 0>(pass, fanouts, fans, from, edit to)
      7 => run_pass<B, 7, 0>(pass, fanouts, fans, from, edit to)
      else => run_pass<B, most_sources, 0>(pass, fanouts, fans, from, edit to)
    }

    for source in most_sources..count - lowest {
      extra = Pass { ..pass, starts: [starts[1][source - most_sources]; most_sources] }
      run_pass<B, 1, 1>(
        extra,
        fanouts,
        fans[(source - most_sources + 1) * choices..],
        from,
        edit to,
      )
    }

    first = end
  }
}

// Memory that's used again for each move.
pub type Scratch<B> {
  most_rows: Size,                // For each list of rows.
  fans: List<List<Fan<B>>> = [],  // For each part.
  spread: List<[B; span]> = [],
  front: List<[B; span]> = [],
  back: List<[B; span]> = [],
  turned: List<[B; span]> = [],
}

pub fn Scratch.new<B>(most_rows: Size) -> Scratch<B> { Scratch<B> { most_rows } }

// Partway through a move, some parts have their new choices and the others their old ones. That can
// take far more rows than either grid, if the two chords have different parts open.
fn make_room<B: Bound>(edit some_rows: List<[B; span]>, count: Size, most_rows: Size) {
  if count > most_rows { fail Unsuited {} }
  some_rows.grow_to(count, [B.barred; span])
}

// Sets each part's fans to its own tolls.
simd fn widen<B: Bound>(
  routes: Routes<B>,
  route: Route,
  from: Grid,
  to: Grid,
  edit fans: List<List<Fan<B>>>,
) {
  fans.grow_to(routes.tolls.by_part.size, [])
  for part, edit own in fans {
    (sources, count) = (from.voice(part).choices.size, to.voice(part).choices.size)
    own.grow_to(count * (1 + max(sources - most_sources, 0)), [[B.barred; span]; most_sources])
    for choice in 0..count {
      row = routes.row(route, part, choice)
      edit fan = own[choice]
      for at in 0..most_sources { fan[at] = [row[(sources - 1 - at) & 15]; span] }
      for at in most_sources..sources {
        own[(at - most_sources + 1) * count + choice][0] = [row[sources - 1 - at]; span]
      }
    }
  }
}

// A linked pair's tolls on one route, for each of the first part's new choices and then the
// second's.
data Link<B> { first: Size, second: Size, rows: List<Sources<B>> }

simd fn Link.new<B: Bound>(pair: PairTolls, route: Route, from: Grid, to: Grid) -> Link<B> {
  var rows = List<Sources<B>>()
  for first in 0..to.voice(pair.first).choices.size {
    for second in 0..to.voice(pair.second).choices.size {
      rows.push(link_row<B>(pair, route, from, to, first, second))
    }
  }

  Link { first: pair.first, second: pair.second, rows }
}

// Adds to a part's fans. `extra` is given each new choice and each old one.
inline fn add_to_fans<B: Bound>(
  edit fans: [Fan<B>],
  before: Voice,
  after: Voice,
  most: B,
  extra: fn(Size, Size) -> [B; span],
) {
  (sources, count) = (before.choices.size, after.choices.size)
  for choice in 0..count {
    for at in 0..sources {
      (round, slot) = if at < most_sources { (0, at) } else { (at - most_sources + 1, 0) }
      more = extra(choice, sources - 1 - at)
      var sums = fans[round * count + choice][slot]
      for k in 0..span { sums[k] = add_tolls(sums[k], more[k], most) }
      fans[round * count + choice][slot] = sums
    }
  }
}

// Adds a link from an upper part to a lower one's fans, whose lanes are one strip of upper deals.
simd fn Link.add_across<B: Bound>(
  self,
  from: Grid,
  to: Grid,
  strip: Size,
  most: B,
  edit fans: [Fan<B>],
) {
  (picks, after) = (to.upper.strip(strip)[@first], to.voice(@second))
  add_to_fans(edit fans, from.voice(@second), after, most, (choice, source) => {
    var by_pick = [B.barred; most_choices], tolls = [B.barred; span]
    for pick in 0..to.voice(@first).choices.size {
      by_pick[pick] = @rows[pick * after.choices.size + choice][source]
    }

    for k in 0..span { tolls[k] = by_pick[Int(picks[k] & 15)] }
    tolls
  })
}

// Moves a part that's linked to earlier ones in its half, after one deal of those at a time.
simd fn move_linked<B: Bound>(
  before: Voice,
  after: Voice,
  deals: [Row],
  links: [Link<B>],
  most: B,
  fans: [Fan<B>],
  from: [[B; span]],
  edit to: [[B; span]],
) {
  (from_size, to_size) = (before.followers.sum(), before.followers[before.choices.size - 1])
  var own = fans.list(), done = 0
  for deal, picks in deals {
    var extras = [[B.of(0); most_choices]; most_choices]
    for link in links {
      for choice, row in link.rows.chunk(picks[link.first], after.choices.size) {
        var sums = extras[choice]
        for k in 0..most_choices { sums[k] = add_tolls(sums[k], row[k], most) }
        extras[choice] = sums
      }
    }

    own.copy_from(fans)
    add_to_fans(edit own, before, after, most, (choice, source) => [extras[choice][source]; span])
    move_part(
      before,
      after.fanouts[deal..deal + 1],
      after.choices.size,
      own,
      from[deal * from_size..],
      edit to[done * to_size..],
    )
    done += after.fanouts[deal]
  }
}

// Moves each part of one half in turn. `from` has a row for each of its old deals, and `front` ends
// up with one for each of its new ones.
fn move_half<B: Bound>(
  before: Half,
  after: Half,
  fans: [List<Fan<B>>],
  links: [Link<B>],
  most: B,
  from: [[B; span]],
  edit front: List<[B; span]>,
  edit back: List<[B; span]>,
  most_rows: Size,
) {
  var has_moved = false
  for index, voice in before.voices {
    (next, part) = (after.voices[index], before.first_part + index)
    if is_pinned(voice, next) { continue }

    deals = after.voices.get(index + 1)?.fanouts.size else after.dealt_count
    make_room(edit back, deals * voice.followers[voice.choices.size - 1], most_rows)
    start = if has_moved { front[..] } else { from }
    own = links.filter(link => link.second == part and link.first >= before.first_part)
    if own.is_empty() {
      move_part(voice, next.fanouts, next.choices.size, fans[part], start, edit back)
    } else {
      move_linked(voice, next, after.deals_before(index), own, most, fans[part], start, edit back)
    }

    swap(edit front, edit back)
    has_moved = true
  }

  if not has_moved { front = from.list() }
}

simd fn bar<B: Bound>(edit some_rows: [[B; span]]) {
  for edit row in some_rows { row = [B.barred; span] }
}

// This also brings the bounds back down to the cap.
simd fn scatter<B: Bound>(from: [[B; span]], positions: [u32], edit to: [[B; span]]) {
  for at, position in positions {
    var row = from[at]
    for k in 0..span {
      row[k] = if row[k] == B.barred { B.barred } else { min(row[k], B.cap) }
    }

    to[position] = row
  }
}

spec fn arrival<B: Bound>(moved: B, price: u8, floor: B) -> Int {
  if moved == B.barred or price == grids.barred { return B.barred.points() }
  min(max(moved.points() - floor.points(), 0) + price, B.cap.points())
}

// Takes `floor` off the moves' bounds, and adds the voicings' own prices. It keeps any lower bound
// that another route has left.
simd fn arrive<B: Bound>(moved: [[B; span]], prices: [Wide], floor: B, edit bounds: [[B; span]]) {
  require moved.size == bounds.size, prices.size == bounds.size

  // A cell is barred just if its move or its voicing is, and no sum wraps or comes out too high.
  claim every at, row in bounds {
    every k in 0..span {
      row[k].points()
        == min((old bounds)[at][k].points(), arrival(moved[at][k], prices[at][k], floor))
    }
  }

  for at, edit row in bounds {
    (so_far, price) = (moved[at], prices[at])
    var totals = copy row
    for k in 0..span {
      own = B.of_price(price[k])
      total = min(so_far[k].minus(floor).plus(own), B.cap)
      totals[k] = min(totals[k], if max(so_far[k], own) == B.barred { B.barred } else { total })
    }

    row = totals
  }
}

// Lowers `next` to the bounds along one route.
fn carry_along<B: Bound>(
  route: Route,
  from: Grid,
  bounds: [[B; span]],
  floor: B,
  routes: Routes<B>,
  to: Grid,
  edit scratch: Scratch<B>,
  edit next: [[B; span]],
) {
  (most_rows, split) = (scratch.most_rows, from.lower.first_part)
  (above, below) = (most_toll<B>(from.upper, to.upper), most_toll<B>(from.lower, to.lower))
  links = routes.links.map(pair => Link.new<B>(pair, route, from, to))
  var tile = [[B.barred; span]; span]

  // The upper parts move in each strip. The result is turned, so that each row is a lower deal.
  widen(routes, route, from, to, edit scratch.fans)
  turned_size = from.lower.dealt_count
  needed = to.upper.strip_count() * turned_size
  make_room(edit scratch.turned, needed, most_rows)
  if from.lower.count() < turned_size { bar(edit scratch.turned[..needed]) }
  for strip in 0..from.lower.strip_count() {
    kept = bounds.chunk(strip, from.upper.count())
    is_whole = kept.size == from.upper.dealt_count
    if not is_whole {
      make_room(edit scratch.spread, from.upper.dealt_count, most_rows)
      bar(edit scratch.spread[..from.upper.dealt_count])
      scatter(kept, from.upper.positions[..kept.size], edit scratch.spread)
    }

    start = if is_whole { kept } else { scratch.spread[..] }
    move_half(
      from.upper,
      to.upper,
      scratch.fans,
      links,
      above,
      start,
      edit scratch.front,
      edit scratch.back,
      most_rows,
    )

    columns = from.lower.positions[..from.lower.count()].chunk_up_to(strip, span)
    for group in 0..to.upper.strip_count() {
      B.transpose(scratch.front, to.upper.positions.chunk(group, span), columns.size, edit tile)
      scatter(tile, columns, edit scratch.turned.chunk(group, turned_size))
    }
  }

  // Then the lower parts move, and the result is turned back.
  for group in 0..to.upper.strip_count() {
    if group > 0 and not links.is_empty() { widen(routes, route, from, to, edit scratch.fans) }
    for link in links {
      if link.first < split <= link.second {
        link.add_across(from, to, group, below, edit scratch.fans[link.second])
      }
    }

    start = scratch.turned.chunk(group, turned_size)
    move_half(
      from.lower,
      to.lower,
      scratch.fans,
      links,
      below,
      start,
      edit scratch.front,
      edit scratch.back,
      most_rows,
    )

    count = min(span, to.upper.count() - group * span)
    for strip in 0..to.lower.strip_count() {
      B.transpose(scratch.front, to.lower.positions.chunk(strip, span), count, edit tile)
      first = strip * to.upper.count() + group * span
      arrive(tile[..count], to.prices[first..first + count], floor, edit next[first..first + count])
    }
  }
}

// Returns a bound for each cell of `to`, which is short of `floor` and the tolls' base. It's
// `barred` just if the cell can't be reached. `floor` is at most the least of `bounds`.
pub fn carry<B: Bound>(
  from: Grid,
  bounds: [[B; span]],
  floor: B,
  routes: Routes<B>,
  to: Grid,
  edit scratch: Scratch<B>,
) -> List<[B; span]> {
  var next = List.filled(to.prices.size, [B.barred; span])
  for route in routes.all {
    carry_along(route, from, bounds, floor, routes, to, edit scratch, edit next)
  }

  next
}
