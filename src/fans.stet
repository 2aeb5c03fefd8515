// Moves one of a large choir's parts, from each of its old choices to each of its new ones. An old
// choice is called a source.
import ./bounds { Bound, add_tolls }
import ./halves { Voice, most_choices, span }
import ./tolls { Sources }

// This many sources fit in the registers.
const most_sources = 8

// The tolls to one new choice from up to eight sources, with a slot for each.
type Fan<B> = [[B; span]; most_sources]

// A part with more sources than that moves in several rounds. The first has the highest eight, from
// the highest down, and each lower one has a round to itself.
data Place { round: Size, slot: Size }

const most_rounds = 1 + most_choices - most_sources

inline fn place_of(source: Size, sources: Size) -> Place {
  above = sources - 1 - source
  if above < most_sources {
    Place { round: 0, slot: above }
  } else {
    Place { round: 1 + above - most_sources, slot: 0 }
  }
}

// One part's tolls for one move.
pub type Fans<B> {
  sources: Size = 0,
  choices: Size = 0,
  all: List<Fan<B>> = [],  // For each round, and then each new choice. It's only ever lengthened.
}

pub fn Fans.new<B>() -> Fans<B> { Fans<B> {} }

inline fn Fans.round<B>(self, round: Size) -> [Fan<B>] { @all[round * @choices..] }

// Calls `visit` with each new choice, each source, and the toll between them in every lane.
inline fn Fans.each_toll<B>(edit self, visit: fn(Size, Size, edit [B; span])) {
  (sources, choices) = (@sources, @choices)
  for source in 0..sources {
    place = place_of(source, sources)
    for choice, edit fan in @all.chunk(place.round, choices) {
      visit(choice, source, edit fan[place.slot])
    }
  }
}

// Sets the tolls, from a row for each new choice. They're the same in every lane.
pub inline fn Fans.fill<B: Bound>(edit self, sources: Size, rows: [Sources<B>]) {
  (@sources, @choices) = (sources, rows.size)
  rounds = 1 + place_of(0, sources).round
  @all.grow_to(rounds * @choices, [[B.barred; span]; most_sources])
  @each_toll((choice, source, edit tolls) => { tolls = [rows[choice][source]; span] })
}

// Adds to the tolls, up to `most`. `extra` is given each new choice and each source.
pub inline fn Fans.add<B: Bound>(edit self, most: B, extra: fn(Size, Size) -> [B; span]) {
  @each_toll((choice, source, edit tolls) => {
    more = extra(choice, source)
    var sums = copy tolls
    for k in 0..span { sums[k] = add_tolls(sums[k], more[k], most) }
    tolls = sums
  })
}

// Takes back what has been added since this was copied from `original`.
pub inline fn Fans.restore<B: Bound>(edit self, original: Fans<B>) { @all.copy_from(original.all) }

// One part's move, for the rows whose later parts can follow the same `n` of its sources.
//
// A row stands for a deal of the earlier parts to their new choices, and then one of this and the
// later parts to their old ones. There are `from_size` of the latter, and `starts` says where each
// slot's are. After the move, there are `to_size` deals of just the later parts.
data Pass { starts: [u32; most_sources], from_size: u32, to_size: u32, first: u32, end: u32 }

// With `merges`, the rows already have the best of some other sources.
inline fn run_pass<B: Bound, n, merges>(
  pass: Pass,
  fanouts: [u8],
  fans: [Fan<B>],
  from: [[B; span]],
  edit to: [[B; span]],
) {
  var from_at: u32 = 0, to_at: u32 = 0
  for fanout in fanouts {
    own_fans = fans[..fanout]
    for later in pass.first..pass.end {
      var sources = [[B.barred; span]; n], at = to_at + later
      for source in 0..n {
        sources[source] = from[Int(from_at + later) + pass.starts[source]]
      }

      for fan in own_fans {
        var best = if merges == 1 { copy to[at] } else { [B.barred; span] }
        for source in 0..n {
          for k in 0..span {
            total = sources[source][k].plus(fan[source][k])
            best[k] = if source == 0 and merges == 0 { total } else { min(best[k], total) }
          }
        }

        to[at] = best
        at += pass.to_size
      }
    }

    from_at += pass.from_size
    to_at += u32(fanout) * pass.to_size
  }
}

// Moves the part, after each deal of the earlier parts in `fanouts`.
pub simd fn Fans.move_part<B: Bound>(
  self,
  before: Voice,
  fanouts: [u8],
  from: [[B; span]],
  edit to: [[B; span]],
) {
  var starts = [[u32(0); most_sources]; most_rounds], from_size: u32 = 0
  for source, followers in before.followers {
    place = place_of(source, @sources)
    starts[place.round][place.slot] = from_size
    from_size += u32(followers)
  }

  (fans, to_size) = (@round(0), u32(before.followers[@sources - 1]))

  // A higher choice can be followed by all that a lower one can, and perhaps more.
  var first: u32 = 0
  for lowest, followers in before.followers {
    end = u32(followers)
    if end == first { continue }

    pass = Pass { starts: starts[0], from_size, to_size, first, end }
    match @sources - lowest {
      1 => run_pass<B, 1, 0>(pass, fanouts, fans, from, edit to)
      2 => run_pass<B, 2, 0>(pass, fanouts, fans, from, edit to)
      3 => run_pass<B, 3, 0>(pass, fanouts, fans, from, edit to)
      4 => run_pass<B, 4, 0>(pass, fanouts, fans, from, edit to)
      5 => run_pass<B, 5, 0>(pass, fanouts, fans, from, edit to)
      6 => run_pass<B, 6, 0>(pass, fanouts, fans, from, edit to)
      7 => run_pass<B, 7, 0>(pass, fanouts, fans, from, edit to)
      else => run_pass<B, most_sources, 0>(pass, fanouts, fans, from, edit to)
    }

    for round in 1..=place_of(lowest, @sources).round {
      extra = Pass { ..pass, starts: starts[round] }
      run_pass<B, 1, 1>(extra, fanouts, @round(round), from, edit to)
    }

    first = end
  }
}
