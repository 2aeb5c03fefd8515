// One beat of a large choir's search: a bound on the cost of reaching each cell of its grid.
import masks
import ./bounds { Bound, least_lane }
import ./grids { Grid }
import ./halves { Half, span }
import ./routes { Routes }
import ./rows
import ./tolls { Sources }

// What's known about a cell whose bound has been shown to be its true cost.
pub data Settled {
  movement: Int? = none,  // The least of any path with that cost, once that has been asked for.
  parent: Size = 0,       // The cell before it on such a path,
  is_tied: Bool = false,  // and whether there's another.
}

pub data Layer<B> {
  bounds: List<[B; span]>,
  base: Int,  // What a bound of zero stands for.
  // For each strip, the least that each column's bounds were when last looked at. They only rise.
  least: List<[B; span]>,
  floor: B,           // No bound is lower.
  routes: Routes<B>,  // For the move into this beat.
  settled: Map<Size, Settled>,
}

// The least of each column.
inline fn least_in<B: Bound>(strip: [[B; span]]) -> [B; span] {
  var least = [B.barred; span]
  for row in strip {
    for k in 0..span { least[k] = min(least[k], row[k]) }
  }

  least
}

// The floor is `barred` if no cell is reached.
pub simd fn Layer.new<B: Bound>(
  grid: Grid,
  take bounds: List<[B; span]>,
  base: Int,
  take routes: Routes<B>,
) -> Layer<B> {
  var least = List.filled(grid.lower.strip_count(), [B.barred; span]), lowest = [B.barred; span]
  for strip, edit columns in least {
    columns = least_in(bounds.chunk(strip, grid.upper.count()))
    for k in 0..span { lowest[k] = min(lowest[k], columns[k]) }
  }

  Layer { bounds, base, least, floor: least_lane(lowest), routes, settled: Map() }
}

pub inline fn Layer.bound<B: Bound>(self, cell: Size) -> B { @bounds[cell / span][cell % span] }

pub inline fn Layer.points<B: Bound>(self, cell: Size) -> Int { @bound(cell).points() }

// The cells whose movement has been asked for.
pub fn Layer.smoothed_cells<B: Bound>(self) -> List<Size> {
  @settled.filter_map((cell, known) => if known.movement is none { none } else { cell })
}

// Adds the cells whose bound is `level` to `found`.
pub simd fn Layer.find_level<B: Bound>(self, grid: Grid, level: B, edit found: List<Size>) {
  for strip, columns in @least {
    if masks.bitmask_x64(k => columns[k] <= level) == 0 { continue }
    for at in strip * grid.upper.count()..(strip + 1) * grid.upper.count() {
      row = @bounds[at]
      rows.each_lane(masks.bitmask_x64(k => row[k] == level), k => found.push(at * span + k))
    }
  }
}

// Raises the floor to the least bound, once those that were on it have been raised.
pub simd fn Layer.raise_floor<B: Bound>(edit self, grid: Grid) {
  var lowest = [B.barred; span]
  floor = @floor
  for strip, edit columns in @least {
    if masks.bitmask_x64(k => columns[k] <= floor) != 0 {
      columns = least_in(@bounds.chunk(strip, grid.upper.count()))
    }

    for k in 0..span { lowest[k] = min(lowest[k], columns[k]) }
  }

  @floor = least_lane(lowest)
}

// The tolls from each deal in one strip of a half.
inline fn tolls_from<B: Bound>(half: Half, strip: Size, tolls: [Sources<B>]) -> [B; span] {
  var sums = [B.of(0); span]
  picks = half.strip(strip)
  for index, table in tolls[half.first_part..half.first_part + picks.size] {
    own = picks[index]
    for k in 0..span { sums[k] = sums[k].plus(table[Int(own[k] & 15)]) }
  }

  sums
}

// A cell, and where it is in its grid.
pub data Spot { cell: Size, row: Size, column: Size }

// Adds each cell to `found` whose bound and tolls come to at most `budget`. `tolls` has a row for
// each part, with a toll for each of its choices. `upper_tolls` is scratch space.
pub simd fn Layer.find_origins<B: Bound>(
  self,
  grid: Grid,
  tolls: [Sources<B>],
  budget: B,
  edit upper_tolls: List<[B; span]>,
  edit found: List<Spot>,
) {
  require budget < B.barred

  var cheapest = [B.barred; span]
  upper_tolls.clear()
  for group in 0..grid.upper.strip_count() {
    own = tolls_from(grid.upper, group, tolls)
    for k in 0..span { cheapest[k] = min(cheapest[k], own[k]) }
    upper_tolls.push(own)
  }

  least_upper = least_lane(cheapest)
  for strip, columns in @least {
    if masks.bitmask_x64(k => columns[k].plus(least_upper) <= budget) == 0 { continue }
    lower_tolls = tolls_from(grid.lower, strip, tolls)
    var best = [B.of(0); span]
    for k in 0..span { best[k] = columns[k].plus(lower_tolls[k]) }
    if masks.bitmask_x64(k => best[k].plus(least_upper) <= budget) == 0 { continue }

    room = budget.minus(least_lane(best))
    for group, own in upper_tolls {
      near = grid.upper.used_lanes(group) & masks.bitmask_x64(k => own[k] <= room)
      rows.each_lane(near, lane => {
        (row, left) = (group * span + lane, budget.minus(own[lane]))
        at = strip * grid.upper.count() + row
        bounds = @bounds[at]
        rows.each_lane(
          masks.bitmask_x64(k => bounds[k].plus(lower_tolls[k]) <= left),
          k => found.push(Spot { cell: at * span + k, row, column: strip * span + k }),
        )
      })
    }
  }
}

// The reached cells, numbered in order of rows and then columns. That's the order in which
// dealing.stet lists them.
pub type Ranks {
  strips: Size,
  reached: List<u64>,  // For each row and then each strip.
  starts: List<Size>,  // How many come before each row, and then how many there are.
}

pub simd fn Layer.ranks<B: Bound>(self, grid: Grid) -> Ranks {
  (count, strips) = (grid.upper.count(), grid.lower.strip_count())
  var reached = List.filled(@bounds.size, u64(0)), starts = List.filled(count + 1, Size(0))
  for strip in 0..strips {
    for row, bounds in @bounds.chunk(strip, count) {
      mask = masks.bitmask_x64(k => bounds[k] != B.barred)
      reached[row * strips + strip] = mask
      starts[row + 1] += mask.count_ones()
    }
  }

  for row in 0..count { starts[row + 1] += starts[row] }
  Ranks { strips, reached, starts }
}

pub fn Ranks.of(self, spot: Spot) -> Size {
  own = @reached.chunk(spot.row, @strips)
  below = own[spot.column / span] & ((u64(1) << (spot.column % span)) - 1)
  @starts[spot.row] + own[..spot.column / span].sum(mask => mask.count_ones()) + below.count_ones()
}

// Some of the cells in one row of one strip.
pub data Patch { row: Size, strip: Size, lanes: u64 }

// The cells with ranks from `first` up to `end`.
pub fn Ranks.patches(self, first: Size, end: Size) -> List<Patch> {
  var found = List<Patch>()
  for row in @starts.partition_point(start => start <= first) - 1..@starts.size - 1 {
    var rank = @starts[row]
    if rank >= end { break }
    for strip, mask in @reached.chunk(row, @strips) {
      next = rank + mask.count_ones()
      if rank < end and first < next and mask != 0 {
        lanes = without_lowest(mask, first - rank) & ~without_lowest(mask, min(end, next) - rank)
        found.push(Patch { row, strip, lanes })
      }

      rank = next
    }
  }

  found
}

inline fn without_lowest(mask: u64, count: Int) -> u64 {
  if count >= mask.count_ones() { return 0 }
  var left = mask
  for _ in 0..count { left = masks.clear_first_set_bit(left) }
  left
}

// Each part's lowest and highest pitch in some cells.
pub simd fn ranges_of(grid: Grid, patches: [Patch]) -> (List<u8>, List<u8>) {
  (split, parts) = (grid.lower.first_part, grid.lower.first_part + grid.lower.voices.size)
  var lows = List.filled(parts, u8(127)), highs = List.filled(parts, u8(0))
  var columns = List.filled(grid.lower.strip_count(), u64(0))
  for patch in patches {
    columns[patch.strip] |= patch.lanes
    grid.upper.each_part(patch.row, (part, _, pitch) => {
      (lows[part], highs[part]) = (min(lows[part], pitch), max(highs[part], pitch))
    })
  }

  for strip, lanes in columns {
    if lanes == 0 { continue }
    for index, picks in grid.lower.strip(strip) {
      var lowest = [u8(0); span], highest = [u8(0); span]
      for k in 0..span {
        lowest[k] = if (lanes >> k) & 1 == 1 { picks[k] } else { 255 }
      }

      for k in 0..span {
        highest[k] = if (lanes >> k) & 1 == 1 { ~picks[k] } else { 255 }
      }

      (part, choices) = (split + index, grid.lower.voices[index].choices)
      lows[part] = min(lows[part], choices[least_lane(lowest)])
      highs[part] = max(highs[part], choices[~least_lane(highest)])
    }
  }

  (lows, highs)
}

// The cells that have the least bound among some patches.
pub simd fn Layer.least_cells<B: Bound>(self, grid: Grid, patches: [Patch]) -> List<Size> {
  var lowest = [B.barred; span], found = List<Size>()
  for patch in patches {
    row = @bounds[patch.strip * grid.upper.count() + patch.row]
    for k in 0..span {
      lowest[k] = min(lowest[k], if (patch.lanes >> k) & 1 == 1 { row[k] } else { B.barred })
    }
  }

  level = least_lane(lowest)
  for patch in patches {
    at = patch.strip * grid.upper.count() + patch.row
    row = @bounds[at]
    rows.each_lane(
      patch.lanes & masks.bitmask_x64(k => row[k] == level),
      k => found.push(at * span + k),
    )
  }

  found
}
