// The latest layers of a large choir's search, whose bounds are made exact on demand.
//
// To settle a cell is to show that its bound is its true cost, by finding a move to it from a
// settled cell that costs just that. If there's none, the bound is raised. Each layer's cheapest
// cell is settled before the next layer is made, so no bound falls far behind. That usually means
// looking at about ten cells for each beat, however many it has. allowances.stet limits the rest.
import ./allowances { Allowance, Strained }
import ./bounds { Bound, of_prices }
import ./carrying { Scratch }
import ./grids { Grid }
import ./halves { span }
import ./judges { Judge }
import ./layers { Layer, Settled, Spot }
import ./moves { Scorer }
import ./paths { Unsuited }
import ./routes { Routes }
import ./rows { lanes }
import ./ties
import ./tolls { Toller }
import ./tries { Effort }

// What every window on a song shares.
pub data Setup {
  order: [u32],
  grids: List<Grid>,
  voicings: Size,  // In the average beat.
  scorer: Scorer,
  toller: Toller,
  judge: Judge,
}

pub inline fn Setup.grid(self, at: Size) -> read Grid { @grids[@order[at]] }

// The window was too short: a layer was needed after it had been dropped.
pub data LostTrack {}

// A move to the cell that's being looked at. `cost` is what it adds to the origin's bound, in the
// terms of the target's, and includes the target's price.
data Way { origin: Spot, cost: Int, movement: Int }

pub type Window<B> {
  start: Size,               // The beat that's treated as the song's first.
  pub readonly first: Size,  // The oldest layer's beat.
  layers: Deque<Layer<B>>,
  effort: Effort,
  allowance: Allowance,
  ways: List<Way> = [],  // A stack, with a run for each cell that's being looked at.
  scratch: Scratch<B>,
  spots: List<Spot> = [],
  upper_tolls: List<[B; span]> = [],
}

pub fn Window.new<B: Bound>(
  setup: Setup,
  start: Size,
  scratch_rows: Size,
  effort: Effort,
  allowance: Allowance,
) -> Window<B> {
  grid = setup.grid(start)
  bounds = of_prices<B>(grid.prices)
  Window<B> {
    start,
    first: start,
    layers: Deque.of([Layer.new(grid, bounds, 0, Routes.empty<B>())]),
    effort,
    allowance,
    scratch: Scratch.new<B>(scratch_rows),
  }
}

// The newest layer's beat.
pub fn Window.last<B: Bound>(self) -> Size { @first + @layers.size - 1 }

pub inline fn Window.layer<B: Bound>(self, at: Size) -> read Layer<B> { @layers[at - @first] }

pub fn Window.drop_oldest<B: Bound>(edit self) -> Layer<B> {
  @first += 1
  @layers.pop_front() else panic("a window has a layer")
}

// Looking through a layer for a cell's origins on one route is about this many units of work.
const scan_work = 4

// Pushes every move to a cell that might give it a bound of at most `most`, and returns the work
// that it took.
simd fn Window.push_ways<B: Bound>(
  edit self,
  setup: Setup,
  at: Size,
  cell: Size,
  most: Int,
) -> Int {
  if at == @first { fail LostTrack {} }

  (from, to) = (setup.grid(at - 1), setup.grid(at))
  (earlier, layer) = (@layers[at - 1 - @first], @layers[at - @first])
  (row, column) = to.place(cell)
  var end = [u8(0); lanes], picks = [u8(0); lanes]
  to.each_part(row, column, (part, pick, pitch) => { (end[part], picks[part]) = (pitch, pick) })

  offset = to.prices[cell / span][cell % span] + earlier.base - layer.base
  budget = B.of((most - offset - layer.routes.tolls.base).clamp(0, B.barred.points() - 1))
  @spots.clear()
  for route in layer.routes.all {
    tolls = layer.routes.rows_to(route, from, to, picks)
    earlier.find_origins(from, tolls, budget, edit @upper_tolls, edit @spots)
  }

  work = scan_work * layer.routes.all.size + @spots.size
  @allowance.spend(work)
  for origin in @spots {
    var start = [u8(0); lanes]
    from.each_part(origin.row, origin.column, (part, _, pitch) => { start[part] = pitch })
    (cost, movement) = setup.judge.assess(start, end) else continue
    if earlier.points(origin.cell) + offset + cost < layer.points(cell) {
      panic("a bound is above the cost of a way there")
    }

    @ways.push(Way { origin, cost: offset + cost, movement })
  }

  work
}

// Whether a way to beat `at` truly costs `wanted`, which is at most what it costs.
fn Window.is_tight<B: Bound>(edit self, setup: Setup, at: Size, way: Way, wanted: Int) -> Bool {
  (cell, first) = (way.origin.cell, @layer(at - 1).points(way.origin.cell))
  while @layer(at - 1).points(cell) + way.cost <= wanted {
    if @settle(setup, at - 1, cell, risen: @layer(at - 1).points(cell) - first) { return true }
  }

  false
}

// Returns true if a cell's bound is its true cost, and otherwise raises it. The caller has seen it
// rise by `risen` already.
pub fn Window.settle<B: Bound>(
  edit self,
  setup: Setup,
  at: Size,
  cell: Size,
  risen: Int = 0,
) -> Bool {
  if @layer(at).settled.has(cell) { return true }
  bound = @layer(at).points(cell)
  if bound >= B.cap.points() { fail Strained {} }

  if at > @start {
    lookahead = @effort.lookahead(setup.toller.grain, risen)
    first = @ways.size
    work = @push_ways(setup, at, cell, bound + lookahead)

    // An origin that's already settled saves looking any further back.
    earlier = @layer(at - 1)
    var is_met = @ways[first..].any(
      way => earlier.points(way.origin.cell) + way.cost == bound
        and earlier.settled.has(way.origin.cell)
    )

    var next = bound + lookahead + 1
    for index in first..@ways.size {
      if is_met { break }
      way = @ways[index]
      is_met = @is_tight(setup, at, way, bound)
      next = min(next, @layer(at - 1).points(way.origin.cell) + way.cost)
    }

    @ways.truncate(first)
    if not is_met {
      @allowance.note_raise(work)
      @layers[at - @first].bounds[cell / span][cell % span] = B.of(min(next, B.cap.points()))
      return false
    }
  }

  // A grid's prices are bytes, so this voicing's true one isn't known.
  if setup.grid(at).prices[cell / span][cell % span] == grids.cap { fail Unsuited {} }
  @layers[at - @first].settled[cell] = Settled {}
  true
}

// Calls `visit` with each origin on a cheapest path to a settled cell, and that path's movement.
inline fn Window.each_origin<B: Bound>(
  edit self,
  setup: Setup,
  at: Size,
  cell: Size,
  visit: fn(Spot, Int),
) {
  (first, bound) = (@ways.size, @layer(at).points(cell))
  _ = @push_ways(setup, at, cell, bound)
  for index in first..@ways.size {
    way = @ways[index]
    if @is_tight(setup, at, way, bound) {
      visit(way.origin, @movement(setup, at - 1, way.origin.cell) + way.movement)
    }
  }

  @ways.truncate(first)
}

// The least movement of any cheapest path to a settled cell.
pub fn Window.movement<B: Bound>(edit self, setup: Setup, at: Size, cell: Size) -> Int {
  if @layer(at).settled.get(cell)?.movement is some(known) { return known }

  var least = 0, parent: Size = 0, is_tied = false
  if at > @start {
    least = Int.max_value()
    @each_origin(setup, at, cell, (origin, moved) => {
      if moved <= least {
        (least, parent, is_tied) = (moved, origin.cell, moved == least)
      }
    })
  }

  @layers[at - @first].settled[cell] = Settled { movement: least, parent, is_tied }
  least
}

// Raises a layer's floor until a cell there is settled, and returns the cells that were on it.
fn Window.settle_floor<B: Bound>(edit self, setup: Setup, at: Size) -> List<Size> {
  var cells = List<Size>()
  first = @layer(at).floor.points()
  loop {
    if @layer(at).floor == B.barred { fail Unsuited {} }
    cells.clear()
    @layer(at).find_level(setup.grid(at), @layer(at).floor, edit cells)
    risen = @layer(at).floor.points() - first
    if cells.any(cell => @settle(setup, at, cell, risen)) { return cells }
    @layers[at - @first].raise_floor(setup.grid(at))
  }
}

// Carrying bytes along a route is about a unit of work for each row of the grid, and this many more
// to lay out the route's tolls. Wider bounds take longer in proportion.
const route_work = 200

// Adds a layer for the next beat.
pub fn Window.advance<B: Bound>(edit self, setup: Setup) {
  at = @last() + 1
  _ = @settle_floor(setup, at - 1)

  (from, to, earlier) = (setup.grid(at - 1), setup.grid(at), @layers[at - 1 - @first])
  detour = (route_work + to.prices.size) * B.size
  routes = Routes.new<B>(setup.toller, from, to, @effort.rewards(@allowance, detour))
  @allowance.earn(to, detours: (routes.all.size - 1) * detour)
  carried = carrying.carry(from, earlier.bounds, earlier.floor, routes, to, edit @scratch)
  base = earlier.base + earlier.floor.points() + routes.tolls.base
  @layers.push_back(Layer.new(to, carried, base, routes))
}

// Of some cells whose bounds are `level`, finds the first that's settled with the least movement.
fn Window.smoothest<B: Bound>(
  edit self,
  setup: Setup,
  at: Size,
  cells: [Size],
  level: B,
) -> (Size, Int)? {
  var best: (Size, Int)? = none
  for cell in cells {
    if @layer(at).bound(cell) != level or not @settle(setup, at, cell) { continue }
    moved = @movement(setup, at, cell)
    if moved < (best?.1 else Int.max_value()) { best = (cell, moved) }
  }

  best
}

// The cell where the best path so far ends.
pub fn Window.best_end<B: Bound>(edit self, setup: Setup) -> Size {
  at = @last()
  cells = @settle_floor(setup, at).sorted_by(cell => setup.grid(at).place(cell))
  @smoothest(setup, at, cells, @layer(at).floor)?.0 else panic("a cell on the floor is settled")
}

fn Window.break_tie<B: Bound>(edit self, setup: Setup, at: Size, cell: Size) -> Size {
  least = @movement(setup, at, cell)
  var tied = List<Spot>()
  @each_origin(setup, at, cell, (origin, moved) => {
    if moved == least { tied.push(origin) }
  })

  tied.sort_by(origin => (origin.row, origin.column))
  (grid, end) = (setup.grid(at - 1), setup.grid(at).pitches(cell))
  ranks = @layer(at - 1).ranks(grid)
  chosen = ties.first_met(tied.map(origin => ranks.of(origin)), (first, past) => {
    patches = ranks.patches(first, past)
    (lows, highs) = layers.ranges_of(grid, patches)
    loop {
      cells = @layer(at - 1).least_cells(grid, patches)
      level = @layer(at - 1).bound(cells[0])
      (_, moved) = @smoothest(setup, at - 1, cells, level) else continue
      cost = @layer(at - 1).base + level.points()
      return cost * setup.scorer.scale + moved + setup.scorer.least_score(lows, highs, end)
    }
  })

  tied[chosen].cell
}

// The cell before a settled one, on the best path to it.
pub fn Window.parent<B: Bound>(edit self, setup: Setup, at: Size, cell: Size) -> Size {
  _ = @movement(setup, at, cell)
  known = @layer(at).settled.get(cell) else panic("it's settled")
  if not known.is_tied { return known.parent }

  parent = @break_tie(setup, at, cell)
  @layers[at - @first].settled[cell] = Settled { ..known, parent, is_tied: false }
  parent
}

// Raises each bound of the newest layer to that in `other`, and settles the cells that are settled
// there. Returns whether that all held, with the same movement apart from a constant. If so, a
// search that went on from `other` found just what this one would have.
pub fn Window.confirms<B: Bound>(edit self, setup: Setup, other: Layer<B>) -> Bool {
  at = @last()
  for index, row in other.bounds {
    if @layer(at).bounds[index] == row { continue }
    for k, bound in row {
      cell = index * span + k
      if (bound == B.barred) != (@layer(at).bound(cell) == B.barred) { return false }
      while @layer(at).bound(cell) < bound {
        if @settle(setup, at, cell) { return false }
      }
    }
  }

  var lead: Int? = none
  for cell, known in other.settled {
    if @layer(at).bound(cell) != other.bound(cell) or not @settle(setup, at, cell) { return false }
    theirs = known.movement else continue
    difference = @movement(setup, at, cell) - theirs
    if difference != (lead else difference) { return false }
    lead = difference
  }

  true
}
