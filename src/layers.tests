import random
import ./grids { barred }
import ./halves { Wide }
import ./moves { Scorer }
import ./samples { satb, song_of }
import ./tolls { Toller }

data Scene { grid: Grid, layer: Layer<u8>, spots: List<Spot> }

// A grid of several strips each way with random bounds, and its reached cells in order.
fn any_scene(seed: Int) -> Scene {
  song = song_of("{satb}part Low E2 E3\npart Lower E2 E3\ncharge 1 for leaps over 1\nchords C6")
  grid = Grid.new(song, song.kinds[0], 3)
  var rng = random.new(seed), bounds = List.filled(grid.prices.size, [barred; span])
  var spots = List<Spot>()
  for row in 0..grid.upper.count() {
    for column in 0..grid.lower.count() {
      if rng.below(if row % 50 == 0 { 2 } else { 100 }) > 0 { continue }
      cell = grid.cell(row, column)
      bounds[cell / span][cell % span] = u8(2 + rng.below(20))
      spots.push(Spot { cell, row, column })
    }
  }

  routes = Routes.new<u8>(Toller.new(Scorer.with_scale(song, 1 << 20)), grid, grid, :assumed)
  Scene { layer: Layer.new(grid, bounds, 0, routes), grid, spots }
}

test "the cells at a level, and those within a budget, are all found" {
  Scene { grid, layer, spots } = any_scene(each(1, 2))
  expect layer.floor == 2

  var level = List<Size>(), near = List<Spot>(), scratch = List<Wide>()
  layer.find_level(grid, 3, edit level)
  expect level == spots.map(spot => spot.cell).filter(cell => layer.bound(cell) == 3).sorted()

  picks: [u8] = [3, 2, 4, 1, 0, 2]
  tolls = List.filled_by(picks.size, part => layer.routes.tolls.by_part[part][picks[part]])
  layer.find_origins(grid, tolls, 30, edit scratch, edit near)
  expect near.size > 10
  expect near.sorted_by(spot => (spot.row, spot.column)) == spots.filter(spot => {
    var total = Int(layer.bound(spot.cell))
    for part, pitch in grid.pitches(spot.cell) {
      voice = if part < 3 { grid.upper.voices[part] } else { grid.lower.voices[part - 3] }
      total += tolls[part][voice.choices.count(low => low < pitch)]
    }

    total <= 30
  })
}

test "the floor rises to the next bound that a cell has" {
  Scene { grid, layer, spots } = any_scene(1)
  var raised = layer
  for spot in spots {
    if raised.bound(spot.cell) > 3 { continue }
    raised.bounds[spot.cell / span][spot.cell % span] = 9
  }

  raised.raise_floor(grid)
  if raised.floor == 3 { raised.raise_floor(grid) }
  expect raised.floor == 4
}

test "a run of ranks has the right ranges and least cells" {
  Scene { grid, layer, spots } = any_scene(3)
  ranks = layer.ranks(grid)
  for rank, spot in spots { expect ranks.of(spot) == rank }

  for (first, end) in [(0, 1), (0, 16), (16, 32), (48, 64), (256, 512), (0, 65_536)] {
    cells = spots[first..].first_items(end - first).map(spot => spot.cell)
    patches = ranks.patches(first, end)
    (lows, highs) = ranges_of(grid, patches)
    for part in 0..6 {
      pitches = cells.map(cell => grid.pitches(cell)[part])
      expect (pitches.min(), pitches.max()) == (lows[part], highs[part])
    }

    least = cells.map(cell => layer.bound(cell)).min()
    expect layer.least_cells(grid, patches) == cells.filter(cell => layer.bound(cell) == least)
  }
}
