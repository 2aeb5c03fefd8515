// The search for a large choir, which carries bounds through a grid of voicings for each beat and
// only works out the true cost of the few that come close.
//
// Only a window of layers is kept. The best paths soon merge as they go back, so the search takes
// the best path so far to be right about the oldest beats. It finds out later if that was wrong,
// and then starts again with a longer window.
import parallel
import ./bounds { Toller }
import ./dealing
import ./grids { Grid }
import ./halves { span }
import ./layers { Layer }
import ./moves { Moves }
import ./paths { Path, Unsuited }
import ./songs { Song }
import ./windows { LostTrack, Score, Window }

// These are in beats. A section starts `lag` beats early, as if the song began there. After each
// `stride`, it decides on the beats that are `lag` behind. It keeps `lag / 2` more, for their ties.
pub data Pace { sections: Size, lag: Size, stride: Size = 8 }

data Total { cost: Int, movement: Int }

// The search from beat `entry` to beat `exit`, which are shared with its neighbors.
type Section {
  entry: Size,
  exit: Size,
  window: Window,
  cells: List<Size> = [],      // What has been decided, from the entry on.
  entry_layer: Layer? = none,  // Once it has left the window.
}

// Decides on the beats up to `until`, as the best path to a cell of the newest layer has them.
fn Section.decide(edit self, score: Score, end: Size, until: Size) {
  joint = @entry + max(@cells.size, 1) - 1
  var cell = end, decided = List<Size>()
  for at in reverse joint + 1..=@window.last() {
    if at <= until { decided.push(cell) }
    cell = @window.parent(score, at, cell)
  }

  _ = @window.movement(score, joint, cell)
  if @cells.is_empty() { @cells.push(cell) }
  if @cells.last() != cell { fail LostTrack {} }
  for later in reverse decided { @cells.push(later) }
}

// Drops the layers before beat `at`.
fn Section.forget(edit self, at: Int) {
  while @window.first < at {
    is_entry = @window.first == @entry
    layer = @window.drop_oldest()
    if is_entry { @entry_layer = layer }
  }
}

fn Section.search(score: Score, entry: Size, exit: Size, pace: Pace) -> Section {
  var section = Section { entry, exit, window: Window.new(score, max(entry - pace.lag, 0)) }
  while section.window.last() < exit {
    section.window.advance(score)
    settled = section.window.last() - pace.lag
    if settled <= entry or (settled - entry) % pace.stride != 0 { continue }
    section.decide(score, section.window.best_end(score), settled)
    section.forget(settled - pace.lag / 2)
  }

  section
}

fn total_of(layer: Layer, cell: Size) -> Total {
  movement = layer.settled.get(cell)?.movement else panic("a decided cell's movement is known")
  Total { cost: layer.base + layer.bound(cell), movement }
}

// The sections are finished from the last back, since each says where the one before has to end.
fn search(song: Song, score: Score, pace: Pace) -> Path {
  seams = List.filled_by(pace.sections + 1, at => at * (song.order.size - 1) / pace.sections)
  var sections =
    parallel.filled_by(pace.sections, at => Section.search(score, seams[at], seams[at + 1], pace))

  var beats = List.filled(song.order.size, List<u8>()), cost = 0, movement = 0
  var after: (Layer, Size)? = none
  while sections.pop() is some(popped) {
    var section = popped
    var end: Size = 0
    if after is some((layer, cell)) {
      if not section.window.confirms(score, layer) { fail LostTrack {} }
      end = cell
    } else {
      end = section.window.best_end(score)
    }

    section.decide(score, end, section.exit)
    for at, cell in section.cells {
      beats[section.entry + at] = score.grid(section.entry + at).pitches(cell)
    }

    last = total_of(section.window.layer(section.exit), end)
    section.forget(section.entry + 1)
    entry_layer = section.entry_layer.take() else panic("it has been dropped")
    first = total_of(entry_layer, section.cells[0])
    cost += last.cost - if sections.is_empty() { 0 } else { first.cost }
    movement += last.movement - first.movement
    after = (entry_layer, section.cells[0])
  }

  Path.of(song, beats, cost, movement)
}

// Grids and windows may take this many bytes. Past that, the plain search is the smaller by far.
const budget = 512.0 * 1024.0 * 1024.0

// About how many bytes a beat's grid takes, and how many once it has been turned.
fn grid_sizes(song: Song, kind: Size, split: Size) -> (F64, F64) {
  upper = dealing.count_deals(song, song.kinds[kind], 0, split)
  lower = dealing.count_deals(song, song.kinds[kind], split, song.parts.size)
  whole = F64(span)
  (upper * (lower / whole).ceil() * whole, lower * (upper / whole).ceil() * whole)
}

// Where to divide the parts so that the least of each vector is wasted, judging by the first kinds.
fn best_split(song: Song) -> Size {
  wastes = List.filled_by(song.parts.size - 1, at => {
    var total = 0.0
    for kind in 0..min(song.kinds.size, 8) {
      (plain, turned) = grid_sizes(song, kind, at + 1)
      total += 1.25 * plain + turned
    }

    total
  })

  1 + (wastes.find_min_by(waste => waste) else panic("there are two parts"))
}

fn score_of(song: Song, split: Size) -> Score {
  prices = Moves.new(song)
  toller = Toller.new(prices)
  grids = parallel.filled_by(song.kinds.size, kind => Grid.new(song, song.kinds[kind], split))
  Score { order: song.order, grids, moves: prices, toller }
}

// What a grid or a layer takes besides its bytes.
const overhead = 4096.0

pub fn cheapest_path(song: Song) -> Path {
  if not (2 <= song.parts.size <= bounds.most_parts) or F64(song.kinds.size) * overhead > budget {
    fail Unsuited {}
  }

  split = best_split(song)
  sizes = List.filled_by(song.kinds.size, kind => grid_sizes(song, kind, split).0 + overhead)
  room = budget - sizes.sum()
  if room < 0.0 { fail Unsuited {} }

  // A layer takes as much as its grid, and scratch space about as much as ten of them.
  layer_size = song.order.sum(kind => sizes[kind]) / F64(song.order.size)
  most_layers = (room / layer_size).to_int_clamped(0, 1 << 20)
  var pace = Pace { sections: (song.order.size / 500).clamp(1, 8), lag: 32 }
  layers_each = min(2 * pace.lag, song.order.size) + 10
  if most_layers < layers_each { fail Unsuited {} }
  pace.sections = min(pace.sections, most_layers / layers_each)

  score = score_of(song, split)
  search(song, score, pace) catch LostTrack(_) {
    patient = Pace { sections: 1, lag: min(most_layers / 2, 512), stride: 64 }
    search(song, score, patient) catch LostTrack(_) { fail Unsuited {} }
  }
}
