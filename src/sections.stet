// Searches a large choir's song in sections, and joins their paths.
//
// Only a window of layers is kept, since the best paths soon merge as they go back. A long song is
// cut into sections for the cores to share, and each starts a little early, as if the song began
// there. If either turns out to have been too short, the search fails with `LostTrack`.
import parallel
import ./bounds { Bound }
import ./layers { Layer }
import ./paths { Path }
import ./songs { Song }
import ./tries { Effort }
import ./windows { LostTrack, Setup, Window }

pub data Pace {
  sections: Size,
  overlap: Size,                          // How many beats early a section starts.
  window: Size,                           // How many layers it keeps.
  scratch_rows: Size = Size.max_items(),  // The most in each list of its scratch space.
}

// Layers are dropped this many at a time.
pub const stride = 8

data Total { cost: Int, movement: Int }

// A cell, and the one before it on the best path to it.
data BackPointer { cell: u32, parent: u32 }

// The search from beat `entry` to beat `exit`, which are shared with its neighbors.
type Section<B> {
  entry: Size,
  exit: Size,
  window: Window<B>,
  entry_layer: Layer<B>? = none,  // Once it has left the window.
  // For each beat after the entry whose origins have left the window, those that may be needed.
  pointers: List<BackPointer> = [],
  pointer_starts: List<Size> = [0],
}

fn Section.drop_oldest<B: Bound>(edit self) {
  is_entry = @window.first == @entry
  layer = @window.drop_oldest()
  if is_entry { @entry_layer = layer }
}

// Drops the layers before beat `until`. It first follows back every path that has looked like the
// best lately, while the layers that its ties need are still there.
fn Section.forget<B: Bound>(edit self, setup: Setup, until: Size) {
  _ = @window.best_end(setup)
  recent = max(@window.last() - stride, until)
  var cells = @window.layer(recent).smoothed_cells(), old = List<List<BackPointer>>()
  for at in reverse max(@window.first, @entry) + 1..=recent {
    if at <= until {
      old.push(cells.map(cell => BackPointer { cell: u32(cell), parent: 0 }))
    }

    for edit cell in cells { cell = @window.parent(setup, at, cell) }
    if at <= until {
      for index, edit pointer in old[old.size - 1] { pointer.parent = u32(cells[index]) }
    }

    cells.sort()
    cells.dedup()
  }

  for pointers in reverse old {
    @pointers.extend(pointers)
    @pointer_starts.push(@pointers.size)
  }

  while @window.first < until { @drop_oldest() }
}

fn Section.search<B: Bound>(
  setup: Setup,
  entry: Size,
  exit: Size,
  effort: Effort,
  pace: Pace,
) -> Section<B> {
  (start, allowance) = (max(entry - pace.overlap, 0), effort.allowance(setup, pace.sections))
  window = Window.new<B>(setup, start, pace.scratch_rows, effort, allowance)
  var section = Section<B> { entry, exit, window }
  while section.window.last() < exit {
    section.window.advance(setup)
    until = section.window.last() - pace.window
    if until - section.window.first >= stride { section.forget(setup, until) }
  }

  section
}

// The cell at each beat, on the best path to a settled cell at the exit.
fn Section.cells_to<B: Bound>(edit self, setup: Setup, end: Size) -> List<Size> {
  var cells = List.filled(@exit - @entry + 1, end)
  _ = @window.movement(setup, @exit, end)
  for at in reverse 1..cells.size {
    cells[at - 1] = if at >= @pointer_starts.size {
      @window.parent(setup, @entry + at, cells[at])
    } else {
      pointers = @pointers[@pointer_starts[at - 1]..@pointer_starts[at]]
      pointers.first_where(pointer => pointer.cell == cells[at])?.parent else fail LostTrack {}
    }
  }

  cells
}

fn total_of<B: Bound>(layer: Layer<B>, cell: Size) -> Total {
  movement = layer.settled.get(cell)?.movement else panic("a path's movement is known all along it")
  Total { cost: layer.base + layer.points(cell), movement }
}

// The sections are finished from the last back, since each says where the one before has to end.
pub fn search<B: Bound>(song: Song, setup: Setup, effort: Effort, pace: Pace) -> Path {
  seams = List.filled_by(pace.sections + 1, at => at * (song.order.size - 1) / pace.sections)
  var sections = parallel.filled_by(
    pace.sections,
    at => Section.search<B>(setup, seams[at], seams[at + 1], effort, pace),
  )

  var beats = List.filled(song.order.size, List<u8>()), cost = 0, movement = 0
  var after: (Layer<B>, Size)? = none
  while sections.pop() is some(popped) {
    var section = popped, end: Size = 0
    if after is some((layer, cell)) {
      if not section.window.confirms(setup, layer) { fail LostTrack {} }
      end = cell
    } else {
      end = section.window.best_end(setup)
    }

    cells = section.cells_to(setup, end)
    for at, cell in cells {
      beats[section.entry + at] = setup.grid(section.entry + at).pitches(cell)
    }

    last = total_of(section.window.layer(section.exit), end)
    while section.window.first <= section.entry { section.drop_oldest() }
    entry_layer = section.entry_layer.take() else panic("it has been dropped")
    first = total_of(entry_layer, cells[0])
    cost += last.cost - if sections.is_empty() { 0 } else { first.cost }
    movement += last.movement - first.movement
    after = (entry_layer, cells[0])
  }

  // Every path pays the surcharges, so the search has left them out.
  cost += song.order.sum(kind => setup.grids[kind].surcharge)
  Path.of(song, beats, cost, movement)
}
