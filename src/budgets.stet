// Fits a large choir's search into its memory: how large its grids would be, and how many layers
// there's then room for. Sizes are floats, since a grid that's refused may be too large for an Int.
import parallel
import ./bounds { Bound }
import ./dealing
import ./halves { span }
import ./sections { Pace, stride }
import ./songs { Song }

// Grids and windows may take about this many bytes, and one move's scratch space as much again.
// Past that, the plain search is the smaller by far.
pub const usual_budget: Size = 512 << 20

// What a grid or a layer takes besides its bytes.
const overhead = 4096.0

// A layer takes as much as its grid, and scratch space is usually about this many of them.
const scratch_layers = 10

// Whether the grids could fit if they were as small as can be. If not, sizing them is a waste.
pub fn could_fit(song: Song, budget: Size) -> Bool {
  F64(song.kinds.size) * overhead <= F64(budget)
}

// About how many bytes a beat's grid takes: its prices, the same once turned, and its two halves.
pub type GridSize { prices: F64, turned: F64, halves: F64 }

pub fn GridSize.new(song: Song, kind: Size, split: Size) -> GridSize {
  upper = dealing.count_deals(song, song.kinds[kind], 0, split)
  lower = dealing.count_deals(song, song.kinds[kind], split, song.parts.size)
  whole = F64(span)
  GridSize {
    prices: upper * (lower / whole).ceil() * whole,
    turned: lower * (upper / whole).ceil() * whole,
    halves: upper * F64(halves.deal_size(split))
      + lower * F64(halves.deal_size(song.parts.size - split)),
  }
}

// What it takes for as long as the search runs.
pub fn GridSize.kept(self) -> F64 { @prices + @halves + overhead }

// The least that it takes of the budget, if it's for just one of a song's beats.
pub fn GridSize.least_share(self, beats: Size) -> F64 {
  @kept() + @prices * F64(scratch_layers) / F64(beats)
}

pub fn grid_sizes(song: Song, split: Size) -> List<GridSize> {
  parallel.filled_by(song.kinds.size, kind => GridSize.new(song, kind, split))
}

// A split is judged by this many kinds, since sizing them all at every split would take too long.
const kinds_to_judge = 8

// A move goes through a grid both ways up, but only the upright one is also priced and kept. So its
// size counts for a little more.
const upright_weight = 1.25

// Where to divide the parts so that the least of each vector is wasted, judging by the kinds that
// have the most deals. One whose notes are all fixed wastes the same wherever it's divided.
pub fn best_split(song: Song) -> Size {
  deals = parallel.map(song.kinds, beat => dealing.count_deals(song, beat, 0, song.parts.size))
  largest_first = List.filled_by(deals.size, kind => Size(kind)).sorted_by(kind => -deals[kind])
  wastes = List.filled_by(song.parts.size - 1, at => {
    var total = 0.0
    for kind in largest_first.first_items(kinds_to_judge) {
      size = GridSize.new(song, kind, at + 1)
      total += upright_weight * size.prices + size.turned
    }

    total
  })

  1 + (wastes.find_min_by(waste => waste) else panic("there are two parts"))
}

// What's left of a budget once a song's grids are made, in bytes.
pub type Room {
  beats: Size,
  windows: F64,                  // For all sections' windows together.
  scratch: Size,                 // For each list of scratch space, over all sections.
  pub readonly layer_size: F64,  // What the average layer takes, if its bounds are bytes.
}

// A move has two large lists of scratch space, which it passes its rows between.
const large_lists = 2

pub fn Room.new(song: Song, sizes: [GridSize], budget: Size) -> Room {
  Room {
    beats: song.order.size,
    windows: F64(budget) - sizes.sum(size => size.kept()),
    scratch: budget / large_lists,
    layer_size: song.order.sum(kind => sizes[kind].prices + overhead) / F64(song.order.size),
  }
}

// Words take four times the memory of bytes, which is only worth it if the grids are full enough.
// So they get this much for any song, which is enough for small grids however empty they are.
const words_for_any_song = 12 << 20

// They also get this many bytes for each voicing in a layer, which is enough if one cell in eight
// is a voicing.
const words_per_voicing = 32

// That's for at most this many layers, which covers the shortest window and its scratch space.
const most_word_layers = 64

// The part of this room that bounds in words may use. `voicings` is for the average beat.
pub fn Room.for_words(self, voicings: Size) -> Room {
  layers = min(@beats + scratch_layers, most_word_layers)
  spare = words_for_any_song + words_per_voicing * voicings * layers
  Room { ..self, windows: min(@windows, F64(spare)), scratch: min(@scratch, spare) }
}

// This is more layers than any pace keeps, and only stops the count from overflowing.
const plenty_of_layers = 1 << 20

// The pace with as many of its sections as there's room for, or none if there isn't room for one.
pub fn Room.fit<B: Bound>(self, pace: Pace) -> Pace? {
  most_layers = (@windows / (@layer_size * F64(B.size))).to_int_clamped(0, plenty_of_layers)
  layers_each = min(pace.window + stride, @beats) + scratch_layers
  sections = min(pace.sections, most_layers / layers_each)
  if sections == 0 { return none }
  Pace { ..pace, sections, scratch_rows: @scratch / (span * B.size * sections) }
}
