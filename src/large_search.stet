// The search for a large choir, which carries bounds through a grid of voicings for each beat and
// only works out the true cost of the few that come close.
//
// A quick search is tried first. If its bytes prove too weak, a thorough one starts again. That
// keeps its bounds in words, is allowed more work, and knows more about rewards (routes.stet).
import cores
import parallel
import ./allowances { Strained }
import ./bounds { Toller }
import ./dealing
import ./grids { Grid }
import ./halves { span }
import ./judges { Judge }
import ./moves { Moves }
import ./paths { Path, Unsuited }
import ./sections { Pace, stride }
import ./songs { Beat, Song }
import ./widths { Bound }
import ./windows { LostTrack, Setup }

// About how many bytes a beat's grid takes: its prices, the same once turned, and its two halves.
data GridSize { prices: F64, turned: F64, halves: F64 }

// What a grid or a layer takes besides its bytes.
const overhead = 4096.0

fn GridSize.kept(self) -> F64 { @prices + @halves + overhead }

fn grid_size(song: Song, kind: Size, split: Size) -> GridSize {
  upper = dealing.count_deals(song, song.kinds[kind], 0, split)
  lower = dealing.count_deals(song, song.kinds[kind], split, song.parts.size)
  whole = F64(span)
  GridSize {
    prices: upper * (lower / whole).ceil() * whole,
    turned: lower * (upper / whole).ceil() * whole,
    halves: upper * F64(halves.deal_size(split))
      + lower * F64(halves.deal_size(song.parts.size - split)),
  }
}

fn grid_sizes(song: Song, split: Size) -> List<GridSize> {
  parallel.filled_by(song.kinds.size, kind => grid_size(song, kind, split))
}

// Where to divide the parts so that the least of each vector is wasted, judging by the kinds that
// have the most deals. One whose notes are all fixed wastes the same wherever it's divided.
fn best_split(song: Song) -> Size {
  deals = parallel.map(song.kinds, beat => dealing.count_deals(song, beat, 0, song.parts.size))
  largest_first = List.filled_by(deals.size, kind => Size(kind)).sorted_by(kind => -deals[kind])
  wastes = List.filled_by(song.parts.size - 1, at => {
    var total = 0.0
    for kind in largest_first.first_items(8) {
      size = grid_size(song, kind, at + 1)
      total += 1.25 * size.prices + size.turned
    }

    total
  })

  1 + (wastes.find_min_by(waste => waste) else panic("there are two parts"))
}

// Grids are made in rounds, each of about as many bytes as all those before. So if one has no
// voicing, little time has gone on later ones.
fn grids_of(song: Song, split: Size, sizes: [GridSize]) -> List<Grid> {
  var grids = List<Grid>(), bytes = 0.0, round_end = 4.0 * 1024.0 * 1024.0
  for kind, size in sizes {
    bytes += size.kept()
    if bytes < round_end and kind < sizes.size - 1 { continue }
    first = grids.size
    grids.append(
      parallel.filled_by(kind + 1 - first, at => Grid.new(song, song.kinds[first + at], split))
    )
    round_end = 2.0 * bytes
  }

  grids
}

fn setup_of(song: Song, split: Size, sizes: [GridSize]) -> Setup {
  prices = Moves.new(song)
  toller = Toller.new(prices)
  grids = grids_of(song, split, sizes)
  voicings = song.order.sum(kind => Int(grids[kind].voicings)) / song.order.size
  Setup { order: song.order, grids, voicings, moves: prices, toller, judge: Judge.new(song) }
}

// The paces to try, in turn. The first is enough for nearly every song that doesn't repeat itself.
fn paces(beats: Size) -> List<Pace> {
  sections = (beats / 500).clamp(1, 8)
  [
    Pace { sections, overlap: 44, window: 40 },
    Pace { sections, overlap: 128, window: 160 },
    Pace { sections: 1, overlap: 0, window: 2048 },
  ]
}

fn suits_choir(song: Song) -> Bool { 2 <= song.parts.size <= judges.most_parts }

pub const usual_budget: Size = 512 << 20

// A layer takes as much as its grid, and scratch space is usually about this many of them.
const scratch_layers = 10

// Whether this search would find a voicing for a beat. The least that the beat would take of its
// budget comes out of `room`, and the answer is false if that runs out.
pub fn has_voicing(song: Song, beat: Beat, edit room: F64) -> Bool {
  require beat.fixed.size == song.parts.size

  if not suits_choir(song) { return false }

  rules = song.rules.filter(rule => rule.verdict is :forbid | :allow)
  alone = Song { parts: song.parts, singers: [], rules, kinds: [beat], order: [0], lines: [] }
  split = best_split(alone)
  size = grid_size(alone, 0, split)
  room -= size.kept() + size.prices * F64(scratch_layers) / F64(song.order.size)
  if room < 0.0 { return false }

  _ = Grid.new(alone, beat, split) catch Unsuited(_) { return false }
  true
}

// How many bytes there are for the windows and for each list of scratch space, and in a layer
// of bytes.
data Room { windows: F64, scratch: Size, layer_size: F64 }

// The paces that fit.
fn Room.paces<B: Bound>(self, beats: Size, is_thorough: Bool) -> List<Pace> {
  most_layers = (@windows / (@layer_size * F64(B.size))).to_int_clamped(0, 1 << 20)
  paces(beats).filter_map(pace => {
    layers_each = min(pace.window + stride, beats) + scratch_layers
    sections = min(pace.sections, most_layers / layers_each)
    if sections == 0 { return none }
    Pace { ..pace, sections, scratch_rows: @scratch / (span * B.size * sections), is_thorough }
  })
}

fn search_at<B: Bound>(song: Song, setup: Setup, fitting: [Pace]) -> Path {
  for pace in fitting {
    return sections.search<B>(song, setup, pace) catch LostTrack(_) { continue }
  }

  fail Unsuited {}
}

fn search_thoroughly(song: Song, setup: Setup, room: Room) -> Path {
  // If most parts can leap an octave for nothing, too many paths cost the same.
  charged = setup.moves.leaps.count(own => own.scores[12] > 12)
  if 2 * charged < song.parts.size { fail Unsuited {} }

  // Words take four times the memory, which is only worth it if the grids are full enough.
  beats = song.order.size
  spare = (12 << 20) + 32 * setup.voicings * min(beats + scratch_layers, 64)
  for_words = Room {
    ..room,
    windows: min(room.windows, F64(spare)),
    scratch: min(room.scratch, spare),
  }

  fitting = for_words.paces<u32>(beats, is_thorough: true)
  if not fitting.is_empty() { return search_at<u32>(song, setup, fitting) }
  search_at<u8>(song, setup, room.paces<u8>(beats, is_thorough: true))
}

// Grids and windows may take about `budget` bytes, and one move's scratch space as much again. Past
// that, the plain search is the smaller by far.
pub fn cheapest_path(song: Song, budget: Size = usual_budget) -> Path {
  if not suits_choir(song) or F64(song.kinds.size) * overhead > F64(budget) { fail Unsuited {} }

  split = best_split(song)
  sizes = grid_sizes(song, split)
  room = Room {
    windows: F64(budget) - sizes.sum(size => size.kept()),
    scratch: budget / 2,
    layer_size: song.order.sum(kind => sizes[kind].prices + overhead) / F64(song.order.size),
  }

  fitting = room.paces<u8>(song.order.size, is_thorough: false)
  if fitting.is_empty() { fail Unsuited {} }

  // With grids this large, much of the time would go on page faults. With smaller ones, huge pages
  // only cost memory.
  if room.layer_size > 128.0 * 1024.0 { cores.use_huge_pages() }
  setup = setup_of(song, split, sizes)
  { return search_at<u8>(song, setup, fitting) } catch Strained(_) {}
  search_thoroughly(song, setup, room) catch Strained(_) { fail Unsuited {} }
}
