// The search for a large choir, which carries bounds through a grid of voicings for each beat and
// only works out the true cost of the few that come close.
//
// A quick search is tried first. If its bytes prove too weak, a thorough one starts again. That
// keeps its bounds in words, is allowed more work, and knows more about rewards (routes.stet).
import cores
import parallel
import ./allowances { Strained }
import ./bounds { Toller }
import ./budgets { GridSize, Room, usual_budget }
import ./grids { Grid }
import ./judges { Judge }
import ./moves { Moves }
import ./paths { Path, Unsuited }
import ./sections { Pace }
import ./songs { Beat, Song }
import ./widths { Bound }
import ./windows { LostTrack, Setup }

// A first round of this many bytes takes only a moment, and holds most songs' grids.
const first_round = 4.0 * 1024.0 * 1024.0

// Grids are made in rounds, each of about as many bytes as all those before. So if one has no
// voicing, little time has gone on later ones.
fn grids_of(song: Song, split: Size, sizes: [GridSize]) -> List<Grid> {
  var grids = List<Grid>(), bytes = 0.0, round_end = first_round
  for kind, size in sizes {
    bytes += size.kept()
    if bytes < round_end and kind < sizes.size - 1 { continue }
    first = grids.size
    grids.append(
      parallel.filled_by(kind + 1 - first, at => Grid.new(song, song.kinds[first + at], split))
    )
    round_end = 2.0 * bytes
  }

  grids
}

fn setup_of(song: Song, split: Size, sizes: [GridSize]) -> Setup {
  prices = Moves.new(song)
  toller = Toller.new(prices)
  grids = grids_of(song, split, sizes)
  voicings = song.order.sum(kind => Int(grids[kind].voicings)) / song.order.size
  Setup { order: song.order, grids, voicings, moves: prices, toller, judge: Judge.new(song) }
}

// The paces to try, in turn. The first is enough for nearly every song that doesn't repeat itself.
fn paces(beats: Size) -> List<Pace> {
  sections = (beats / 500).clamp(1, 8)
  [
    Pace { sections, overlap: 44, window: 40 },
    Pace { sections, overlap: 128, window: 160 },
    Pace { sections: 1, overlap: 0, window: 2048 },
  ]
}

fn suits_choir(song: Song) -> Bool { 2 <= song.parts.size <= judges.most_parts }

// Whether this search would find a voicing for a beat. The least that the beat would take of its
// budget comes out of `room`, and the answer is false if that runs out.
pub fn has_voicing(song: Song, beat: Beat, edit room: F64) -> Bool {
  require beat.fixed.size == song.parts.size

  if not suits_choir(song) { return false }

  rules = song.rules.filter(rule => rule.verdict is :forbid | :allow)
  alone = Song { parts: song.parts, singers: [], rules, kinds: [beat], order: [0], lines: [] }
  split = budgets.best_split(alone)
  room -= GridSize.new(alone, 0, split).least_share(song.order.size)
  if room < 0.0 { return false }

  _ = Grid.new(alone, beat, split) catch Unsuited(_) { return false }
  true
}

// The paces that fit.
fn paces_in<B: Bound>(room: Room, beats: Size, is_thorough: Bool) -> List<Pace> {
  paces(beats).filter_map(pace => room.fit<B>(Pace { ..pace, is_thorough }))
}

fn search_at<B: Bound>(song: Song, setup: Setup, fitting: [Pace]) -> Path {
  for pace in fitting {
    return sections.search<B>(song, setup, pace) catch LostTrack(_) { continue }
  }

  fail Unsuited {}
}

fn search_thoroughly(song: Song, setup: Setup, room: Room) -> Path {
  // If most parts can leap an octave for nothing, too many paths cost the same.
  charged = setup.moves.leaps.count(own => own.scores[12] > 12)
  if 2 * charged < song.parts.size { fail Unsuited {} }

  beats = song.order.size
  fitting = paces_in<u32>(room.for_words(setup.voicings), beats, is_thorough: true)
  if not fitting.is_empty() { return search_at<u32>(song, setup, fitting) }
  search_at<u8>(song, setup, paces_in<u8>(room, beats, is_thorough: true))
}

// With layers of more bytes than this, much of the time would go on page faults. With smaller ones,
// huge pages only cost memory.
const huge_layer = 128.0 * 1024.0

pub fn cheapest_path(song: Song, budget: Size = usual_budget) -> Path {
  if not suits_choir(song) or not budgets.could_fit(song, budget) { fail Unsuited {} }

  split = budgets.best_split(song)
  sizes = budgets.grid_sizes(song, split)
  room = Room.new(song, sizes, budget)
  fitting = paces_in<u8>(room, song.order.size, is_thorough: false)
  if fitting.is_empty() { fail Unsuited {} }

  if room.layer_size > huge_layer { cores.use_huge_pages() }
  setup = setup_of(song, split, sizes)
  { return search_at<u8>(song, setup, fitting) } catch Strained(_) {}
  search_thoroughly(song, setup, room) catch Strained(_) { fail Unsuited {} }
}
