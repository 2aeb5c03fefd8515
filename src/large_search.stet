// The search for a large choir, which carries bounds through a grid of voicings for each beat and
// only works out the true cost of the few that come close.
//
// This module makes the grids, if budgets.stet has room for them. tries.stet then runs the search.
import cores
import parallel
import ./budgets { GridSize, Room, usual_budget }
import ./grids { Grid }
import ./judges { Judge }
import ./moves { Scorer }
import ./paths { Path, Unsuited }
import ./songs { Beat, Song }
import ./tolls { Toller }
import ./tries
import ./windows { Setup }

// A first round of this many bytes takes only a moment, and holds most songs' grids.
const first_round = 4.0 * 1024.0 * 1024.0

// Grids are made in rounds, each of about as many bytes as all those before. So if one has no
// voicing, little time has gone on later ones.
fn grids_of(song: Song, split: Size, sizes: [GridSize]) -> List<Grid> {
  var grids = List<Grid>(), bytes = 0.0, round_end = first_round
  for kind, size in sizes {
    bytes += size.kept()
    if bytes < round_end and kind < sizes.size - 1 { continue }
    first = grids.size
    grids.append(
      parallel.filled_by(kind + 1 - first, at => Grid.new(song, song.kinds[first + at], split))
    )
    round_end = 2.0 * bytes
  }

  grids
}

fn setup_of(song: Song, split: Size, sizes: [GridSize]) -> Setup {
  scorer = Scorer.new(song)
  toller = Toller.new(scorer)
  grids = grids_of(song, split, sizes)
  voicings = song.order.sum(kind => Int(grids[kind].voicings)) / song.order.size
  Setup { order: song.order, grids, voicings, scorer, toller, judge: Judge.new(song) }
}

fn suits_choir(song: Song) -> Bool { 2 <= song.parts.size <= judges.most_parts }

// Whether this search would find a voicing for a beat. The least that the beat would take of its
// budget comes out of `room`, and the answer is false if that runs out.
pub fn has_voicing(song: Song, beat: Beat, edit room: F64) -> Bool {
  require beat.fixed.size == song.parts.size

  if not suits_choir(song) { return false }

  rules = song.rules.filter(rule => rule.verdict is :forbid | :allow)
  alone = Song { parts: song.parts, singers: [], rules, kinds: [beat], order: [0], lines: [] }
  split = budgets.best_split(alone)
  room -= GridSize.new(alone, 0, split).least_share(song.order.size)
  if room < 0.0 { return false }

  _ = Grid.new(alone, beat, split) catch Unsuited(_) { return false }
  true
}

// With layers of more bytes than this, much of the time would go on page faults. With smaller ones,
// huge pages only cost memory.
const huge_layer = 128.0 * 1024.0

pub fn cheapest_path(song: Song, budget: Size = usual_budget) -> Path {
  if not suits_choir(song) or not budgets.could_fit(song, budget) { fail Unsuited {} }

  split = budgets.best_split(song)
  sizes = budgets.grid_sizes(song, split)
  room = Room.new(song, sizes, budget)
  if not tries.has_room<u8>(song, room) { fail Unsuited {} }

  if room.layer_size > huge_layer { cores.use_huge_pages() }
  tries.cheapest_path(song, setup_of(song, split, sizes), room)
}
