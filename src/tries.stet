// The tries that the large search makes at a song, how they differ, and when each gives up.
//
// 1. The quick try keeps its bounds in bytes, and finishes most songs. It fails with `Strained` if
//    a bound outgrows its byte, or if its allowance of work runs out and much of that went on
//    raising bounds. Only then may there be a second try.
// 2. The thorough try starts again, and `Effort`'s methods say what it does differently. It keeps
//    its bounds in words if there's room for them, and otherwise in bytes again. It's skipped if
//    most parts can leap for nothing. If it's strained too, the song goes to the plain search.
//
// Each try starts at its shortest pace, and goes on to a longer one whenever it loses track.
//
// Either fails with `Unsuited`, which leaves the song straight to the plain search, if:
// - it loses track at every pace that there's room for,
// - its allowance runs out although its bounds were mostly right, or goes on extra routes,
// - a move needs too many routes or too much scratch space,
// - it needs a voicing's price that a grid's byte can't hold, or
// - a chord can't be reached.
//
// The numbers here were tuned by timing songs. They decide how long a song takes, and never its
// arrangement.
import ./allowances { Allowance, Strained }
import ./bounds { Bound }
import ./budgets { Room }
import ./paths { Path, Unsuited }
import ./routes { Rewards }
import ./sections { Pace }
import ./songs { Song }
import ./windows { LostTrack, Setup }

pub type Effort = quick | thorough

// Any try may do this much work besides its beats' shares, so that a short song isn't cut off.
const first_units = 4096

// A quick try earns this much at each beat, and a unit more for each cell of its grid. That's far
// more than it needs while its bounds are good, and little beside what the plain search would do.
const quick_units = 256

// Bytes often do for a high reward, but when they don't, any amount of work can go on finding out.
// So a quick try at such a song can't save up more than this.
const most_for_high_reward = 1 << 20

fn quick_allowance(has_high_reward: Bool) -> Allowance {
  most = if has_high_reward { most_for_high_reward } else { Int.max_value() }
  Allowance.new(first: first_units, per_beat: quick_units, per_cell: 1, most)
}

// A thorough try is measured against the plain search, whose time grows faster than the number of
// voicings. So each voicing earns a unit for every this many that the average beat has, within the
// limits below.
const voicings_per_unit = 8192
const least_per_voicing = 2
const most_per_voicing = 8

// A search in several sections has a core for each to spend it on, and this many are counted on.
const most_cores = 4

// It has this many beats' shares from the start, since the hardest beats may come first.
const beats_in_hand = 32

fn thorough_allowance(voicings: Size, beats: Size, sections: Size) -> Allowance {
  per_voicing = (voicings / voicings_per_unit).clamp(least_per_voicing, most_per_voicing)
  per_beat = min(sections, most_cores) * voicings * per_voicing
  most = first_units + per_beat * min(beats, beats_in_hand)
  Allowance.new(first: most, per_beat, per_cell: 0, most)
}

// How much work each of this many sections may do.
pub fn Effort.allowance(self, setup: Setup, sections: Size) -> Allowance {
  match self {
    :quick => quick_allowance(setup.toller.has_high_reward())
    :thorough => thorough_allowance(setup.voicings, setup.order.size, sections)
  }
}

// One move's extra routes get only one part in this many of the work that's left, so that there's
// some for later moves.
const detour_share = 4

// What the bounds know about rewards between open parts, if each extra route is `detour` of work.
pub fn Effort.rewards(self, allowance: Allowance, detour: Int) -> Rewards {
  match self {
    :quick => :assumed
    :thorough => :linked(1 + allowance.left / (detour_share * detour))
  }
}

// A bound that has risen a long way may have far to go, in words even thousands of points. So a
// thorough try looks ahead by a point for every this many that it has risen.
const rise_per_lookahead = 4

// How far past a bound to look, so that one that's too low can be raised by more than a point.
// `grain` is the least that a leap is charged.
pub inline fn Effort.lookahead(self, grain: Int, risen: Int) -> Int {
  match self {
    :quick => grain
    :thorough => max(grain, risen / rise_per_lookahead)
  }
}

// A section is at least this long, so that little of its work is on the overlap with the last.
const least_section = 500
const most_sections = 8

// The first is enough for nearly every song that doesn't repeat itself. The last has no seams to
// get wrong, and only loses track of paths that stay apart for thousands of beats.
pub fn paces(beats: Size) -> List<Pace> {
  sections = (beats / least_section).clamp(1, most_sections)
  [
    Pace { sections, overlap: 44, window: 40 },
    Pace { sections, overlap: 128, window: 160 },
    Pace { sections: 1, overlap: 0, window: 2048 },
  ]
}

// Whether there's room for a try whose bounds are `B`s, at any pace.
pub fn has_room<B: Bound>(song: Song, room: Room) -> Bool {
  paces(song.order.size).any(pace => room.fit<B>(pace) is not none)
}

fn make_try<B: Bound>(effort: Effort, song: Song, setup: Setup, room: Room) -> Path {
  for pace in paces(song.order.size).filter_map(own => room.fit<B>(own)) {
    return sections.search<B>(song, setup, effort, pace) catch LostTrack(_) { continue }
  }

  fail Unsuited {}
}

const octave = 12

// If most parts can leap an octave for nothing, too many paths cost the same for bounds to help.
fn are_leaps_free(song: Song, setup: Setup) -> Bool {
  // A leap that isn't charged for scores just its semitones.
  charged = setup.scorer.leaps.count(own => own.scores[octave] > octave)
  2 * charged < song.parts.size
}

fn make_thorough_try(song: Song, setup: Setup, room: Room) -> Path {
  for_words = room.for_words(setup.voicings)
  if has_room<u32>(song, for_words) {
    make_try<u32>(:thorough, song, setup, for_words)
  } else {
    make_try<u8>(:thorough, song, setup, room)
  }
}

// Fails with `Unsuited` if no try finishes.
pub fn cheapest_path(song: Song, setup: Setup, room: Room) -> Path {
  { return make_try<u8>(:quick, song, setup, room) } catch Strained(_) {}
  if are_leaps_free(song, setup) { fail Unsuited {} }
  make_thorough_try(song, setup, room) catch Strained(_) { fail Unsuited {} }
}
