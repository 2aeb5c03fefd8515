// Limits a large choir's search, so that one that isn't going well takes little time beside the
// plain search that follows it. A unit of work is about that of pricing one move.
import ./grids { Grid }
import ./halves { span }
import ./paths { Unsuited }

// The bounds were too weak or too narrow to be of use, and a thorough search might still finish.
pub data Strained {}

pub type Allowance {
  left: Int,
  per_beat: Int?,  // A quick search's goes by each beat's grid instead.
  most: Int,       // No more than this is saved up.
  spent: Int = 0,
  spent_on_raising: Int = 0,
}

const first_units = 4096

// Bytes often do for a high reward, but when they don't, any amount of work can go on finding out.
pub fn Allowance.quick(has_high_reward: Bool) -> Allowance {
  most = if has_high_reward { 1 << 20 } else { Int.max_value() }
  Allowance { left: first_units, per_beat: none, most }
}

// This goes by the plain search's time, which grows faster than the number of voicings in the
// average beat. It's all there from the start, since the hardest beats may come first. A search in
// several sections has that many cores to spend it on.
pub fn Allowance.thorough(voicings: Size, beats: Size, sections: Size) -> Allowance {
  per_beat = min(sections, 4) * voicings * (voicings / 8192).clamp(2, 8)
  most = first_units + per_beat * min(beats, 32)
  Allowance { left: most, per_beat, most }
}

pub inline fn Allowance.is_thorough(self) -> Bool { @per_beat is not none }

// How many routes a thorough search can afford for a move, if each extra one is this much work.
pub fn Allowance.spare_routes(self, detour: Int) -> Int? {
  if @is_thorough() { 1 + @left / (4 * detour) } else { none }
}

// Adds a beat's share, less the work of getting there by more than one route.
pub fn Allowance.earn(edit self, grid: Grid, detours: Int) {
  @left = min(@left + (@per_beat else (256 + grid.prices.size * span)) - detours, @most)
  if @left < 0 { fail Unsuited {} }
}

pub inline fn Allowance.spend(edit self, work: Int) {
  if work > @left {
    // If the bounds were mostly right, then too many paths cost the same, and nothing would help.
    if 4 * @spent_on_raising < @spent { fail Unsuited {} }
    fail Strained {}
  }

  @left -= work
  @spent += work
}

// Some of the work that was spent has shown a bound to be too low.
pub inline fn Allowance.note_raise(edit self, work: Int) { @spent_on_raising += work }
