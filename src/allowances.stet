// Limits a large choir's search, so that one that isn't going well takes little time beside the
// plain search that follows it. A unit of work is about that of judging one move. tries.stet says
// how many each try gets.
import ./grids { Grid }
import ./halves { span }
import ./paths { Unsuited }

// The bounds were too weak or too narrow to be of use, and a thorough try might still finish.
pub data Strained {}

pub type Allowance {
  pub readonly left: Int,
  per_beat: Int,
  per_cell: Int,  // Of each beat's grid.
  most: Int,      // No more than this is saved up.
  spent: Int = 0,
  spent_on_raising: Int = 0,
}

pub fn Allowance.new(first: Int, per_beat: Int, per_cell: Int, most: Int) -> Allowance {
  Allowance { left: first, per_beat, per_cell, most }
}

// Adds a beat's share, less the work of getting there by more than one route.
pub fn Allowance.earn(edit self, grid: Grid, detours: Int) {
  @left = min(@left + @per_beat + @per_cell * grid.prices.size * span - detours, @most)
  if @left < 0 { fail Unsuited {} }
}

// The bounds are to blame for running out if at least one part in this many went on raising them.
// If they were mostly right, then too many paths cost the same, and nothing would help.
const raising_share = 4

pub inline fn Allowance.spend(edit self, work: Int) {
  if work > @left {
    if raising_share * @spent_on_raising < @spent { fail Unsuited {} }
    fail Strained {}
  }

  @left -= work
  @spent += work
}

// Some of the work that was spent has shown a bound to be too low.
pub inline fn Allowance.note_raise(edit self, work: Int) { @spent_on_raising += work }
