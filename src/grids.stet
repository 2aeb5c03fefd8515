// A large choir's voicings of one beat, as a grid. It has a row for each deal of the upper parts,
// and a column for each deal of the lower ones.
//
// A grid's bytes are stored in strips of 64 columns: each row of the first strip, then each row of
// the second, and so on. A cell is a position in that order.
import masks
import ./dealing
import ./grid_prices { Pricing }
import ./halves { Half, Voice, Wide, most_choices, span }
import ./paths { Unsuited }
import ./songs { Beat, Song }

// The byte for a cell that isn't a candidate, is forbidden or can't be reached.
pub const barred: u8 = 255

// Any other byte is a cost of at most this, which stands for all higher costs too.
pub const cap: u8 = 127

pub data Grid {
  upper: Half,
  lower: Half,
  prices: List<Wide>,
  surcharge: Int,      // What every voicing costs besides its byte.
  voicings: Size = 0,  // How many cells aren't barred.
}

pub inline fn Grid.cell(self, row: Size, column: Size) -> Size {
  (column / span * @upper.count() + row) * span + column % span
}

pub inline fn Grid.voice(self, part: Size) -> read Voice {
  if part < @lower.first_part {
    @upper.voices[part]
  } else {
    @lower.voices[part - @lower.first_part]
  }
}

// A cell's row and column.
pub inline fn Grid.place(self, cell: Size) -> (Size, Size) {
  (cell / span % @upper.count(), cell / span / @upper.count() * span + cell % span)
}

// Calls `visit` with each part, its pitch's position among its choices, and that pitch.
pub inline fn Grid.each_part(self, row: Size, column: Size, visit: fn(Size, u8, u8)) {
  @upper.each_part(row, visit)
  @lower.each_part(column, visit)
}

pub fn Grid.pitches(self, cell: Size) -> List<u8> {
  var pitches = List.filled(@upper.voices.size + @lower.voices.size, u8(0))
  (row, column) = @place(cell)
  @each_part(row, column, (part, _, pitch) => { pitches[part] = pitch })
  pitches
}

// Each part's choices, without those that crossing or the required bass plainly rules out.
fn choices_of(song: Song, beat: Beat) -> List<List<u8>> {
  var all = List.filled_by(
    song.parts.size,
    part => dealing.choices(song.parts[part], beat.fixed[part], beat.chord),
  )

  if song.forbids(:crossing) {
    if song.required_bass(beat.chord) is some(bass) {
      all[all.size - 1].retain(pitch => pitch % 12 == bass)
    }

    for part in 1..all.size {
      highest = all[part - 1].last() else fail Unsuited {}
      all[part].retain(pitch => pitch <= highest)
    }

    for part in reverse 1..all.size {
      lowest = all[part].first() else fail Unsuited {}
      all[part - 1].retain(pitch => pitch >= lowest)
    }
  }

  if all.any(own => not (0 < own.size <= most_choices)) { fail Unsuited {} }
  all
}

// Which rows and which columns have a voicing that isn't barred, and how many there are.
simd fn Grid.used(self) -> (List<Bool>, List<Bool>, Size) {
  var used_rows = List.filled(@upper.count(), false), used_columns = List<Bool>(), voicings = 0
  for strip in 0..@lower.strip_count() {
    var columns: u64 = 0
    for row, prices in @prices.chunk(strip, @upper.count()) {
      open = masks.bitmask_x64(k => prices[k] != barred)
      columns |= open
      voicings += open.count_ones()
      used_rows[row] = used_rows[row] | (open != 0)
    }

    for k in 0..span { used_columns.push((columns >> k) & 1 == 1) }
  }

  (used_rows, used_columns, voicings)
}

// The upper half has the parts before `split`.
pub fn Grid.new(song: Song, beat: Beat, split: Size) -> Grid {
  require 0 < split < song.parts.size

  (choices, unsung) = (choices_of(song, beat), dealing.unsung(beat))
  pricing = Pricing.new(song, beat, dealing.final_demand(song, beat, unsung))
  upper = Half.new(0, choices[..split], pricing.demand.in_order)
  lower = Half.new(split, choices[split..], pricing.demand.in_order)
  var grid = pricing.grid(upper, lower)

  // Rows and columns that are all forbidden are compacted away, if that saves enough to pay.
  (used_rows, used_columns, voicings) = grid.used()
  left = used_rows.count(is_used => is_used) * used_columns.count(is_used => is_used).ceil_div(span)
  if left == 0 { fail Unsuited {} }
  if 8 * left <= 7 * grid.prices.size {
    grid.upper.keep_only(used_rows)
    grid.lower.keep_only(used_columns)
    grid = pricing.grid(take grid.upper, take grid.lower)
  }

  grid.voicings = voicings
  grid
}
