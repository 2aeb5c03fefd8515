// A table of voicings, laid out for vector code. Voicings are stored in blocks of 16, and a block
// has one row for each part, which holds that part's pitch in each of the block's voicings.
import ./rows { Mask, Row, lanes }

pub type Voicings {
  pub readonly parts: Size,
  pub readonly count: Size,
  // This always ends with a block that isn't full, to pack the next voicings into.
  rows: List<Row>,
}

pub fn Voicings.new(parts: Size) -> Voicings {
  Voicings { parts, count: 0, rows: List.filled(parts, [u8(0); lanes]) }
}

// The one way to voice a chord for no parts, from which dealing starts.
pub fn Voicings.silence() -> Voicings { Voicings { parts: 0, count: 1, rows: [] } }

pub inline fn Voicings.block_count(self) -> Size { @count.ceil_div(lanes) }

// The unused lanes of the last block hold stale pitches, so mask them by `used_lanes`.
pub inline fn Voicings.block(self, block: Size) -> [Row] {
  @rows[block * @parts..(block + 1) * @parts]
}

pub inline fn Voicings.used_lanes(self, block: Size) -> Mask {
  rows.first_lanes(@count - block * lanes)
}

pub inline fn Voicings.pitch(self, voicing: Size, part: Size) -> u8 {
  @rows[voicing / lanes * @parts + part][voicing % lanes]
}

pub fn Voicings.pitches(self, voicing: Size) -> List<u8> {
  List.filled_by(@parts, part => @pitch(voicing, part))
}

// Appends the voicings of `block` that are in `keep`, in order, and compacts the others away.
pub inline fn Voicings.append(edit self, block: [Row], keep: Mask) {
  require block.size == @parts

  if keep == 0 { return }

  filled = @count % lanes
  start = @count / lanes * @parts
  (order, spill_order) = rows.packing_orders(keep, filled)
  for part, row in block {
    (before, packed) = (@rows[start + part], rows.shuffle(row, order))
    var merged = [u8(0); lanes]
    for k in 0..lanes {
      merged[k] = if u8(k) < u8(filled) { before[k] } else { packed[k] }
    }

    @rows[start + part] = merged
  }

  if filled + keep.count_ones() >= lanes {
    for row in block { @rows.push(rows.shuffle(row, spill_order)) }
  }

  @count += keep.count_ones()
}

pub simd fn Voicings.filter(self, is_kept: fn(Size) -> Bool) -> Voicings {
  var kept = Voicings.new(@parts)
  for at in 0..@block_count() {
    var keep: Mask = 0
    rows.each_lane(@used_lanes(at), k => { keep |= u16(is_kept(at * lanes + k)) << k })
    kept.append(@block(at), keep)
  }

  kept
}
