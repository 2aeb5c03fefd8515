// A table of voicings, laid out for vector code. Voicings are stored in blocks of 16, and a block
// has one row for each part, which holds that part's pitch in each of the block's voicings.
part proofs/voicings

import masks
import ./rows { Mask, Row, lanes }

pub type Voicings {
  pub readonly parts: Size,
  pub readonly count: Size,
  // This always ends with a block that isn't full, to pack the next voicings into.
  rows: List<Row>,
}
  claim @rows.size == (@count / lanes + 1) * @parts
  claim rows.are_pitches(@rows)

// Each part's pitch in one voicing.
pub spec fn Voicings.at(self, voicing: Int) -> [u8] {
  claim result.size == @parts
  claim every pitch in result { pitch <= 127 }

  range_list(0, @parts).map(part => pitch_in(@rows, @parts, voicing, part))
}

pub spec fn Voicings.has(self, voicing: [u8]) -> Bool {
  any index in 0..@count { @at(index) == voicing }
}

// The table starts with all of `earlier`.
pub spec fn Voicings.extends(self, earlier: Voicings) -> Bool {
  @count >= earlier.count and every index in 0..earlier.count { @at(index) == earlier.at(index) }
}

pub fn Voicings.new(parts: Size) -> Voicings {
  claim result.parts == parts and result.count == 0

  Voicings { parts, count: 0, rows: List.filled(parts, [u8(0); lanes]) }
}

// The one way to voice a chord for no parts, from which dealing starts.
pub fn Voicings.silence() -> Voicings {
  claim result.parts == 0 and result.count == 1 and result.at(0) == []

  Voicings { parts: 0, count: 1, rows: [] }
}

pub inline fn Voicings.block_count(self) -> Size { @count.ceil_div(lanes) }

// The unused lanes of the last block hold stale pitches, so mask them by `used_lanes`.
pub inline fn Voicings.block(self, block: Size) -> [Row] {
  claim result.size == @parts and rows.are_pitches(result)
  claim every k in 0..lanes { rows.lane(result, k) == @at(block * lanes + k) }

  @rows[block * @parts..(block + 1) * @parts]
}

pub inline fn Voicings.used_lanes(self, block: Size) -> Mask {
  rows.first_lanes(@count - block * lanes)
}

pub inline fn Voicings.pitch(self, voicing: Size, part: Size) -> u8 {
  claim part >= @parts or result == @at(voicing)[part]

  @rows[voicing / lanes * @parts + part][voicing % lanes]
}

pub fn Voicings.pitches(self, voicing: Size) -> List<u8> {
  List.filled_by(@parts, part => @pitch(voicing, part))
}

// Appends the voicings of `block` that are in `keep`, in order, and compacts the others away.
pub inline fn Voicings.append(edit self, block: [Row], keep: Mask) {
  require block.size == @parts
  proved require rows.are_pitches(block)
  claim @parts == old @parts and @count == old @count + keep.count_ones()
  claim @extends(old self)
  claim every k in 0..lanes {
    index = old @count + rows.rank(keep, k)
    not rows.has(keep, k) or (index < @count and @at(index) == rows.lane(block, k))
  }

  if keep == 0 { return }

  filled = @count % lanes
  start = @count / lanes * @parts
  (order, spill_order) = rows.packing_orders(keep, filled)
  spec earlier = @rows
  proof rows.ranks_count_up(keep)
  for part, row in block {
    invariant @parts == old @parts
      and @count == old @count
      and @rows.size == earlier.size
      and rows.are_pitches(@rows)
    invariant every i in 0..earlier.size { start <= i < start + part or @rows[i] == earlier[i] }
    invariant every done in 0..part {
      every k in 0..lanes {
        @rows[start + done][k]
          == if k < filled { earlier[start + done][k] } else { block[done][Int(order[k] & 15)] }
      }
    }

    (before, packed) = (@rows[start + part], rows.shuffle(row, order))
    var merged = [u8(0); lanes]
    for k in 0..lanes {
      merged[k] = if u8(k) < u8(filled) { before[k] } else { packed[k] }
    }

    @rows[start + part] = merged
  }

  spec merged_rows = @rows
  if filled + keep.count_ones() >= lanes {
    for part, row in block {
      invariant @parts == old @parts
        and @count == old @count
        and @rows.size == earlier.size + part
        and rows.are_pitches(@rows)
      invariant every i in 0..earlier.size { @rows[i] == merged_rows[i] }
      invariant every done in 0..part {
        every k in 0..lanes {
          @rows[earlier.size + done][k] == block[done][Int(spill_order[k] & 15)]
        }
      }

      @rows.push(rows.shuffle(row, spill_order))
    }
  }

  prove every index in 0..@count {
    every part in 0..@parts {
      pitch_in(@rows, @parts, index, part) == pitch_in(earlier, @parts, index, part)
    }
  } by {
    where_it_is(@parts, @count, index)
  }

  prove every k in 0..lanes {
    every part in 0..@parts {
      not rows.has(keep, k)
        or pitch_in(@rows, @parts, @count + rows.rank(keep, k), part) == block[part][k]
    }
  } by {
    where_it_is(@parts, @count, @count + rows.rank(keep, k))
  }

  @count += keep.count_ones()
}

pub simd fn Voicings.filter(self, is_kept: [Bool]) -> Voicings {
  require is_kept.size == @count
  claim result.parts == @parts and result.count == kept_before(is_kept, @count)
  claim every index in 0..@count {
    not is_kept[index]
      or (kept_before(is_kept, index) < result.count
        and result.at(kept_before(is_kept, index)) == @at(index))
  }

  var kept = Voicings.new(@parts)
  for at in 0..@block_count() {
    invariant kept.parts == @parts and kept.count == kept_before(is_kept, min(at * lanes, @count))
    invariant every index in 0..min(at * lanes, @count) {
      not is_kept[index]
        or (kept_before(is_kept, index) < kept.count
          and kept.at(kept_before(is_kept, index)) == @at(index))
    }

    keep = masks.bitmask_x16(k => is_kept.get(at * lanes + k) else false)
    proof rows.ranks_count_up(keep)
    prove every k in 0..lanes + 1 {
      kept_before(is_kept, at * lanes + k) == kept.count + rows.rank(keep, k)
    }

    prove every index in at * lanes..min((at + 1) * lanes, @count) {
      kept_before(is_kept, index) == kept.count + rows.rank(keep, index - at * lanes)
        and is_kept[index] == rows.has(keep, index - at * lanes)
    }

    kept.append(@block(at), keep)
  }

  kept
}

pub spec fn kept_before(is_kept: [Bool], end: Int) -> Int {
  claim result >= 0
  claim if end > is_kept.size { result == kept_before(is_kept, is_kept.size) }

  if end <= 0 {
    0
  } else {
    kept_before(is_kept, end - 1) + Int(is_kept.get(end - 1) else false)
  }
}
