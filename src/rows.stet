// Vectors of 16 bytes, and what the other modules do with them. Each byte is a lane, and holds
// something about one of 16 voicings.
part proofs/rows

pub const lanes = 16
pub type Row = [u8; lanes]

// Bit k stands for lane k.
pub type Mask = u16

pub spec fn has(mask: Mask, k: Int) -> Bool { 0 <= k < lanes and (u64(mask) >> k) & 1 == 1 }

// How many of a mask's lanes come before lane `k`.
pub spec fn rank(mask: Mask, k: Int) -> Int {
  require 0 <= k <= lanes

  (u32(mask) & ((u32(1) << k) - 1)).count_ones()
}

pub proof fn ranks_count_up(mask: Mask) {
  claim rank(mask, 0) == 0 and rank(mask, lanes) == mask.count_ones()
  claim every k in 0..16 { rank(mask, k + 1) == rank(mask, k) + Int(has(mask, k)) }
  claim every k in 0..16 { rank(mask, k) + Int(has(mask, k)) <= mask.count_ones() }
}

// The voicing in one lane of a block, which has a row for each part.
pub spec fn lane(block: [Row], k: Int) -> [u8] { block.map(row => row.get(k) else 0) }

pub spec fn are_pitches(block: [Row]) -> Bool {
  every row in block {
    every k in 0..lanes { row[k] <= 127 }
  }
}

pub inline fn first_lanes(count: Int) -> Mask {
  require count >= 0
  claim every k in 0..16 { has(result, k) == (k < count) }
  claim result.count_ones() == min(count, lanes)

  if count >= lanes { 0xffff } else { u16((1 << count) - 1) }
}

// Calls `visit` with each lane in a mask, from the lowest up. It may be for a wider vector.
pub inline fn each_lane<E>(mask: u64, visit: fn(Size) fails E) {
  var left = mask
  while left != 0 {
    visit(left.trailing_zeros())
    left &= left - 1
  }
}

// Lane k of the result is lane `order[k]` of `row`. As in the instruction that this becomes, only
// the low four bits of an index count.
pub inline fn shuffle(row: Row, order: Row) -> Row {
  claim every k in 0..lanes { result[k] == row[Int(order[k] & 15)] }

  var out = [u8(0); lanes]
  for k in 0..lanes { out[k] = row[Int(order[k] & 15)] }
  out
}

// For each mask of 8 bits, the positions of its set bits, one in each byte.
const set_bit_positions = List.filled_by(256, mask => positions_of(u8(mask)))

fn positions_of(mask: u8) -> u64 {
  claim lists_positions(mask, result)

  var packed: u64 = 0
  for k in reverse 0..8 {
    if (mask >> k) & 1 == 1 { packed = (packed << 8) | u64(k) }
  }

  packed
}

// The shuffles that pack the lanes in `keep` together, after `filled` lanes that are already taken.
// The first is for the row that has those, and the second for whatever spills into the next row.
pub inline fn packing_orders(keep: Mask, filled: Int) -> (Row, Row) {
  require 0 <= filled < lanes
  claim every k in 0..lanes {
    to = filled + rank(keep, k)
    not has(keep, k) or if to < lanes { result.0[to] == k } else { result.1[to - lanes] == k }
  }

  (low, high) = (u8(keep & 0xff), u8(keep >> 8))
  (early, late) = (set_bit_positions[low], set_bit_positions[high] | 0x0808_0808_0808_0808)
  prove lists_positions(low, early)
  proof halves_pack(keep, early, set_bit_positions[high])
  var both = [u8(0); 2 * lanes]
  both.store_le64(filled, early)
  prove every at in 0..8 { both[filled + at] == byte_of(early, at) }
  both.store_le64(filled + low.count_ones(), late)
  prove every at in 0..8 { both[filled + low.count_ones() + at] == byte_of(late, at) }
  prove every k in 0..lanes { not has(keep, k) or both[filled + rank(keep, k)] == k }

  var first = [u8(0); lanes], second = [u8(0); lanes]
  for k in 0..lanes { first[k] = both[k] }
  for k in 0..lanes { second[k] = both[lanes + k] }
  (first, second)
}

// Bytes can't be divided in a vector. A subtraction that would go below zero wraps to a larger
// byte, which `min` then passes over.
pub inline fn mod_12(n: u8) -> u8 {
  claim if n < 192 { result == n % 12 }

  below_96 = min(n, n -% 96)
  below_48 = min(below_96, below_96 -% 48)
  below_24 = min(below_48, below_48 -% 24)
  min(below_24, below_24 -% 12)
}
