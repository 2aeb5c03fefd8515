import random

test "a tile is transposed" {
  var from = List.filled(70, [u8(0); span]), tile = [[u8(0); span]; span], rng = random.new(1)
  for edit row in from {
    for edit byte in row { byte = u8(rng.below(256)) }
  }

  chosen = List.filled_by(span, at => u32(69 - at))
  u8.transpose(from, chosen, span, edit tile)
  for row in 0..span {
    for k in 0..span { expect tile[row][k] == from[chosen[k]][row] }
  }
}
