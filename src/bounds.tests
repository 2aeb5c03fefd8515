import random

fn expect_transposed<B: Bound>(count: Size) {
  var from = List.filled(70, [B.barred; span]), tile = [[B.barred; span]; span], rng = random.new(1)
  for edit row in from {
    for edit bound in row { bound = B.of(rng.below(B.barred.points() + 1)) }
  }

  chosen = List.filled_by(span, at => u32(69 - at))
  B.transpose(from, chosen, count, edit tile)
  for row in 0..count {
    for k in 0..span {
      expect tile[row][k].points() == from[chosen[k]][row].points()
    }
  }
}

test "a tile is transposed" {
  count = each(1, 17, span)
  expect_transposed<u8>(count)
  expect_transposed<u32>(count)
}
