test "every half of a mask is packed after any number of filled lanes" {
  for filled in 0..lanes {
    for half in 0..256 {
      for keep in [u16(half), u16(half << 8), u16((half << 8) | 0xff), u16(0xff00 | half)] {
        (first, second) = packing_orders(keep, filled)
        wanted = List.filled_by(lanes, k => u8(k)).filter(k => (keep >> k) & 1 == 1)
        expect concat([first, second])[filled..filled + wanted.size] == wanted
      }
    }
  }
}
