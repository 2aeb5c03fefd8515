part of rows

spec fn byte_of(packed: u64, at: Int) -> Int {
  if 0 <= at < 8 { (packed >> (8 * at)) & 0xff } else { 0 }
}

spec fn lists_positions(mask: u8, packed: u64) -> Bool {
  every k in 0..8 {
    not has(mask, k) or (packed >> (8 * (mask & u8((1 << k) - 1)).count_ones())) & 0xff == k
  }
}

proof fn halves_pack(keep: Mask, early: u64, late: u64) {
  require lists_positions(u8(keep & 0xff), early), lists_positions(u8(keep >> 8), late)

  spec low = u8(keep & 0xff).count_ones()
  claim every k in 0..8 {
    not has(keep, k) or (rank(keep, k) < low and byte_of(early, rank(keep, k)) == k)
  }

  claim every k in 8..16 {
    not has(keep, k)
      or (0 <= rank(keep, k) - low < 8
        and byte_of(late | 0x0808_0808_0808_0808, rank(keep, k) - low) == k)
  }

  prove every at in 0..8 {
    byte_of(late | 0x0808_0808_0808_0808, at) == byte_of(late, at) | 8
  }

  prove every k in 8..16 {
    rank(keep, k) - low == rank(keep >> 8, k - 8) and has(keep, k) == has(keep >> 8, k - 8)
  }
}
