part of voicings

spec fn pitch_in(all: [Row], parts: Int, voicing: Int, part: Int) -> u8 {
  row = all.get(voicing / lanes * parts + part) else return 0
  row.get(voicing % lanes) else 0
}

// A voicing's block and lane, beside those of the first that's unused.
proof fn where_it_is(parts: Int, count: Int, index: Int) {
  require parts >= 0, count >= 0, 0 <= index < count + lanes

  spec start = count / lanes * parts
  spec own = index / lanes * parts
  spec lane = count % lanes + index - count
  claim if lane < 0 {
    0 <= own and own + parts <= start
  } else if lane < lanes {
    own == start and index % lanes == lane
  } else {
    own == start + parts and index % lanes == lane - lanes
  }
}
