test "appending keeps just the chosen voicings, in order" (blocks: List<([Row; 3], Mask)>) {
  var table = Voicings.new(3), model = List<List<u8>>()
  for (block, keep) in blocks {
    table.append(block, keep)
    for k in 0..lanes {
      if (keep >> k) & 1 == 1 { model.push(block.map(row => row[k])) }
    }
  }

  expect List.filled_by(table.count, voicing => table.pitches(voicing)) == model
  expect (List.filled_by(table.block_count(), block => table.used_lanes(block).count_ones()).sum())
    == model.size
}
