import ./judges
import ./rows { Row, lanes }

// A network that sorts every list of zeros and ones sorts every list. The large search doesn't
// check its network's output, so these include every size that it can use.
test "the networks for up to 16 parts sort every list of zeros and ones" {
  for size in 0..=judges.most_parts {
    network = Network.new(size)
    for first in 0..1 << size by lanes {
      var block = List.filled(size, [u8(0); lanes])
      for bit, edit row in block {
        for k in 0..lanes { row[k] = u8(((first + k) >> bit) & 1) }
      }

      network.sort(edit block)
      for k in 0..lanes { expect block.map(row => row[k]).is_sorted() }
    }
  }
}

test "each lane ends up with its own pitches, in order" (block: List<Row>) {
  var sorted = copy block
  Network.new(block.size).sort(edit sorted)
  for k in 0..lanes {
    expect sorted.map(row => row[k]) == block.map(row => row[k]).sorted()
  }
}

expect List.filled_by(9, size => Network.new(size).comparators.size)
  == [0, 0, 1, 3, 5, 9, 12, 16, 19]

test "a row is sorted in among others" (row: Row, block: List<Row>) {
  var sorted = copy block, all = block + [row]
  Network.new(block.size).sort(edit sorted)
  insert(row, sorted, edit all)
  for k in 0..lanes {
    expect all.map(own => own[k]) == (block + [row]).map(own => own[k]).sorted()
  }
}
