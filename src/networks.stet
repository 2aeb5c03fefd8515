// Sorting networks. A network's comparisons don't depend on the data, so one pass over a block's
// rows sorts the pitches of all of its voicings.

pub type Network { size: Size, comparators: List<(Size, Size)> }

// Batcher's merge exchange (Knuth, 5.2.2, algorithm M), which needs the fewest possible
// comparators for up to eight parts.
pub fn Network.new(size: Size) -> Network {
  var top = 1
  while 2 * top < size { top *= 2 }

  var comparators = List<(Size, Size)>(), bit = top
  while bit > 0 {
    var distance = bit, wanted = 0, stride = top
    loop {
      for low in 0..size - distance {
        if low & bit == wanted { comparators.push((low, low + distance)) }
      }

      if stride == bit { break }
      (distance, stride, wanted) = (stride - bit, stride / 2, bit)
    }

    bit /= 2
  }

  Network { size, comparators }
}

pub spec fn column<n>(block: [[u8; n]], k: Int) -> [u8] { block.map(row => row.get(k) else 0) }

// Sorts each lane, so that the first row has its lowest pitch.
pub inline fn Network.sort<n>(self, edit block: [[u8; n]]) {
  require block.size == @size

  // That they come out in order is only tested.
  claim block.size == (old block).size
  claim every k in 0..n { is_permutation(column(block, k), column(old block, k)) }

  for (low, high) in @comparators {
    spec before = block
    (a, b) = (block[low], block[high])
    var lower = [u8(0); n], higher = [u8(0); n]
    for k in 0..n { lower[k] = min(a[k], b[k]) }
    for k in 0..n { higher[k] = max(a[k], b[k]) }
    block[low] = lower
    block[high] = higher
    prove every k in 0..n { is_permutation(column(block, k), column(before, k)) } by {
      prove column(block, k)
        == column(before, k).with_item_at(low, lower[k]).with_item_at(high, higher[k])
    }
  }
}

// Sorts one more row in among rows that are already sorted.
pub inline fn insert<n>(row: [u8; n], sorted: [[u8; n]], edit all: [[u8; n]]) {
  require all.size == sorted.size + 1

  var rest = row
  for at, next in sorted {
    var lower = [u8(0); n]
    for k in 0..n { lower[k] = min(rest[k], next[k]) }
    for k in 0..n { rest[k] = max(row[k], next[k]) }
    all[at] = lower
  }

  all[sorted.size] = rest
}
