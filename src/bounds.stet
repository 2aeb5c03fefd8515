// The numbers that a large choir's search keeps its bounds in. Bytes are the fastest and suit most
// songs, and words of 32 bits have room for far higher points.
import ./grids
import ./halves { Wide, span }

// Tolls are worked out in words, whatever they're kept in.
pub const word_cap: u32 = 0x7fff_ffff
pub const barred_word: u32 = 0xffff_ffff

// A number of points up to `cap`, which stands for all higher ones too, or else `barred`.
pub trait Bound: Ordered + Plain {
  const size: Int  // In bytes.
  const cap: Self
  const barred: Self

  of(points: Int) -> Self
  of_price(price: u8) -> Self
  of_toll(toll: u32, most: Self) -> Self  // This cuts any that's over `most`, unless it's barred.
  points(self) -> Int
  plus(self, other: Self) -> Self   // This stops at `barred`,
  minus(self, other: Self) -> Self  // and this at zero.

  // Sets row r of `tile` to lane r of each of the chosen rows, for at least the first `count` rows.
  transpose(from: [[Self; span]], chosen: [u32], count: Size, edit tile: [[Self; span]; span])
}

pub u8 is Bound {
  size = 1
  cap = grids.cap
  barred = grids.barred

  inline fn of(points: Int) -> u8 { u8(points) }
  inline fn of_price(price: u8) -> u8 { price }

  inline fn of_toll(toll: u32, most: u8) -> u8 {
    if toll == barred_word { grids.barred } else { u8(min(toll, most)) }
  }

  inline fn points(self) -> Int { self }
  inline fn plus(self, other: u8) -> u8 { @saturating_add(other) }
  inline fn minus(self, other: u8) -> u8 { @saturating_sub(other) }

  fn transpose(from: [Wide], chosen: [u32], count: Size, edit tile: [Wide; span]) {
    transpose_bytes(from, chosen, count, edit tile)
  }
}

pub u32 is Bound {
  size = 4
  cap = word_cap
  barred = barred_word

  inline fn of(points: Int) -> u32 { u32(points) }

  inline fn of_price(price: u8) -> u32 {
    if price == grids.barred { barred_word } else { price }
  }

  inline fn of_toll(toll: u32, most: u32) -> u32 {
    if toll == barred_word { barred_word } else { min(toll, most) }
  }

  inline fn points(self) -> Int { self }
  inline fn plus(self, other: u32) -> u32 { @saturating_add(other) }
  inline fn minus(self, other: u32) -> u32 { @saturating_sub(other) }

  fn transpose(from: [[u32; span]], chosen: [u32], count: Size, edit tile: [[u32; span]; span]) {
    for k, at in chosen[..span] {
      for row, bound in from[at][..min(count, span)] { tile[row][k] = bound }
    }
  }
}

// A grid's prices, as the bounds for a first beat.
pub simd fn of_prices<B: Bound>(prices: [Wide]) -> List<[B; span]> {
  prices.map(row => {
    var bounds = [B.barred; span]
    for k in 0..span { bounds[k] = B.of_price(row[k]) }
    bounds
  })
}

pub inline fn least_lane<B: Bound>(bounds: [B; span]) -> B {
  var least = B.barred
  for k in 0..span { least = min(least, bounds[k]) }
  least
}

// Adds two tolls, of which either may be barred, and cuts any other sum that's over `most`.
pub inline fn add_tolls<B: Bound>(a: B, b: B, most: B) -> B {
  claim most == B.barred or (result == B.barred) == (a == B.barred or b == B.barred)
  claim result == B.barred or result.points() <= a.points() + b.points()

  if max(a, b) == B.barred { B.barred } else { min(a.plus(b), most) }
}

// The 16-byte quarters of `a` and `b` in turn, starting from byte `first` of each.
inline fn zip_quarters(a: Wide, b: Wide, first: Int) -> Wide {
  var out = [u8(0); span]
  for k in 0..span {
    at = first + k / 32 * 16 + k % 16
    out[k] = if k / 16 % 2 == 0 { a[at] } else { b[at] }
  }

  out
}

// Within each quarter, the bytes of `a` and `b` in turn, starting from byte `first` of each.
inline fn zip_bytes(a: Wide, b: Wide, first: Int) -> Wide {
  var out = [u8(0); span]
  for k in 0..span {
    at = k / 16 * 16 + first + k % 16 / 2
    out[k] = if k % 2 == 0 { a[at] } else { b[at] }
  }

  out
}

// Four of these transpose the four squares of 16 by 16 bytes.
inline fn riffle(square: [Wide; 16]) -> [Wide; 16] {
  var out = [[u8(0); span]; 16]
  for at in 0..8 {
    out[2 * at] = zip_bytes(square[at], square[at + 8], 0)
    out[2 * at + 1] = zip_bytes(square[at], square[at + 8], 8)
  }

  out
}

simd fn transpose_bytes(from: [Wide], chosen: [u32], count: Size, edit tile: [Wide; span]) {
  require chosen.size == span

  for at in 0..16 {
    (a, b) = (from[chosen[at]], from[chosen[16 + at]])
    (c, d) = (from[chosen[32 + at]], from[chosen[48 + at]])
    (low_ac, high_ac) = (zip_quarters(a, c, 0), zip_quarters(a, c, 32))
    (low_bd, high_bd) = (zip_quarters(b, d, 0), zip_quarters(b, d, 32))
    tile[at] = zip_quarters(low_ac, low_bd, 0)
    tile[16 + at] = zip_quarters(low_ac, low_bd, 32)
    tile[32 + at] = zip_quarters(high_ac, high_bd, 0)
    tile[48 + at] = zip_quarters(high_ac, high_bd, 32)
  }

  for group in 0..min(count, span).ceil_div(16) {
    edit own = tile[16 * group..16 * group + 16]
    var square = [[u8(0); span]; 16]
    for at in 0..16 { square[at] = own[at] }
    square = riffle(riffle(riffle(riffle(square))))
    for at in 0..16 { own[at] = square[at] }
  }
}
