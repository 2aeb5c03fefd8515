// A large choir's voicings of one beat, as a grid. It has a row for each deal of the upper parts,
// and a column for each deal of the lower ones.
//
// A grid's bytes are stored in strips of 64 columns: each row of the first strip, then each row of
// the second, and so on. A cell is a position in that order.
import masks
import ./dealing { Demand, Leeway }
import ./halves { Half, Voice, Wide, most_choices, span }
import ./networks { Network }
import ./paths { Unsuited }
import ./rows
import ./rules { Spacing }
import ./songs { Beat, Song }
import ./spacing { first_gap }
import ./tone_prices

// The byte for a cell that isn't a candidate, is forbidden or can't be reached.
pub const barred: u8 = 255

// Any other byte is a cost of at most this, which stands for all higher costs too.
pub const cap: u8 = 127

pub data Grid {
  upper: Half,
  lower: Half,
  prices: List<Wide>,
  surcharge: Int = 0,  // What every voicing costs besides its byte.
  voicings: Size = 0,  // How many cells aren't barred.
}

pub inline fn Grid.cell(self, row: Size, column: Size) -> Size {
  (column / span * @upper.count() + row) * span + column % span
}

pub inline fn Grid.voice(self, part: Size) -> read Voice {
  if part < @lower.first_part {
    @upper.voices[part]
  } else {
    @lower.voices[part - @lower.first_part]
  }
}

// A cell's row and column.
pub inline fn Grid.place(self, cell: Size) -> (Size, Size) {
  (cell / span % @upper.count(), cell / span / @upper.count() * span + cell % span)
}

// Calls `visit` with each part, its pitch's position among its choices, and that pitch.
pub inline fn Grid.each_part(self, row: Size, column: Size, visit: fn(Size, u8, u8)) {
  @upper.each_part(row, visit)
  @lower.each_part(column, visit)
}

pub fn Grid.pitches(self, cell: Size) -> List<u8> {
  var pitches = List.filled(@upper.voices.size + @lower.voices.size, u8(0))
  (row, column) = @place(cell)
  @each_part(row, column, (part, _, pitch) => { pitches[part] = pitch })
  pitches
}

// Each part's choices, without those that crossing or the required bass plainly rules out.
fn choices_of(song: Song, beat: Beat) -> List<List<u8>> {
  var all = List.filled_by(
    song.parts.size,
    part => dealing.choices(song.parts[part], beat.fixed[part], beat.chord),
  )

  if song.forbids(:crossing) {
    if song.required_bass(beat.chord) is some(bass) {
      all[all.size - 1].retain(pitch => pitch % 12 == bass)
    }

    for part in 1..all.size {
      highest = all[part - 1].last() else fail Unsuited {}
      all[part].retain(pitch => pitch <= highest)
    }

    for part in reverse 1..all.size {
      lowest = all[part].first() else fail Unsuited {}
      all[part - 1].retain(pitch => pitch >= lowest)
    }
  }

  if all.any(own => not (0 < own.size <= most_choices)) { fail Unsuited {} }
  all
}

// Adds how far each lane of `value` is above that of `limit`.
inline fn add_excess(edit counts: Wide, value: Wide, limit: Wide) {
  for k in 0..span {
    counts[k] = counts[k].saturating_add(value[k].saturating_sub(limit[k]))
  }
}

inline fn distance(lower: Wide, higher: Wide) -> Wide {
  var semitones = [u8(0); span]
  for k in 0..span { semitones[k] = higher[k].saturating_sub(lower[k]) }
  semitones
}

inline fn classes_of(pitches: Wide) -> Wide {
  var classes = [u8(0); span]
  for k in 0..span { classes[k] = rows.mod_12(pitches[k]) }
  classes
}

// This is spacing.stet's `count`, in bytes that stop at 255. `root` is none for a slash chord.
inline fn count(spacing: Spacing, root: u8?, crossings: Wide, sorted: [Wide]) -> Wide {
  var counts = [u8(0); span]
  match spacing {
    :gaps_over(gaps, limit) => for at in first_gap(gaps)..sorted.size {
      add_excess(edit counts, distance(sorted[at - 1], sorted[at]), [limit; span])
    }
    :gaps_under(gaps, limit) => for at in first_gap(gaps)..sorted.size {
      add_excess(edit counts, [limit; span], distance(sorted[at - 1], sorted[at]))
    }
    :spread_over(limit) =>
      add_excess(edit counts, distance(sorted[0], sorted[sorted.size - 1]), [limit; span])
    :crossing => counts = crossings
    :inversions => if root is some(class) {
      lowest = classes_of(sorted[0])
      for k in 0..span { counts[k] = u8(lowest[k] != class) }
    }
    :missing(_) | :doubled(_) => panic("it has no tariff")
  }

  counts
}

// A rule on spacing. A count of `most` reaches the cap.
type Tariff { spacing: Spacing, is_forbidden: Bool, points: u8, most: u8 }
  claim cap <= @most * @points < barred

inline fn Tariff.charge(self, count: u8) -> u8 {
  claim min(result, cap) == min(count * @points, cap)

  min(count, @most) *% @points
}

// A price that has reached the cap can't come down again, so rewards are left to the plain search.
fn tariffs_of(song: Song) -> List<Tariff> {
  var all = List<Tariff>()
  for rule in song.rules {
    :spacing(spacing) = rule.feature else continue
    if spacing is :missing(_) | :doubled(_) { continue }  // tone_prices.stet has these.
    points = match rule.verdict {
      :forbid => Int(cap)
      :charge(each_time) => min(each_time, cap)
      :allow => 0
    }

    if points < 0 { fail Unsuited {} }
    if points == 0 { continue }
    most = u8(Int(cap).ceil_div(points))
    all.push(Tariff { spacing, is_forbidden: rule.verdict is :forbid, points: u8(points), most })
  }

  all
}

// What the lanes of one strip have to say for themselves, whatever they're paired with.
data Summary {
  crossings: Wide,
  classes: [Wide; 2],  // A bit for each of the demand's classes that's sung: eight, and the rest.
  joined: Wide,  // 1 if one of the doubling's joiners is in unison with the lowest fixed note.
}

inline fn summary_of(strip: [Wide], first_part: Size, demand: Demand) -> Summary {
  var summary = Summary { crossings: [0; span], classes: [[0; span]; 2], joined: [0; span] }
  for part, pitches in strip {
    if part > 0 {
      above = strip[part - 1]
      for k in 0..span {
        summary.crossings[k] = summary.crossings[k].saturating_add(u8(pitches[k] > above[k]))
      }
    }

    if demand.doubling is some(doubling) and doubling.joiners.has(Size(first_part + part)) {
      for k in 0..span { summary.joined[k] |= u8(pitches[k] == doubling.floor) }
    }

    classes = classes_of(pitches)
    for at, class in demand.classes {
      bit = u8(1) << (at % 8)
      edit bits = summary.classes[at / 8]
      for k in 0..span {
        bits[k] |= if classes[k] == class { bit } else { 0 }
      }
    }
  }

  summary
}

const ones_in_nibble: [u8; 16] = [0, 1, 1, 2, 1, 2, 2, 3, 1, 2, 2, 3, 2, 3, 3, 4]

// How many of the demand's classes each lane of `lower` sings, along with one lane of `upper`.
inline fn count_sung(upper: Summary, lane: Size, lower: Summary) -> Wide {
  require lane < span
  claim every k in 0..span {
    result[k]
      == (lower.classes[0][k] | upper.classes[0][lane]).count_ones()
        + ((lower.classes[1][k] | upper.classes[1][lane]) & 15).count_ones()
  }

  (first, rest) = (upper.classes[0][lane], upper.classes[1][lane])
  var counts = [u8(0); span]
  for k in 0..span {
    (low, high) = (lower.classes[0][k] | first, lower.classes[1][k] | rest)
    counts[k] = ones_in_nibble[Int(low & 15)]
      +% ones_in_nibble[Int(low >> 4)]
      +% ones_in_nibble[Int(high & 15)]
  }

  counts
}

// The bits that a summary would have for just the leeway's classes.
fn bits_of(leeway: Leeway, demand: Demand) -> [u8; 2] {
  var bits = [u8(0); 2]
  for at, class in demand.classes { bits[at / 8] |= u8(leeway.classes.has(class)) << (at % 8) }
  bits
}

// The lanes of `lower` that sing all of the `needed` classes, along with one lane of `upper`.
inline fn lanes_with(needed: [u8; 2], upper: Summary, lane: Size, lower: Summary) -> u64 {
  (first, rest) = (needed[0] & ~upper.classes[0][lane], needed[1] & ~upper.classes[1][lane])
  masks.bitmask_x64(k => (first & ~lower.classes[0][k]) | (rest & ~lower.classes[1][k]) == 0)
}

// What's the same all over one grid.
data Pricing {
  demand: Demand,
  tariffs: [Tariff],
  network: Network,  // For all parts but one.
  bass: u8?,         // The class after the slash.
  root: u8?,         // The root's, if there's no slash.
}

// Sorts and prices the voicings that each upper deal makes with one strip of lower ones.
simd fn Pricing.price_strip(self, upper: Half, lower: Half, strip: Size, edit prices: [Wide]) {
  var below = List<Wide>(), upper_strip = List<Wide>()
  lower.read_strip(strip, edit below)
  (above, own, used) =
    (upper.voices.size, summary_of(below, lower.first_part, @demand), lower.used_lanes(strip))

  // Rows come in runs that only differ in the last upper part. So the others are sorted once for
  // each run, and one more layer of comparators puts that part in its place.
  var sorted = List.filled(above + below.size, [u8(0); span]), others = copy sorted[1..]
  var other = own, run_starts: u64 = 0, is_stale = true
  needed = @demand.leeway.map(leeway => bits_of(leeway, @demand))

  for row, edit row_prices in prices {
    lane = row % span
    if lane == 0 {
      upper.read_strip(row / span, edit upper_strip)
      other = summary_of(upper_strip, upper.first_part, @demand)
      run_starts = 1
      for pitches in upper_strip[..above - 1] {
        run_starts |= masks.bitmask_x64(k => pitches[k] != pitches[max(k, 1) - 1])
      }
    }

    var crossings = copy own.crossings, keep = used
    (join, more) = (upper_strip[above - 1][lane], other.crossings[lane])
    for k in 0..span {
      crossings[k] = crossings[k].saturating_add(more).saturating_add(u8(below[0][k] > join))
    }

    if (run_starts >> lane) & 1 == 1 { is_stale = true }
    if @demand.in_order { keep &= masks.bitmask_x64(k => crossings[k] == 0) }
    if keep == 0 { continue }

    if is_stale {
      others[..below.size].copy_from(below)
      for part, pitches in upper_strip[..above - 1] {
        others[below.size + part] = [pitches[lane]; span]
      }

      @network.sort(edit others)
      is_stale = false
    }

    networks.insert([join; span], others, edit sorted)

    (lowest, lowest_class) = (sorted[0], classes_of(sorted[0]))
    var sung = count_sung(other, lane, own), total = [u8(0); span]
    if @demand.doubling is some(doubling) {
      joined = other.joined[lane]
      for k in 0..span {
        is_doubled = (lowest[k] < doubling.floor) | ((own.joined[k] | joined) != 0)
        sung[k] = sung[k] +% u8(is_doubled & (lowest_class[k] == doubling.class))
      }
    }

    var full = masks.bitmask_x64(k => sung[k] >= @demand.at_least)
    if needed is some(bits) { full |= lanes_with(bits, other, lane, own) }
    keep &= full
    if @bass is some(class) { keep &= masks.bitmask_x64(k => lowest_class[k] == class) }
    for tariff in @tariffs {
      counts = count(tariff.spacing, @root, crossings, sorted)
      if tariff.is_forbidden {
        keep &= masks.bitmask_x64(k => counts[k] == 0)
      } else {
        for k in 0..span { total[k] = total[k].saturating_add(tariff.charge(counts[k])) }
      }
    }

    for k in 0..span {
      total[k] = if (keep >> k) & 1 == 1 { min(total[k], cap) } else { barred }
    }

    row_prices = total
  }
}

fn Pricing.price(self, upper: Half, lower: Half) -> List<Wide> {
  var prices = List.filled(upper.count() * lower.strip_count(), [barred; span])
  strips_at_once = 1024.ceil_div(upper.count())
  prices.parallel_chunks(strips_at_once * upper.count(), (start, edit some_strips) => {
    for at in 0..some_strips.size / upper.count() {
      @price_strip(
        upper,
        lower,
        start / upper.count() + at,
        edit some_strips.chunk(at, upper.count()),
      )
    }
  })

  prices
}

// Which rows and which columns have a voicing that isn't barred, and how many there are.
simd fn Grid.used(self) -> (List<Bool>, List<Bool>, Size) {
  var used_rows = List.filled(@upper.count(), false), used_columns = List<Bool>(), voicings = 0
  for strip in 0..@lower.strip_count() {
    var columns: u64 = 0
    for row, prices in @prices.chunk(strip, @upper.count()) {
      open = masks.bitmask_x64(k => prices[k] != barred)
      columns |= open
      voicings += open.count_ones()
      used_rows[row] = used_rows[row] | (open != 0)
    }

    for k in 0..span { used_columns.push((columns >> k) & 1 == 1) }
  }

  (used_rows, used_columns, voicings)
}

// The upper half has the parts before `split`.
pub fn Grid.new(song: Song, beat: Beat, split: Size) -> Grid {
  require 0 < split < song.parts.size

  (choices, unsung, tariffs) = (choices_of(song, beat), dealing.unsung(beat), tariffs_of(song))
  bass = beat.chord.bass?.class()
  pricing = Pricing {
    demand: dealing.final_demand(song, beat, unsung),
    tariffs,
    network: Network.new(song.parts.size - 1),
    bass,
    root: if bass is none { beat.chord.root().class() } else { none },
  }

  upper = Half.new(0, choices[..split], pricing.demand.in_order)
  lower = Half.new(split, choices[split..], pricing.demand.in_order)
  var grid = Grid { prices: pricing.price(upper, lower), upper, lower }
  tones = tone_prices.rules_for(beat.chord, song.rules)
  grid.surcharge = tone_prices.apply(tones, grid.upper, grid.lower, edit grid.prices)

  // Rows and columns that are all forbidden are compacted away, if that saves enough to pay.
  (used_rows, used_columns, voicings) = grid.used()
  grid.voicings = voicings
  left = used_rows.count(is_used => is_used) * used_columns.count(is_used => is_used).ceil_div(span)
  if left == 0 { fail Unsuited {} }
  if 8 * left <= 7 * grid.prices.size {
    grid.upper.keep_only(used_rows)
    grid.lower.keep_only(used_columns)
    grid.prices = pricing.price(grid.upper, grid.lower)
    grid.surcharge = tone_prices.apply(tones, grid.upper, grid.lower, edit grid.prices)
  }

  grid
}
