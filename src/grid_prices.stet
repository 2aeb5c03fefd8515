// Works out which cells of a large choir's grid are candidates, and what each costs.
import masks
import ./dealing { Demand, Doubling, Leeway }
import ./grids { Grid, barred, cap }
import ./halves { Half, Wide, span }
import ./networks { Network }
import ./paths { Unsuited }
import ./rows
import ./rules { Spacing }
import ./songs { Beat, Song }
import ./spacing { first_gap }
import ./tone_prices { ToneRules }

// Adds how far each lane of `value` is above that of `limit`.
inline fn add_excess(edit counts: Wide, value: Wide, limit: Wide) {
  for k in 0..span {
    counts[k] = counts[k].saturating_add(value[k].saturating_sub(limit[k]))
  }
}

inline fn distance(lower: Wide, higher: Wide) -> Wide {
  var semitones = [u8(0); span]
  for k in 0..span { semitones[k] = higher[k].saturating_sub(lower[k]) }
  semitones
}

inline fn classes_of(pitches: Wide) -> Wide {
  var classes = [u8(0); span]
  for k in 0..span { classes[k] = rows.mod_12(pitches[k]) }
  classes
}

// This is spacing.stet's `count_spacing`, in bytes that stop at 255. `root` is none for a slash
// chord.
inline fn count(spacing: Spacing, root: u8?, crossings: Wide, sorted: [Wide]) -> Wide {
  var counts = [u8(0); span]
  match spacing {
    :gaps_over(gaps, limit) => for at in first_gap(gaps)..sorted.size {
      add_excess(edit counts, distance(sorted[at - 1], sorted[at]), [limit; span])
    }
    :gaps_under(gaps, limit) => for at in first_gap(gaps)..sorted.size {
      add_excess(edit counts, [limit; span], distance(sorted[at - 1], sorted[at]))
    }
    :spread_over(limit) =>
      add_excess(edit counts, distance(sorted[0], sorted[sorted.size - 1]), [limit; span])
    :crossing => counts = crossings
    :inversions => if root is some(class) {
      lowest = classes_of(sorted[0])
      for k in 0..span { counts[k] = u8(lowest[k] != class) }
    }
  }

  counts
}

// A rule on spacing. A count of `most` reaches the cap.
type Tariff { spacing: Spacing, is_forbidden: Bool, points: u8, most: u8 }
  claim cap <= @most * @points < barred

inline fn Tariff.charge(self, count: u8) -> u8 {
  claim min(result, cap) == min(count * @points, cap)

  min(count, @most) *% @points
}

// A price that has reached the cap can't come down again, so rewards are left to the plain search.
fn tariffs_of(song: Song) -> List<Tariff> {
  var all = List<Tariff>()
  for rule in song.rules {
    :spacing(spacing) = rule.feature else continue
    points = match rule.verdict {
      :forbid => Int(cap)
      :charge(each_time) => min(each_time, cap)
      :allow => 0
    }

    if points < 0 { fail Unsuited {} }
    if points == 0 { continue }
    most = u8(Int(cap).ceil_div(points))
    all.push(Tariff { spacing, is_forbidden: rule.verdict is :forbid, points: u8(points), most })
  }

  all
}

// What the lanes of one strip have to say for themselves, whatever they're paired with.
data Summary {
  crossings: Wide = [0; span],
  // A bit for each of the demand's classes that's sung: eight, and the rest.
  classes: [Wide; 2] = [[0; span]; 2],
  // 1 if one of the doubling's joiners is in unison with the lowest fixed note.
  joined: Wide = [0; span],
}

inline fn summary_of(strip: [Wide], first_part: Size, demand: Demand) -> Summary {
  var summary = Summary {}
  for part, pitches in strip {
    if part > 0 {
      above = strip[part - 1]
      for k in 0..span {
        summary.crossings[k] = summary.crossings[k].saturating_add(u8(pitches[k] > above[k]))
      }
    }

    if demand.doubling is some(doubling) and doubling.joiners.has(Size(first_part + part)) {
      for k in 0..span { summary.joined[k] |= u8(pitches[k] == doubling.floor) }
    }

    classes = classes_of(pitches)
    for at, class in demand.classes {
      bit = u8(1) << (at % 8)
      edit bits = summary.classes[at / 8]
      for k in 0..span {
        bits[k] |= if classes[k] == class { bit } else { 0 }
      }
    }
  }

  summary
}

const ones_in_nibble: [u8; 16] = [0, 1, 1, 2, 1, 2, 2, 3, 1, 2, 2, 3, 2, 3, 3, 4]

// How many of the demand's classes each lane of `lower` sings, along with one lane of `upper`.
inline fn count_sung(upper: Summary, lane: Size, lower: Summary) -> Wide {
  require lane < span
  claim every k in 0..span {
    result[k]
      == (lower.classes[0][k] | upper.classes[0][lane]).count_ones()
        + ((lower.classes[1][k] | upper.classes[1][lane]) & 15).count_ones()
  }

  (first, rest) = (upper.classes[0][lane], upper.classes[1][lane])
  var counts = [u8(0); span]
  for k in 0..span {
    (low, high) = (lower.classes[0][k] | first, lower.classes[1][k] | rest)
    counts[k] = ones_in_nibble[Int(low & 15)]
      +% ones_in_nibble[Int(low >> 4)]
      +% ones_in_nibble[Int(high & 15)]
  }

  counts
}

// The bits that a summary would have for just the leeway's classes.
fn bits_of(leeway: Leeway, demand: Demand) -> [u8; 2] {
  var bits = [u8(0); 2]
  for at, class in demand.classes { bits[at / 8] |= u8(leeway.classes.has(class)) << (at % 8) }
  bits
}

// The lanes of `lower` that sing all of the `needed` classes, along with one lane of `upper`.
inline fn lanes_with(needed: [u8; 2], upper: Summary, lane: Size, lower: Summary) -> u64 {
  (first, rest) = (needed[0] & ~upper.classes[0][lane], needed[1] & ~upper.classes[1][lane])
  masks.bitmask_x64(k => (first & ~lower.classes[0][k]) | (rest & ~lower.classes[1][k]) == 0)
}

// The pitches of 64 of a half's deals, for each of its parts.
data Strip { pitches: List<Wide>, summary: Summary }

inline fn Strip.read(edit self, half: Half, strip: Size, demand: Demand) {
  half.read_strip(strip, edit @pitches)
  @summary = summary_of(@pitches, half.first_part, demand)
}

// The lanes that differ from the one before in more than their last part.
inline fn Strip.run_starts(self) -> u64 {
  var starts: u64 = 1
  for pitches in @pitches[..@pitches.size - 1] {
    starts |= masks.bitmask_x64(k => pitches[k] != pitches[max(k, 1) - 1])
  }

  starts
}

// The crossings in one row of a strip of the grid, which has the voicings that one lane of `upper`
// makes with each lane of `lower`. The functions below take a row in the same way.
inline fn count_crossings(upper: Strip, lane: Size, lower: Strip) -> Wide {
  (last, above) = (upper.pitches[upper.pitches.size - 1][lane], upper.summary.crossings[lane])
  (first, below) = (lower.pitches[0], lower.summary.crossings)

  // In a single loop, these sums would be widened past bytes.
  var crossings = [u8(0); span]
  for k in 0..span { crossings[k] = u8(first[k] > last) }
  for k in 0..span {
    crossings[k] = crossings[k].saturating_add(above).saturating_add(below[k])
  }

  crossings
}

// Rows come in runs that only differ in the last upper part. So the others are sorted once for each
// run, and one more layer of comparators puts that part in its place.
data Sorter {
  others: List<Wide>,
  sorted: List<Wide>,     // The latest row's pitches, from the lowest up.
  is_stale: Bool = true,  // Whether a run has started since `others` were sorted.
}

fn Sorter.new(parts: Size) -> Sorter {
  Sorter { others: List.filled(parts - 1, [0; span]), sorted: List.filled(parts, [0; span]) }
}

inline fn Sorter.sort(edit self, network: Network, upper: Strip, lane: Size, lower: Strip) {
  (last, below) = (upper.pitches.size - 1, lower.pitches.size)
  if @is_stale {
    @others[..below].copy_from(lower.pitches)
    for part, pitches in upper.pitches[..last] { @others[below + part] = [pitches[lane]; span] }
    network.sort(edit @others)
    @is_stale = false
  }

  networks.insert([upper.pitches[last][lane]; span], @others, edit @sorted)
}

// 1 in each lane where an open part doubles the required bass, as the lowest note.
inline fn count_doubled_bass(
  doubling: Doubling,
  upper: Summary,
  lane: Size,
  lower: Summary,
  lowest: Wide,
) -> Wide {
  (joined, classes) = (upper.joined[lane], classes_of(lowest))
  var counts = [u8(0); span]
  for k in 0..span {
    is_doubled = (lowest[k] < doubling.floor) | ((lower.joined[k] | joined) != 0)
    counts[k] = u8(is_doubled & (classes[k] == doubling.class))
  }

  counts
}

// What's the same all over one grid.
pub type Pricing {
  pub readonly demand: Demand,
  needed: [u8; 2]?,  // The bits of the demand's leeway, if it has any.
  tariffs: List<Tariff>,
  tones: List<ToneRules>,
  network: Network,  // For all parts but one.
  bass: u8?,         // The class after the slash.
  root: u8?,         // The root's, if there's no slash.
}

pub fn Pricing.new(song: Song, beat: Beat, demand: Demand) -> Pricing {
  bass = beat.chord.bass?.class()
  Pricing {
    needed: demand.leeway.map(leeway => bits_of(leeway, demand)),
    demand,
    tariffs: tariffs_of(song),
    tones: tone_prices.rules_for(beat.chord, song.rules),
    network: Network.new(song.parts.size - 1),
    bass,
    root: if bass is none { beat.chord.root().class() } else { none },
  }
}

// The lanes that sing enough of the chord's notes to be candidates.
inline fn Pricing.full_lanes(
  self,
  upper: Summary,
  lane: Size,
  lower: Summary,
  lowest: Wide,
) -> u64 {
  var sung = count_sung(upper, lane, lower)
  if @demand.doubling is some(doubling) {
    doubled = count_doubled_bass(doubling, upper, lane, lower, lowest)
    for k in 0..span { sung[k] = sung[k] +% doubled[k] }
  }

  full = masks.bitmask_x64(k => sung[k] >= @demand.at_least)
  if @needed is some(bits) { full | lanes_with(bits, upper, lane, lower) } else { full }
}

// The lanes whose lowest note is the one after the slash, if the chord has one.
inline fn Pricing.lanes_on_bass(self, lowest: Wide) -> u64 {
  bass = @bass else return u64.max_value()
  classes = classes_of(lowest)
  masks.bitmask_x64(k => classes[k] == bass)
}

// What the rules on spacing charge each lane. It's barred if they forbid it, or it's no candidate.
inline fn Pricing.charge(self, candidates: u64, crossings: Wide, sorted: [Wide]) -> Wide {
  var keep = candidates, total = [u8(0); span]
  for tariff in @tariffs {
    counts = count(tariff.spacing, @root, crossings, sorted)
    if tariff.is_forbidden {
      keep &= masks.bitmask_x64(k => counts[k] == 0)
    } else {
      for k in 0..span { total[k] = total[k].saturating_add(tariff.charge(counts[k])) }
    }
  }

  for k in 0..span {
    total[k] = if (keep >> k) & 1 == 1 { min(total[k], cap) } else { barred }
  }

  total
}

// Prices each row of one strip of the grid. `prices` start out barred.
simd fn Pricing.price_strip(self, upper: Half, lower: Half, strip: Size, edit prices: [Wide]) {
  var above = Strip { pitches: [], summary: Summary {} }, below = copy above
  var sorter = Sorter.new(upper.voices.size + lower.voices.size)
  below.read(lower, strip, @demand)
  used = lower.used_lanes(strip)

  // This is one flat loop, since the compiler makes slower code of one over strips and then lanes.
  var run_starts: u64 = 0
  for deal, edit row in prices {
    lane = deal % span
    if lane == 0 {
      above.read(upper, deal / span, @demand)
      run_starts = above.run_starts()
    }

    if (run_starts >> lane) & 1 == 1 { sorter.is_stale = true }

    // If crossing is forbidden, many rows are ruled out before they're sorted.
    crossings = count_crossings(above, lane, below)
    var keep = used
    if @demand.in_order { keep &= masks.bitmask_x64(k => crossings[k] == 0) }
    if keep == 0 { continue }

    sorter.sort(@network, above, lane, below)
    lowest = sorter.sorted[0]
    keep &= @full_lanes(above.summary, lane, below.summary, lowest) & @lanes_on_bass(lowest)
    if keep != 0 { row = @charge(keep, crossings, sorter.sorted) }
  }
}

// The grid of these two halves, with every rule on voicings applied. Its voicings aren't counted.
pub fn Pricing.grid(self, take upper: Half, take lower: Half) -> Grid {
  var prices = List.filled(upper.count() * lower.strip_count(), [barred; span])
  strips_at_once = 1024.ceil_div(upper.count())
  prices.parallel_chunks(strips_at_once * upper.count(), (start, edit some_strips) => {
    for at in 0..some_strips.size / upper.count() {
      @price_strip(
        upper,
        lower,
        start / upper.count() + at,
        edit some_strips.chunk(at, upper.count()),
      )
    }
  })

  surcharge = tone_prices.apply(@tones, upper, lower, edit prices)
  Grid { upper, lower, prices, surcharge }
}
