// Applies the rules on missing and doubled notes to a large choir's grid.
//
// They only depend on how many parts sing each tone, and many deals share that. A large choir can't
// help doubling, so even its cheapest voicing may cost more than a byte holds. The grid therefore
// only gets what each voicing costs beyond the least.
import masks
import ./chords { Chord }
import ./grids { barred, cap }
import ./halves { Half, Wide, span }
import ./notes { PitchClass }
import ./paths { Unsuited }
import ./rows
import ./rules { Rule, Verdict }

// What all the rules say about one way to treat a tone.
data Ruling { points: Int = 0, is_forbidden: Bool = false }

fn Ruling.add(edit self, verdict: Verdict) {
  match verdict {
    :forbid => @is_forbidden = true
    :charge(points) => @points += points
    :allow => {}
  }
}

pub type ToneRules { class: PitchClass, missing: Ruling = Ruling {}, doubled: Ruling = Ruling {} }

// The rules on each of a chord's tones that has any.
pub fn rules_for(chord: Chord, preferences: [Rule]) -> List<ToneRules> {
  chord.tones.filter_map(tone => {
    var own = ToneRules { class: tone.class() }
    for rule in preferences {
      match rule.feature {
        :missing(note) if chord.selects(note, tone) => own.missing.add(rule.verdict)
        :doubled(note) if chord.selects(note, tone) => own.doubled.add(rule.verdict)
        else => {}
      }
    }

    if own.missing == Ruling {} and own.doubled == Ruling {} { none } else { own }
  })
}

// How many of a half's parts sing each tone that has rules.
type Headcount = [u8; 12]

fn headcounts(tones: [ToneRules], half: Half) -> List<Headcount> {
  List.filled_by(half.count(), deal => {
    var singers = [u8(0); 12]
    half.each_part(deal, (_, _, pitch) => {
      for at, tone in tones { singers[at] += u8(pitch % 12 == tone.class) }
    })

    singers
  })
}

// Returns none for what's forbidden.
inline fn price_of(tones: [ToneRules], upper: Headcount, lower: Headcount) -> Int? {
  var total = 0
  for at, tone in tones {
    singers = Int(upper[at]) + lower[at]
    if singers == 1 { continue }
    (ruling, times) = if singers == 0 { (tone.missing, 1) } else { (tone.doubled, singers - 1) }
    if ruling.is_forbidden { return none }
    total += ruling.points * times
  }

  total
}

// A grid's headcounts. Rows that have the same one are in one group.
data Census { groups: List<Headcount>, group_of_row: List<Size>, columns: List<Headcount> }

fn Census.new(tones: [ToneRules], upper: Half, lower: Half) -> Census {
  var groups = Map<Headcount, Size>()
  group_of_row = headcounts(tones, upper).map(own => groups.get_or_insert(own, groups.size))
  Census { groups: groups.keys(), group_of_row, columns: headcounts(tones, lower) }
}

// The least that's charged for a voicing that's neither barred nor forbidden.
simd fn Census.least_price(self, tones: [ToneRules], prices: [Wide]) -> Int? {
  var least: Int? = none
  for strip, columns in @columns.chunks(span) {
    var open = List.filled(@groups.size, u64(0))
    for row, own in prices.chunk(strip, @group_of_row.size) {
      open[@group_of_row[row]] |= masks.bitmask_x64(k => own[k] != barred)
    }

    for group, lanes in open {
      rows.each_lane(lanes, k => {
        if price_of(tones, @groups[group], columns[k]) is some(price) {
          least = min(price, least else price)
        }
      })
    }
  }

  least
}

// Bars the forbidden voicings, and adds to the others' prices. Returns what it left out of each,
// or fails if no voicing is left.
pub simd fn apply(tones: [ToneRules], upper: Half, lower: Half, edit prices: [Wide]) -> Int {
  if tones.is_empty() { return 0 }

  census = Census.new(tones, upper, lower)
  least = census.least_price(tones, prices) else fail Unsuited {}
  for strip, columns in census.columns.chunks(span) {
    var extras = List.filled(census.groups.size, [barred; span])
    for group, edit own in extras {
      for k, column in columns {
        // Only a voicing that's already barred can cost less than the least.
        if price_of(tones, census.groups[group], column) is some(price) and price >= least {
          own[k] = u8(min(price - least, cap))
        }
      }
    }

    for row, edit own in prices.chunk(strip, upper.count()) {
      (before, extra) = (own, extras[census.group_of_row[row]])
      var after = [u8(0); span]
      for k in 0..span {
        total = min(before[k].saturating_add(extra[k]), cap)
        after[k] = if max(before[k], extra[k]) == barred { barred } else { total }
      }

      own = after
    }
  }

  least
}
