// The ways to deal a chord to half of a large choir. A whole voicing is one of the upper half's
// with one of the lower half's, so a few hundred of each stand for a million.
import ./dealing
import ./rows { Row, lanes }
import ./voicings { Voicings }

// A large choir is worked on in vectors of 64 bytes.
pub const span = 64
pub type Wide = [u8; span]

// A part's choices have to fit in a row, to be looked up by a shuffle.
pub const most_choices = 16

// One part, and how its choices extend the deals of the parts on each side of it. Those are always
// listed in order of their first part's pitch, then their second's, and so on.
pub data Voice {
  choices: List<u8>,  // From the lowest up.
  padded: Row,        // The same, and then zeros.
  // For each deal of the earlier parts, how many of the choices can follow it.
  fanouts: List<u8>,
  // For each choice, how many deals of the later parts can follow it.
  followers: List<Size>,
}

pub data Half {
  first_part: Size,
  voices: List<Voice>,
  dealt_count: Size,
  // The deals that are left once the useless ones have been compacted away.
  kept: Voicings,
  // Each one's position among all that were dealt, padded with zeros to whole strips of 64.
  positions: List<u32>,
  // For each strip and then each part, the positions of its pitches among its choices.
  picks: List<Wide>,
}

// How many bytes a half of `parts` takes for each deal: its pitches, its picks and its position.
pub fn deal_size(parts: Int) -> Int { 2 * parts + 4 }

// With `in_order`, no part may be above the one before. Every choice has to be in some such deal.
fn voices_of(choices: [List<u8>], in_order: Bool) -> List<Voice> {
  var voices =
    choices.map(own => Voice { choices: own, padded: [0; 16], fanouts: [], followers: [] })
  var ceilings: List<u8> = [127]
  for edit voice in voices {
    voice.padded[..voice.choices.size].copy_from(voice.choices)
    var next = List<u8>()
    for ceiling in ceilings {
      count = voice.choices.count(pitch => pitch <= ceiling or not in_order)
      voice.fanouts.push(u8(count))
      next.extend(voice.choices[..count])
    }

    ceilings = next
  }

  var later: List<(u8, Size)> = [(0, 1)]
  for _, edit voice in reverse voices {
    voice.followers = voice.choices.map(
      pitch => Size(later.sum(((next, count)) => if next <= pitch or not in_order {
        count
      } else {
        0
      }))
    )
    later = List.filled_by(voice.choices.size, at => (voice.choices[at], voice.followers[at]))
  }

  voices
}

// Fills in the strips from `kept`.
simd fn Half.lay_out(edit self) {
  (parts, strips) = (@voices.size, @strip_count())
  @positions.grow_to(strips * span, 0)
  @picks = List.filled(strips * parts, [u8(0); span])
  for at in 0..@kept.block_count() {
    for part, pitches in @kept.block(at) {
      var picks = [u8(0); lanes]
      for choice in @voices[part].choices[1..] {
        for k in 0..lanes { picks[k] = picks[k] +% u8(pitches[k] >= choice) }
      }

      @picks[at / 4 * parts + part].chunk(at % 4, lanes).copy_from(picks)
    }
  }
}

pub fn Half.new(first_part: Size, choices: [List<u8>], in_order: Bool) -> Half {
  kept = dealing.deal_freely(choices, in_order)
  var half = Half {
    first_part,
    voices: voices_of(choices, in_order),
    dealt_count: kept.count,
    positions: List.filled_by(kept.count, at => u32(at)),
    kept,
    picks: [],
  }

  half.lay_out()
  half
}

// Compacts away each deal that isn't used.
pub fn Half.keep_only(edit self, is_used: [Bool]) {
  var positions = List<u32>()
  for at in 0..@kept.count {
    if is_used[at] { positions.push(@positions[at]) }
  }

  @positions = positions
  @kept = @kept.filter(is_used[..@kept.count])
  @lay_out()
}

pub inline fn Half.count(self) -> Size { @kept.count }

pub inline fn Half.strip_count(self) -> Size { @kept.count.ceil_div(span) }

// The unused lanes of the last strip hold stale picks, so mask them by `used_lanes`.
pub inline fn Half.strip(self, strip: Size) -> [Wide] { @picks.chunk(strip, @voices.size) }

// Each part's pitches in one strip.
pub inline fn Half.read_strip(self, strip: Size, edit pitches: List<Wide>) {
  pitches.clear()
  for part, picks in @strip(strip) {
    var row = [u8(0); span]
    choices = @voices[part].padded
    for k in 0..span { row[k] = choices[Int(picks[k] & 15)] }
    pitches.push(row)
  }
}

pub inline fn Half.used_lanes(self, strip: Size) -> u64 {
  left = @kept.count - strip * span
  if left >= span { u64.max_value() } else { (u64(1) << left) - 1 }
}

// Calls `visit` with each of this half's parts, its pick in one deal, and that pitch.
pub inline fn Half.each_part(self, deal: Size, visit: fn(Size, u8, u8)) {
  for index, picks in @strip(deal / span) {
    pick = picks[deal % span]
    visit(@first_part + index, pick, @voices[index].padded[pick])
  }
}

// Each deal of the first `count` voices, with each one's pick in its part's lane.
pub fn Half.deals_before(self, count: Size) -> List<Row> {
  var deals: List<Row> = [[0; lanes]]
  for index, voice in @voices[..count] {
    var next = List<Row>()
    for at, fanout in voice.fanouts {
      var deal = deals[at]
      for pick in 0..fanout {
        deal[@first_part + index] = pick
        next.push(deal)
      }
    }

    deals = next
  }

  deals
}
