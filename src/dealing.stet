// Generates a chord's candidate voicings, a part at a time. Each step pairs every voicing so far
// with every pitch that the next part could sing, and compacts away the dead ends.
import masks
import ./chords { Chord }
import ./notes { NamedPitch, Pitch, PitchClass }
import ./rows { Mask, Row, lanes }
import ./songs { Beat, Part, Song }
import ./voicings { Voicings }

// A required bass that a fixed note already sings. A free part may sing it again, as the voicing's
// lowest note, in place of a tone that nobody has.
pub data Doubling {
  class: PitchClass,
  below: Pitch,  // The lowest fixed note.
}

// What a voicing needs, after one part has been dealt to, to be worth carrying on with.
pub data Demand {
  classes: [PitchClass],  // The chord's tones that no fixed note has.
  doubling: Doubling?,    // This counts as one more of them.
  at_least: u8,           // How many of those have to be sung by now.
  in_order: Bool,         // Whether the part has to be at or below the one before it.
}

// The pitches that a part could sing, from the lowest up.
pub fn choices(part: Part, fixed: NamedPitch?, chord: Chord) -> List<u8> {
  if fixed is some(note) {
    return if part.low <= note.pitch <= part.high { [note.pitch] } else { [] }
  }

  var classes: u16 = 0, pitches = List<u8>()
  for tone in chord.tones { classes |= u16(1) << tone.class() }
  for pitch in part.low..=part.high {
    if (classes >> (pitch % 12)) & 1 == 1 { pitches.push(pitch) }
  }

  pitches
}

// How many ways there are to deal to the parts from `first` up to `end`, if notes may be left out.
// It's a float since a large choir has more than an Int can count.
pub fn count_deals(song: Song, beat: Beat, first: Size, end: Size) -> F64 {
  may_cross = not song.forbids(:crossing)
  var ways: List<(u8, F64)> = [(127, 1.0)]  // By the latest part's pitch.
  for part in first..end {
    ways = choices(song.parts[part], beat.fixed[part], beat.chord).map(
      pitch => (pitch, ways.sum(((above, n)) => if may_cross or pitch <= above { n } else { 0.0 }))
    )
  }

  ways.sum(way => way.1)
}

// A block of voicings with n choices each makes n blocks. This describes one of those.
data Pairing {
  parents: Row,  // For each lane, the lane whose voicing it carries on.
  pitches: Row,  // For each lane, the new part's pitch.
}

fn pairings(pitches: [u8]) -> List<Pairing> {
  claim result.size == pitches.size
  claim every at, step in result {
    every k in 0..lanes {
      step.pitches[k] == pitches[(at * lanes + k) % pitches.size]
        and step.parents[k] == (at * lanes + k) / pitches.size
    }
  }

  var all = List.filled(pitches.size, Pairing { parents: [0; lanes], pitches: [0; lanes] })
  for pair in 0..lanes * pitches.size {
    invariant all.size == pitches.size
    invariant every done in 0..pair {
      all[done / lanes].pitches[done % lanes] == pitches[done % pitches.size]
        and all[done / lanes].parents[done % lanes] == done / pitches.size
    }

    all[pair / lanes].parents[pair % lanes] = u8(pair / pitches.size)
    all[pair / lanes].pitches[pair % lanes] = pitches[pair % pitches.size]
  }

  all
}

inline fn classes_of(pitches: Row) -> Row {
  var classes = [u8(0); lanes]
  for k in 0..lanes { classes[k] = rows.mod_12(pitches[k]) }
  classes
}

// Counts, in each lane, how many of `wanted` are in some row of `classes`.
inline fn count_sung(classes: [Row], wanted: [PitchClass]) -> Row {
  var counts = [u8(0); lanes]
  for class in wanted {
    var is_sung = [u8(0); lanes]
    for row in classes {
      for k in 0..lanes {
        is_sung[k] |= if row[k] == class { 1 } else { 0 }
      }
    }

    for k in 0..lanes { counts[k] += is_sung[k] }
  }

  counts
}

// Adds one in each lane whose lowest pitch is the doubled bass. A later part may go lower, and the
// lane then no longer counts it.
inline fn count_doubling(edit counts: Row, block: [Row], doubling: Doubling) {
  var lowest = [doubling.below; lanes]
  for row in block {
    for k in 0..lanes { lowest[k] = min(lowest[k], row[k]) }
  }

  for k in 0..lanes {
    counts[k] += u8(lowest[k] < doubling.below and rows.mod_12(lowest[k]) == doubling.class)
  }
}

simd fn add_part(so_far: Voicings, pitches: [u8], demand: Demand) -> Voicings {
  require pitches.all(pitch => pitch <= 127)

  part = so_far.parts
  steps = pairings(pitches)
  var dealt = Voicings.new(part + 1)
  var block = List.filled(part + 1, [u8(0); lanes]), classes = copy block

  for parent_block in 0..so_far.block_count() {
    parents = so_far.block(parent_block)
    pair_count = so_far.used_lanes(parent_block).count_ones() * pitches.size

    for at, step in steps[..pair_count.ceil_div(lanes)] {
      for above, row in parents { block[above] = rows.shuffle(row, step.parents) }
      block[part] = step.pitches

      var keep: Mask = rows.first_lanes(pair_count - at * lanes)
      if demand.in_order {
        above = block[part - 1]
        keep &= masks.bitmask_x16(k => step.pitches[k] <= above[k])
      }

      if demand.at_least > 0 and keep != 0 {
        for each_part, row in block { classes[each_part] = classes_of(row) }
        var sung = count_sung(classes, demand.classes)
        if demand.doubling is some(doubling) { count_doubling(edit sung, block, doubling) }
        keep &= masks.bitmask_x16(k => sung[k] >= demand.at_least)
      }

      dealt.append(block, keep)
    }
  }

  dealt
}

fn doubling_at(song: Song, beat: Beat) -> Doubling? {
  class = try song.required_bass(beat.chord)
  if not beat.fixes(class) { return none }
  Doubling { class, below: try beat.fixed.filter_map(fixed => fixed?.pitch).min() }
}

// The chord's tones that no fixed note has.
pub fn unsung(beat: Beat) -> List<PitchClass> {
  var classes = beat.chord.tones.map(tone => tone.class())
  classes.retain(class => not beat.fixes(class))
  classes
}

// What a whole voicing needs to be a candidate. `classes` are the beat's unsung ones.
pub fn final_demand(song: Song, beat: Beat, classes: [PitchClass]) -> Demand {
  free_parts = beat.fixed.count(fixed => fixed is none)

  // With a part to spare, the bass can be doubled anyway, so it mustn't take another tone's place.
  doubling = if free_parts > classes.size { none } else { doubling_at(song, beat) }
  at_least = u8(min(classes.size, free_parts))
  Demand { classes, doubling, at_least, in_order: song.forbids(:crossing) }
}

// Returns the beat's candidates, ordered by the first part's pitch, then the second's, and so on.
// If crossing is forbidden, that's applied here, since it rules out most of a large choir's.
pub fn deal(song: Song, beat: Beat) -> Voicings {
  classes = unsung(beat)
  final = final_demand(song, beat, classes)

  var dealt = Voicings.silence(), free_parts = beat.fixed.count(fixed => fixed is none)
  for index, part in song.parts {
    if beat.fixed[index] is none { free_parts -= 1 }
    demand = Demand {
      ..final,
      at_least: u8(max(Int(final.at_least) - free_parts, 0)),
      in_order: final.in_order and index > 0,
    }

    dealt = add_part(dealt, choices(part, beat.fixed[index], beat.chord), demand)
  }

  dealt
}

// Every way for some parts to take one of their choices each, in the same order as `deal`'s.
pub fn deal_freely(by_part: [List<u8>], in_order: Bool) -> Voicings {
  var dealt = Voicings.silence()
  for index, pitches in by_part {
    demand = Demand { classes: [], doubling: none, at_least: 0, in_order: in_order and index > 0 }
    dealt = add_part(dealt, pitches, demand)
  }

  dealt
}
