// Generates a chord's candidate voicings, a part at a time. Each step pairs every voicing so far
// with every pitch that the next part could sing, and compacts away the dead ends.
part proofs/dealing

import masks
import ./chords { Chord }
import ./meaning
import ./notes { NamedPitch, Pitch, PitchClass }
import ./rows { Mask, Row, lanes }
import ./songs { Beat, Part, Song }
import ./voicings { Voicings }

// A required bass that a fixed note already sings. A free part may sing it again, as the voicing's
// lowest note, in place of a tone that nobody has.
pub data Doubling {
  class: PitchClass,
  floor: Pitch,  // The lowest fixed note.
  // The free parts that are listed after one that's fixed on it. They may sing it in unison, and
  // the others have to go below it.
  joiners: List<Size>,
}

// The other way to meet a demand, if some of its classes are allowed to be missing.
pub data Leeway {
  classes: List<PitchClass>,  // The others.
  at_least: u8,               // How many of those have to be sung by now.
}

// What a voicing needs, after one part has been dealt to, to be worth carrying on with.
pub data Demand {
  classes: [PitchClass],  // The chord's tones that no fixed note has.
  doubling: Doubling?,    // This counts as one more of them.
  at_least: u8,           // How many of those have to be sung by now.
  leeway: Leeway?,
  in_order: Bool,  // Whether the part has to be at or below the one before it.
}

// The pitches that a part could sing, from the lowest up.
pub fn choices(part: Part, fixed: NamedPitch?, chord: Chord) -> List<u8> {
  claim every pitch in result { pitch <= 127 }
  claim every pitch in part.low..=part.high {
    if meaning.is_within(part, pitch)
        and (if fixed is some(note) {
          pitch == note.pitch
        } else {
          meaning.is_tone(chord, pitch)
        }) {
      result.has(u8(pitch))
    }
  }

  if fixed is some(note) {
    return if part.can_take(note.pitch) { [note.pitch] } else { [] }
  }

  var classes: u16 = 0, pitches = List<u8>()
  for at, tone in chord.tones {
    invariant every done in chord.tones[..at] { (classes >> done.class()) & 1 == 1 }

    classes |= u16(1) << tone.class()
  }

  for pitch in part.low..=part.high {
    if (classes >> (pitch % 12)) & 1 == 1 and part.can_take(pitch) { pitches.push(pitch) }
  }

  pitches
}

// How many ways there are to deal to the parts from `first` up to `end`, if notes may be left out.
// It's a float since a large choir has more than an Int can count.
pub fn count_deals(song: Song, beat: Beat, first: Size, end: Size) -> F64 {
  may_cross = not song.forbids(:crossing)
  var ways: List<(u8, F64)> = [(127, 1.0)]  // By the latest part's pitch.
  for part in first..end {
    ways = choices(song.parts[part], beat.fixed[part], beat.chord).map(
      pitch => (pitch, ways.sum(((above, n)) => if may_cross or pitch <= above { n } else { 0.0 }))
    )
  }

  ways.sum(way => way.1)
}

// A block of voicings with n choices each makes n blocks. This describes one of those.
data Pairing {
  parents: Row,  // For each lane, the lane whose voicing it carries on.
  pitches: Row,  // For each lane, the new part's pitch.
}

fn pairings(pitches: [u8]) -> List<Pairing> {
  claim result.size == pitches.size
  claim every at, step in result {
    every k in 0..lanes {
      step.pitches[k] == pitches[(at * lanes + k) % pitches.size]
        and step.parents[k] == (at * lanes + k) / pitches.size
    }
  }

  var all = List.filled(pitches.size, Pairing { parents: [0; lanes], pitches: [0; lanes] })
  for pair in 0..lanes * pitches.size {
    invariant every done in 0..pair {
      all[done / lanes].pitches[done % lanes] == pitches[done % pitches.size]
        and all[done / lanes].parents[done % lanes] == done / pitches.size
    }

    all[pair / lanes].parents[pair % lanes] = u8(pair / pitches.size)
    all[pair / lanes].pitches[pair % lanes] = pitches[pair % pitches.size]
  }

  all
}

inline fn classes_of(pitches: Row) -> Row {
  claim every k in 0..lanes { pitches[k] > 127 or result[k] == pitches[k] % 12 }

  var classes = [u8(0); lanes]
  for k in 0..lanes { classes[k] = rows.mod_12(pitches[k]) }
  classes
}

// Counts, in each lane, how many of `wanted` are in some row of `classes`.
inline fn count_sung(classes: [Row], wanted: [PitchClass]) -> Row {
  claim every k in 0..lanes {
    result[k] == wanted.count(class => rows.lane(classes, k).has(class))
  }

  var counts = [u8(0); lanes]
  for class in wanted {
    var is_sung = [u8(0); lanes]
    for part, row in classes {
      invariant every k in 0..lanes {
        is_sung[k] == Int(any done in classes[..part] { done[k] == class })
      }

      for k in 0..lanes {
        is_sung[k] |= if row[k] == class { 1 } else { 0 }
      }
    }

    for k in 0..lanes { counts[k] += is_sung[k] }
  }

  counts
}

// Adds one in each lane whose lowest pitch is the doubled bass. A later part may go lower, and the
// lane then no longer counts it.
inline fn count_doubling(edit counts: Row, block: [Row], doubling: Doubling) {
  claim every k in 0..lanes {
    counts[k] == (old counts)[k] + Int(doubling.is_in(rows.lane(block, k)))
  }

  var lowest = [doubling.floor; lanes], joined = [u8(0); lanes]
  for part, row in block {
    invariant every k in 0..lanes {
      lowest[k] == lowest_of(rows.lane(block, k), part, doubling.floor)
    }

    invariant every k in 0..lanes {
      joined[k] == Int(doubling.is_joined(rows.lane(block, k), part))
    }

    for k in 0..lanes { lowest[k] = min(lowest[k], row[k]) }
    if doubling.joiners.has(part) {
      for k in 0..lanes { joined[k] |= u8(row[k] == doubling.floor) }
    }
  }

  for k in 0..lanes {
    is_doubled = (lowest[k] < doubling.floor) | (joined[k] != 0)
    counts[k] += u8(is_doubled & (rows.mod_12(lowest[k]) == doubling.class))
  }
}

// The lanes that have as many classes as the demand or its leeway asks for. `classes` is scratch
// space.
inline fn full_lanes(block: [Row], demand: Demand, edit classes: [Row]) -> Mask {
  proved require rows.are_pitches(block), classes.size == block.size
  claim every k in 0..lanes {
    rows.has(result, k) == demand.has_enough(rows.lane(block, k), 0)
  }

  for part, row in block {
    invariant every done in 0..part {
      every k in 0..lanes { classes[done][k] == block[done][k] % 12 }
    }

    classes[part] = classes_of(row)
  }

  prove every k in 0..lanes {
    every class in 0..12 {
      rows.lane(classes, k).has(u8(class)) == meaning.is_sung(rows.lane(block, k), class)
    }
  }

  var sung = count_sung(classes, demand.classes)

  if demand.doubling is some(doubling) { count_doubling(edit sung, block, doubling) }
  full = masks.bitmask_x16(k => sung[k] >= demand.at_least)

  leeway = demand.leeway else return full
  needed = count_sung(classes, leeway.classes)
  full | masks.bitmask_x16(k => needed[k] >= leeway.at_least)
}

simd fn add_part(so_far: Voicings, pitches: [u8], demand: Demand) -> Voicings {
  require pitches.all(pitch => pitch <= 127)
  claim result.parts == so_far.parts + 1
  claim every index in 0..so_far.count {
    every pitch in pitches { demand.finds(result, so_far.at(index) + [pitch]) }
  }

  part = so_far.parts
  steps = pairings(pitches)
  var dealt = Voicings.new(part + 1)
  var block = List.filled(part + 1, [u8(0); lanes]), classes = copy block

  for parent_block in 0..so_far.block_count() {
    invariant dealt.parts == part + 1 and block.size == part + 1 and classes.size == part + 1
    invariant every index in 0..min(parent_block * lanes, so_far.count) {
      every pitch in pitches { demand.finds(dealt, so_far.at(index) + [pitch]) }
    }

    parents = so_far.block(parent_block)
    pair_count = so_far.used_lanes(parent_block).count_ones() * pitches.size
    spec earlier = dealt

    for at, step in steps[..pair_count.ceil_div(lanes)] {
      invariant dealt.parts == part + 1 and block.size == part + 1 and classes.size == part + 1
      invariant dealt.extends(earlier)
      invariant every pair in 0..min(at * lanes, pair_count) {
        demand.finds(dealt, paired(parents, pitches, pair))
      }

      for above, row in parents {
        invariant block.size == part + 1
        invariant every done in 0..above {
          every k in 0..lanes { block[done][k] == parents[done][Int(step.parents[k] & 15)] }
        }

        block[above] = rows.shuffle(row, step.parents)
      }

      block[part] = step.pitches
      prove rows.are_pitches(block)
      prove every k in 0..lanes { step.parents[k] < lanes }
      prove every k in 0..lanes {
        rows.lane(block, k) == paired(parents, pitches, at * lanes + k)
      }

      var keep: Mask = rows.first_lanes(pair_count - at * lanes)
      if demand.in_order {
        above = block[part - 1]
        keep &= masks.bitmask_x16(k => step.pitches[k] <= above[k])
      }

      if demand.at_least > 0 and keep != 0 { keep &= full_lanes(block, demand, edit classes) }
      prove every k in 0..lanes {
        if at * lanes + k < pair_count and demand.is_met(rows.lane(block, k)) { rows.has(keep, k) }
      }

      dealt.append(block, keep)
      prove every pair in at * lanes..min((at + 1) * lanes, pair_count) {
        demand.finds(dealt, rows.lane(block, pair - at * lanes))
      }
    }

    prove every index in parent_block * lanes..min((parent_block + 1) * lanes, so_far.count) {
      every choice in 0..pitches.size { demand.finds(dealt, so_far.at(index) + [pitches[choice]]) }
    } by {
      every_pair(
        demand,
        dealt,
        parents,
        pitches,
        min(so_far.count - parent_block * lanes, lanes),
        index - parent_block * lanes,
      )
    }
  }

  dealt
}

fn doubling_at(song: Song, beat: Beat) -> Doubling? {
  claim if result is some(doubling) { doubling.suits(beat) }
  claim every class in 0..12 {
    if meaning.is_required_bass(song, beat.chord, class) and meaning.is_fixed(beat, class) {
      result is some(doubling) and doubling.class == class
    }
  }

  class = try song.required_bass(beat.chord)
  if not beat.fixes(class) { return none }
  floor = try beat.fixed.filter_map(fixed => fixed?.pitch).min()
  first = try beat.fixed.find_where(fixed => fixed?.pitch == floor)
  var joiners = List<Size>()
  for part in first..beat.fixed.size {
    if beat.fixed[part] is none { joiners.push(part) }
  }

  Doubling { class, floor, joiners }
}

// The chord's tones that no fixed note has.
pub fn unsung(beat: Beat) -> List<PitchClass> {
  claim are_unsung(beat, result)

  var classes = beat.chord.tones.map(tone => tone.class())
  classes.retain(class => not beat.fixes(class))
  classes
}

// `classes` are the beat's unsung ones.
fn leeway_at(song: Song, beat: Beat, classes: [PitchClass]) -> Leeway? {
  claim if are_unsung(beat, classes) { is_leeway(song, beat, classes, result) }

  needed = classes.filter(
    class => not beat.chord.tones.any(
      tone => tone.class() == class and song.allows_missing(beat.chord, tone)
    )
  )

  if needed.size == classes.size { return none }
  Leeway { at_least: u8(needed.size), classes: needed }
}

// What a whole voicing needs to be a candidate. `classes` are the beat's unsung ones.
pub fn final_demand(song: Song, beat: Beat, classes: [PitchClass]) -> Demand {
  claim if are_unsung(beat, classes) { is_final(song, beat, result) }

  free_parts = beat.fixed.count(fixed => fixed is none)

  // With a part to spare, the bass can be doubled anyway, so it mustn't take another tone's place.
  doubling = if free_parts > classes.size { none } else { doubling_at(song, beat) }
  at_least = u8(min(classes.size, free_parts))
  leeway = leeway_at(song, beat, classes)
  Demand { classes, doubling, at_least, leeway, in_order: song.forbids(:crossing) }
}

// Returns the beat's candidates, ordered by the first part's pitch, then the second's, and so on.
// If crossing is forbidden, that's applied here, since it rules out most of a large choir's.
pub fn deal(song: Song, beat: Beat) -> Voicings {
  proved require beat.fixed.size == song.parts.size
  claim result.parts == song.parts.size

  // No voicing that could be sung is lost.
  claim every voicing: List<u8> {
    if meaning.can_be_sung(song, beat, voicing) { result.has(voicing) }
  }

  classes = unsung(beat)
  final = final_demand(song, beat, classes)

  var dealt = Voicings.silence(), free_parts = beat.fixed.count(fixed => fixed is none)
  for index, part in song.parts {
    invariant dealt.parts == index
      and free_parts == open_parts(beat, beat.fixed.size) - open_parts(beat, index)
    invariant every voicing: List<u8> {
      if meaning.can_be_sung(song, beat, voicing) { dealt.has(voicing[..index]) }
    }

    if beat.fixed[index] is none { free_parts -= 1 }
    demand = Demand {
      ..final,
      at_least: u8(max(Int(final.at_least) - free_parts, 0)),
      leeway: final.leeway.map(whole => Leeway {
        ..whole,
        at_least: u8(max(Int(whole.at_least) - free_parts, 0)),
      }),
      in_order: final.in_order and index > 0,
    }

    pitches = choices(part, beat.fixed[index], beat.chord)
    dealt = add_part(dealt, pitches, demand)
    prove every voicing: List<u8> {
      if meaning.can_be_sung(song, beat, voicing) { dealt.has(voicing[..index + 1]) }
    } by {
      on_the_way(song, beat, final, voicing, index + 1)
      in_order(song, beat.chord, voicing)
      prove pitches.has(voicing[index])
      prove voicing[..index + 1] == voicing[..index] + [voicing[index]]
      prove demand.is_met(voicing[..index + 1])
    }
  }

  dealt
}

// Every way for some parts to take one of their choices each, in the same order as `deal`'s.
pub fn deal_freely(by_part: [List<u8>], in_order: Bool) -> Voicings {
  var dealt = Voicings.silence()
  for index, pitches in by_part {
    demand = Demand {
      classes: [],
      doubling: none,
      at_least: 0,
      leeway: none,
      in_order: in_order and index > 0,
    }

    dealt = add_part(dealt, pitches, demand)
  }

  dealt
}
