// Why dealing a part at a time, and dropping the dead ends, loses no candidate.
part of dealing

spec fn lowest_of(voicing: [u8], parts: Int, ceiling: Int) -> Int {
  claim result <= ceiling and every part in 0..parts { result <= meaning.pitch_of(voicing, part) }
  claim result == ceiling or any part in 0..parts { result == meaning.pitch_of(voicing, part) }

  if parts <= 0 {
    ceiling
  } else {
    min(lowest_of(voicing, parts - 1, ceiling), meaning.pitch_of(voicing, parts - 1))
  }
}

// One of the first `parts` is in unison with the lowest fixed note, and may be.
spec fn Doubling.is_joined(self, voicing: [u8], parts: Int) -> Bool {
  any part in @joiners { part < parts and meaning.pitch_of(voicing, part) == @floor }
}

spec fn Doubling.is_in(self, voicing: [u8]) -> Bool {
  lowest = lowest_of(voicing, voicing.size, @floor)
  (lowest < @floor or @is_joined(voicing, voicing.size)) and lowest % 12 == @class
}

spec fn Doubling.suits(self, beat: Beat) -> Bool {
  meaning.is_fixed(beat, @class)
    and (every fixed in beat.fixed { (fixed?.pitch else 127) >= @floor })
    and (any fixed in beat.fixed { fixed?.pitch == @floor })
    and every part, fixed in beat.fixed {
      @joiners.has(part)
        == (fixed is none and any earlier in 0..part { meaning.is_fixed_on(beat, earlier, @floor) })
    }
}

spec fn Demand.count(self, voicing: [u8]) -> Int {
  sung_among(@classes, voicing) + Int(@doubling is some(doubling) and doubling.is_in(voicing))
}

// It would have enough classes with `more` of them.
spec fn Demand.has_enough(self, voicing: [u8], more: Int) -> Bool {
  @count(voicing) + more >= @at_least
    or (@leeway is some(leeway) and sung_among(leeway.classes, voicing) + more >= leeway.at_least)
}

spec fn Demand.is_met(self, voicing: [u8]) -> Bool {
  last = voicing.size - 1
  @has_enough(voicing, 0)
    and (not @in_order or meaning.pitch_of(voicing, last) <= meaning.pitch_of(voicing, last - 1))
}

// The voicing is in the table if it meets the demand.
spec fn Demand.finds(self, table: Voicings, voicing: [u8]) -> Bool {
  not @is_met(voicing) or table.has(voicing)
}

// The pairs of a block's voicings and a part's pitches, counted in order.
spec fn paired(parents: [Row], pitches: [u8], pair: Int) -> [u8] {
  if pitches.is_empty() or pair < 0 { return [] }
  rows.lane(parents, pair / pitches.size) + [pitches[pair % pitches.size]]
}

proof fn every_pair(
  demand: Demand,
  table: Voicings,
  parents: [Row],
  pitches: [u8],
  used: Int,
  k: Int,
) {
  require 0 <= k < used
  require every pair in 0..used * pitches.size {
    demand.finds(table, paired(parents, pitches, pair))
  }

  claim every choice in 0..pitches.size {
    demand.finds(table, rows.lane(parents, k) + [pitches[choice]])
  }

  prove every choice in 0..pitches.size {
    k * pitches.size + choice < used * pitches.size
      and paired(parents, pitches, k * pitches.size + choice)
        == rows.lane(parents, k) + [pitches[choice]]
  }
}

spec fn are_distinct(classes: [PitchClass]) -> Bool {
  every at, class in classes {
    every earlier in 0..at { classes[earlier] != class }
  }
}

spec fn are_unsung(beat: Beat, classes: [PitchClass]) -> Bool {
  are_distinct(classes)
    and (every class in classes {
      meaning.is_tone(beat.chord, class) and not meaning.is_fixed(beat, class)
    })
    and every tone in beat.chord.tones {
      meaning.is_fixed(beat, meaning.class_of(tone))
        or any class in classes { class == meaning.class_of(tone) }
    }
}

// No fixed note has these tones, and none of them may be missing.
spec fn are_needed(song: Song, beat: Beat, classes: [PitchClass]) -> Bool {
  are_distinct(classes) and every class in classes {
    not meaning.is_fixed(beat, class) and any tone in beat.chord.tones {
      meaning.class_of(tone) == class and not meaning.may_be_missing(song, beat.chord, tone)
    }
  }
}

spec fn is_leeway(song: Song, beat: Beat, classes: [PitchClass], leeway: Leeway?) -> Bool {
  own = leeway else return are_needed(song, beat, classes)
  are_needed(song, beat, own.classes) and own.at_least == own.classes.size
}

spec fn open_parts(beat: Beat, end: Int) -> Int {
  require 0 <= end <= beat.fixed.size

  beat.fixed[..end].count(fixed => fixed is none)
}

spec fn is_final(song: Song, beat: Beat, demand: Demand) -> Bool {
  open = open_parts(beat, beat.fixed.size)
  are_unsung(beat, demand.classes)
    and is_leeway(song, beat, demand.classes, demand.leeway)
    and demand.at_least == min(demand.classes.size, open)
    and demand.in_order == (any rule in song.rules {
      rule.verdict is :forbid and rule.feature is :spacing(:crossing)
    })
    and (if demand.doubling is some(doubling) { doubling.suits(beat) } else { true })
    and (open > demand.classes.size or every class in 0..12 {
      not (meaning.is_required_bass(song, beat.chord, class) and meaning.is_fixed(beat, class))
        or demand.doubling?.class == class
    })
}

spec fn sung_among(classes: [PitchClass], voicing: [u8]) -> Int {
  classes.count(class => meaning.is_sung(voicing, class))
}

// One more part adds its class, if that's wanted and new.
proof fn one_more_part(classes: [PitchClass], voicing: [u8], part: Int) {
  require 0 <= part < voicing.size
  require are_distinct(classes)

  spec own = voicing[part] % 12
  claim sung_among(classes, voicing[..part + 1])
    == sung_among(classes, voicing[..part])
      + Int((any class in classes { class == own }) and not meaning.is_sung(voicing[..part], own))

  if classes.last() is some(last) { one_more_part(classes[..classes.size - 1], voicing, part) }
}

// Each open part but `doubler` brings a class of its own.
proof fn each_brings_one(beat: Beat, classes: [PitchClass], voicing: [u8], doubler: Int, end: Int) {
  require 0 <= end <= voicing.size == beat.fixed.size
  require are_unsung(beat, classes), meaning.keeps_fixed_notes(beat, voicing)
  require every part, fixed in beat.fixed {
    fixed is not none
      or part == doubler
      or (meaning.is_tone(beat.chord, voicing[part]) and meaning.is_alone(voicing, part))
  }

  claim sung_among(classes, voicing[..end]) >= open_parts(beat, end) - Int(0 <= doubler < end)

  if end > 0 {
    each_brings_one(beat, classes, voicing, doubler, end - 1)
    if beat.fixed[end - 1] is none and end - 1 != doubler {
      prove not meaning.is_fixed(beat, voicing[end - 1] % 12)
    }
  }
}

proof fn at_the_end(song: Song, beat: Beat, final: Demand, voicing: [u8]) {
  require is_final(song, beat, final), meaning.is_candidate(song, beat, voicing)
  require beat.fixed.size == song.parts.size
  claim final.has_enough(voicing, 0)

  if meaning.is_full(song, beat.chord, voicing) { return }

  if range_list(0, voicing.size).first_where(
    part => (beat.fixed.get(part) is some(fixed) and fixed is none)
      and not meaning.is_alone(voicing, part)
  ) is some(doubler) {
    prove meaning.doubles_the_bass(song, beat, voicing, doubler)
    each_brings_one(beat, final.classes, voicing, doubler, voicing.size)
  } else {
    each_brings_one(beat, final.classes, voicing, -1, voicing.size)
  }
}

// A fixed part adds nothing to the count, and an open one adds at most one.
proof fn at_most_one(song: Song, beat: Beat, final: Demand, voicing: [u8], part: Int) {
  require is_final(song, beat, final), meaning.keeps_fixed_notes(beat, voicing)
  require 0 <= part < voicing.size == beat.fixed.size
  claim final.count(voicing[..part + 1])
    <= final.count(voicing[..part]) + Int(beat.fixed[part] is none)
  claim if final.leeway is some(leeway) {
    sung_among(leeway.classes, voicing[..part + 1])
      <= sung_among(leeway.classes, voicing[..part]) + Int(beat.fixed[part] is none)
  }

  one_more_part(final.classes, voicing, part)
  if final.leeway is some(leeway) { one_more_part(leeway.classes, voicing, part) }
}

// So the first parts of a candidate are never dropped as a dead end.
proof fn on_the_way(song: Song, beat: Beat, final: Demand, voicing: [u8], end: Int) {
  require is_final(song, beat, final), meaning.is_candidate(song, beat, voicing)
  require 0 <= end <= beat.fixed.size == song.parts.size
  decreases voicing.size - end
  claim final.has_enough(voicing[..end], open_parts(beat, voicing.size) - open_parts(beat, end))

  if end == voicing.size {
    at_the_end(song, beat, final, voicing)
  } else {
    on_the_way(song, beat, final, voicing, end + 1)
    at_most_one(song, beat, final, voicing, end)
  }
}

proof fn in_order(song: Song, chord: Chord, voicing: [u8]) {
  require meaning.is_allowed(song.rules, chord, voicing)
  claim if any rule in song.rules {
    rule.verdict is :forbid and rule.feature is :spacing(:crossing)
  } {
    every part in 1..voicing.size { voicing[part] <= voicing[part - 1] }
  }

  if any rule in song.rules {
    rule.verdict is :forbid and rule.feature is :spacing(:crossing)
  } {
    prove every part in 1..voicing.size { range_list(1, voicing.size)[part - 1] == part }
  }
}
