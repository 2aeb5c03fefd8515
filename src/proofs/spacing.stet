part of spacing

spec fn is_sorting(block: [Row], sorted: [Row]) -> Bool {
  sorted.size == block.size
    and every k in 0..lanes { rows.lane(sorted, k) == rows.lane(block, k).sorted() }
}

proof fn count_is_limited(feature: Feature, chord: Chord, voicing: [u8]) {
  require voicing.size > 0, every pitch in voicing { pitch <= 127 }
  claim meaning.voicing_count(feature, chord, voicing) <= 127 * voicing.size

  pigeonhole_in_range(chord.tones, tone => meaning.class_of(tone), 0, 12)
  match feature {
    :doubled(note) => sum_bounds(
      chord.tones,
      tone => meaning.times_doubled(note, chord, voicing, tone),
      0,
      voicing.size,
    )
    else => {}
  }
}

proof fn price_is_limited(preferences: [Rule], chord: Chord, voicing: [u8]) {
  require voicing.size > 0, every pitch in voicing { pitch <= 127 }
  claim meaning.price(preferences, chord, voicing).abs() <= dearest(preferences, voicing.size)

  if preferences.last() is some(rule) {
    price_is_limited(preferences[..preferences.size - 1], chord, voicing)
    count_is_limited(rule.feature, chord, voicing)
    prove (meaning.points_of(rule) * meaning.voicing_count(rule.feature, chord, voicing)).abs()
      <= 127 * voicing.size * meaning.points_of(rule).abs()
  }
}
