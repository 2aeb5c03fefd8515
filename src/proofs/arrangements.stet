part of arrangements

proof fn leaps_over_zero(song: Song, path: Path, parts: List<Size>) {
  require parts.size == song.parts.size, every at, part in parts { part == at }
  claim meaning.total_count(song, path, :leaps_over(0, parts)) == meaning.movement(song, path)

  prove every at in 1..path.steps.size {
    meaning.count_into(path, :leaps_over(0, parts), at)
      == meaning.moved(song.parts.size, meaning.sung(path, at - 1), meaning.sung(path, at))
  }
}

proof fn no_term_exceeds_sum(first: Int, end: Int, count: fn(Int) -> Int) {
  require every at in first..end { count(at) >= 0 }
  decreases max(end - first, 0)
  claim range_list(first, end).sum(count) >= 0
  claim every at in first..end { count(at) <= range_list(first, end).sum(count) }

  if end > first { no_term_exceeds_sum(first, end - 1, count) }
}

proof fn none_anywhere(song: Song, path: Path, feature: Feature) {
  claim if meaning.total_count(song, path, feature) <= 0 { meaning.is_absent(song, path, feature) }

  no_term_exceeds_sum(0, path.steps.size, at => meaning.count_in(song, path, feature, at))
  no_term_exceeds_sum(1, path.steps.size, at => meaning.count_into(path, feature, at))
}

proof fn on_its_bass(song: Song, path: Path, at: Int) {
  require meaning.is_arrangement(song, path, song.order.size), 0 <= at < song.order.size
  claim meaning.is_on_its_bass(song, song.kinds[song.order[at]].chord, meaning.sung(path, at))

  spec voicing = meaning.sung(path, at)
  prove voicing.has(voicing.sorted()[0]) and every pitch in voicing { voicing.sorted()[0] <= pitch }
}
