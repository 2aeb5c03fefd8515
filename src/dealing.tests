import sim
import ./model
import ./samples { listed, song_of }

fn first_deal(text: Str) -> List<List<Int>> {
  song = song_of(text)
  listed(deal(song, song.beat(0)))
}

const trio = "part S C4 B4\npart A C4 B4\npart T C4 B4\n"

test "three parts share a triad in six ways, or in one if they can't cross" {
  expect first_deal("{trio}chords C").size == 6
  expect first_deal("{trio}chords C\ncharge 9 for crossing").size == 6
  expect first_deal("{trio}chords C\nforbid crossing") == [[67, 64, 60]]
}

test "with too few parts for a chord, none doubles another" {
  expect first_deal("{trio}chords C7\nforbid crossing")
    == [[67, 64, 60], [70, 64, 60], [70, 67, 60], [70, 67, 64]]
}

test "a fixed note may be outside the chord, but not outside its range" {
  expect first_deal("{trio}chords C5\nS A4") == [[69, 60, 67], [69, 67, 60]]
  expect first_deal("{trio}chords C5\nS C5").is_empty()
}

test "a part can have every pitch to choose from" {
  expect first_deal("part S C-1 G9\npart A C-1 G9\nchords (C,C#,D,D#,E,F,F#,G,G#,A,A#,B)").size
    == 128 * 128 - 8 * 11 * 11 - 4 * 10 * 10
}

test "the candidates are the model's" (_run: u16) {
  song = Song { ..samples.any_song(), rules: [] }
  for beat in song.kinds {
    expect listed(deal(song, beat)) == model.candidates(song, beat)
  }
}

test "the candidates are the model's when a fixed note has the required bass" (_run: u16) {
  var song = samples.any_song_with_fixed_basses()
  song.rules.retain(rule => rule.text != "forbid crossing")
  for beat in song.kinds {
    expect listed(deal(song, beat)) == model.candidates(song, beat)
  }
}

test "a note that's allowed to be missing adds just the voicings that have all the others" {
  expect first_deal("{trio}chords C\nforbid crossing\nallow missing fifth")
    == [[64, 60, 60], [64, 64, 60], [67, 64, 60]]

  // Those that leave out another note, for want of parts, still double nothing.
  expect first_deal("{trio}chords C7\nforbid crossing\nallow missing fifth")
    == first_deal("{trio}chords C7\nforbid crossing")
}

test "the candidates are the model's when notes are allowed to be missing" (_run: u16) {
  var song = if each(false, true) {
    samples.any_song_with_fixed_basses()
  } else {
    samples.any_song()
  }

  song.rules.retain(rule => rule.text != "forbid crossing")
  for _ in 0..1 + Sim.below(3) { song = samples.with_allowance(song) }
  for beat in song.kinds {
    expect listed(deal(song, beat)) == model.candidates(song, beat)
  }
}

test "deals are counted without being made" {
  song = song_of("{trio}chords C\n{each("", "forbid crossing")}")
  (all, lower_two) = if song.rules.is_empty() { (27.0, 9.0) } else { (10.0, 6.0) }
  expect count_deals(song, song.beat(0), 0, 3) == all
  expect count_deals(song, song.beat(0), 1, 3) == lower_two
}
