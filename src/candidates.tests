import ./model
import ./samples { song_of }

fn passes(lines: Str, pitches: [u8]) -> Bool {
  song = song_of("part S C4 A5\npart A G3 D5\npart B F2 C4\n{lines}")
  is_candidate(song, song.beat(0), pitches)
}

test "a slash chord's bass has to be the lowest note, whoever sings it" {
  expect passes("chords F/C", [69, 65, 48])
  expect passes("chords G/B", [67, 62, 59]) and passes("chords C/G", [64, 55, 60])
  expect not passes("chords F/C", [72, 69, 53])
}

test "only a fixed note may be outside its chord" {
  expect passes("chords C5\nS D5", [74, 67, 48])
  expect not passes("chords C5", [74, 67, 48])
}

test "open parts that are too few for a chord sing different notes" {
  expect passes("chords C7", [70, 64, 48])
  expect not passes("chords C7", [72, 64, 48])
  expect not passes("chords C7\nS C5", [72, 64, 48])
}

test "a bass that's doubled in place of a note is below the fixed notes, or joins an earlier one" {
  expect passes("chords F/C\nA C4", [69, 60, 48])
  expect passes("chords F/C\nA C4", [69, 60, 60])
  expect passes("chords F/C\nS C4\nB C4", [60, 60, 60])
  expect not passes("chords F/C\nB C4", [69, 60, 60])
}

test "only one part doubles the bass in place of a note, and only as the lowest pitch" {
  expect not passes("chords F/C\nS C4", [60, 60, each(60, 48)])
  expect not passes("chords F/C\nS C4\nB C3", [60, 60, 48])
}

// `is_candidate` is proved to equal meaning.stet's, so this also holds that to the model.
test "just the model's candidates pass" (_run: u16) {
  song = if each(false, true) { samples.any_song_with_fixed_basses() } else { samples.any_song() }
  (beat, unruled) = (song.beat(0), Song { ..song, rules: [] })
  wanted = model.candidates(song, beat)
    .filter(voicing => model.voicing_cost(unruled, beat, voicing) is not none)

  // Each part tries the chord's notes in its range, its fixed note, and the pitch at its top.
  var all: List<List<u8>> = [[]]
  for index, part in song.parts {
    pitches = List.filled_by(128, pitch => u8(pitch)).filter(pitch => {
      is_tone = part.low <= pitch <= part.high and beat.chord.tone_of(pitch % 12) is not none
      is_tone or pitch == part.high or beat.fixed[index]?.pitch == pitch
    })

    all = all.flat_map(start => pitches.map(pitch => start + [pitch]))
  }

  all.retain(voicing => is_candidate(song, beat, voicing))
  expect all.map(voicing => voicing.map(pitch => Int(pitch))) == wanted
}
