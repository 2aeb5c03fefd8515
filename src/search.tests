import sim
import /checks/answers
import ./model
import ./samples { listed, satb, song_of, sung }

fn expect_same_as_model(song: Song) {
  is_plain = each(false, true)
  path = (if is_plain { plain_path(song) } else { cheapest_path(song) }) catch Unreachable(e) {
    expect model.solve(song) == :stuck_at(e.beat)
    return
  }

  expect model.solve(song) == :best((path.cost, path.movement))
  voicings = sung(path).map(pitches => pitches.map(pitch => Int(pitch)))
  expect model.judge(song, voicings) == (path.cost, path.movement)
}

test "the path is as cheap and as smooth as the model's, or stops at the same chord" (_run: u16) {
  expect_same_as_model(samples.any_song())
}

test "the path is the model's when fixed notes have the required bass" (_run: u16) {
  expect_same_as_model(samples.any_song_with_fixed_basses())
}

// These three don't use the model's candidates, so they hold even if it shares a mistake in
// dealing.
test "a chord that the singers have room for is voiced, whatever is fixed" (_run: u16) {
  for _ in 0..10 {
    song = samples.any_singable_chord()
    voicing = sung(cheapest_path(song))[0]
    if model.required_bass(song, song.beat(0)) is some(bass) {
      expect voicing.min().map(lowest => Int(lowest) % 12) == bass
    }
  }
}

fn is_voiced(text: Str) -> Bool {
  _ = cheapest_path(song_of(text)) catch Unreachable(_) { return false }
  true
}

// C# is in none of these chords, and each one's required bass is C.
test "a chord that's voiced with a fixed C# isn't refused with its bass in that place" (_run: u16) {
  for _ in 0..10 {
    chord = sim.one_of(["C", "Cm", "C5", "C7", "C9", "F/C", "D7/C", "Bb/C"])
    var text = "forbid crossing\nforbid inversions\nchords {chord}\n"
    parts = 2 + Sim.below(4)
    melody = Sim.below(parts)
    for part in 0..parts {
      low = if part == melody { 48 } else { 34 + Sim.below(20) }
      text.add("part P{part} {samples.pitch_name(low)} {samples.pitch_name(low + 24)}\n")
    }

    octave = sim.one_of([3, 3, 4])
    expect is_voiced("{text}P{melody} C{octave}") or not is_voiced("{text}P{melody} C#{octave}")
  }
}

test "no voicing leaves out a note if the open parts can sing them all and the bass" (_run: u16) {
  for _ in 0..10 {
    song = samples.any_singable_chord()
    beat = song.beat(0)
    tones = model.classes(beat)
    fixed = beat.fixed.filter_map(note => note.map(named => Int(named.pitch) % 12))
    needed = tones.count(tone => not fixed.has(tone) or model.required_bass(song, beat) == tone)
    if song.parts.size - fixed.size < needed { continue }

    for voicing in listed(survivors_at(song, 0).voicings) {
      expect tones.all(tone => voicing.any(pitch => pitch % 12 == tone))
    }
  }
}

test "with enough open parts, only an allowed note is left out, and never the required bass" (
  _run: u16,
) {
  for _ in 0..10 {
    song = samples.with_allowance(samples.with_allowance(samples.any_singable_chord()))
    beat = song.beat(0)
    (tones, bass) = (model.classes(beat), model.required_bass(song, beat))
    fixed = beat.fixed.filter_map(note => note.map(named => Int(named.pitch) % 12))
    needed = tones.count(tone => not fixed.has(tone) or bass == tone)
    spare = model.allowed_missing(song, beat)
    for voicing in listed(survivors_at(song, 0).voicings) {
      expect bass is none or voicing.min().map(lowest => lowest % 12) == bass
      expect song.parts.size - fixed.size < needed
        or tones.all(tone => spare.has(tone) or voicing.any(pitch => pitch % 12 == tone))
    }
  }
}

// How many chords are reached, and the cost if that's all of them.
fn reach_and_cost(song: Song) -> (Int, Int?) {
  path = cheapest_path(song) catch Unreachable(stuck) { return (stuck.beat, none) }
  (song.order.size, path.cost)
}

test "allowing a note to be missing never raises the cost, or puts a chord out of reach" (
  _run: u16,
) {
  song = if each(false, true) { samples.any_hymn(2 + Sim.below(4), 6) } else { samples.any_song() }
  (before, after) = (reach_and_cost(song), reach_and_cost(samples.with_allowance(song)))
  expect after.0 >= before.0
  if before.1 is some(cost) { expect after.1 is some(lower) and lower <= cost }
}

test "with no preferences, nothing costs anything and nothing is ruled out" {
  // The parts cross, leap by a ninth and move in octaves.
  path = cheapest_path(song_of("{satb}chords (C) (D)\nSoprano C4 D5\nAlto C5 D5\nTenor C4 D4"))
  expect path.cost == 0
  expect path.movement == 14 + 2 + 2 + 2
}

test "a dearer start is chosen when the cheap one leads nowhere" {
  start = "part A C4 B4\nforbid leaps over 4\ncharge 1 for inversions\n"
  expect sung(cheapest_path(song_of("{start}chords C C"))) == [[60], [60]]
  path = cheapest_path(song_of("{start}chords C C G\nA . . B4"))
  expect (sung(path), path.cost, path.movement) == ([[67], [67], [71]], 3, 4)
}

test "a part only takes the notes that all its descants can follow" {
  alone = "part A C4 G9\nchords C (C)\nA G4 .\n"
  followed = "{alone}part B C5 G5 octave above A\n"
  expect sung(cheapest_path(song_of(alone))) == [[67], [72]]
  expect sung(cheapest_path(song_of(followed))) == [[67], [60]]
  expect cheapest_path(song_of("{followed}part C C#5 G9 octave above A")) fails Unreachable {
    beat: 1,
    obstacle: :no_voicing,
    ..,
  }
}

test "the first chord that can't be reached is named, whatever is wrong with later ones" {
  melody = "{satb}chords C C C/E C\nSoprano C4 C5 . C6\nBass . . C3 .\nforbid crossing\n"
  expect cheapest_path(song_of("{melody}forbid leaps over 11")) fails Unreachable {
    beat: 1,
    obstacle: :no_move(_),
    ..,
  }

  expect cheapest_path(song_of(melody)) fails Unreachable { beat: 2, obstacle: :no_voicing, .. }
  expect cheapest_path(song_of(melody.replace("C/E", "C"))) fails Unreachable {
    beat: 3,
    obstacle: :out_of_range(0),
    ..,
  }
}

test "whatever is mistyped, the chord and the reason are the plain search's" (_run: u16) {
  song = samples.with_mistakes(samples.any_hymn(2 + Sim.below(5), 6))
  expect answers.whole(song) == answers.plain(song)
}

test "whichever search takes a song, and in whatever unit, the result is the plain one's" (
  _run: u16,
) {
  var song = if each(false, true) {
    samples.any_hymn(3 + Sim.below(3), 6)
  } else {
    samples.any_song()
  }

  unit = sim.one_of([1, 1, 10, 1000])
  for edit rule in song.rules {
    if rule.verdict is :charge(points) { rule.verdict = :charge(points % 2000 * unit) }
  }

  expect answers.whole(song) == answers.plain(song)
}

test "a short song is voiced even if its points would overflow the small search's tables" {
  var song =
    song_of("part A C4 C5\nchords C C\ncharge 1 for crossing\ncharge 4294967295 for leaps over 0")
  song.rules.grow_by(17_000, song.rules[1])
  expect cheapest_path(song).cost == 0
}
