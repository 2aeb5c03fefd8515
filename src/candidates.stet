// Checks that a voicing is one of a beat's candidates, in plain code that's apart from the dealing.
import ./chords { Chord }
import ./meaning
import ./songs { Beat, Song }

fn is_singable(song: Song, beat: Beat, pitches: [u8]) -> Bool {
  proved require beat.fixed.size == song.parts.size
  claim result == (meaning.is_in_range(song, pitches) and meaning.keeps_fixed_notes(beat, pitches))

  pitches.size == song.parts.size and every part, pitch in pitches {
    song.parts[part].can_take(pitch)
      and if beat.fixed[part] is some(note) { pitch == note.pitch } else { true }
  }
}

fn has_its_bass(chord: Chord, pitches: [u8]) -> Bool {
  claim result == meaning.has_its_bass(chord, pitches)

  bass = chord.bass else return true
  pitches.min() is some(lowest) and lowest % 12 == bass.class()
}

fn has_its_tones(song: Song, chord: Chord, pitches: [u8]) -> Bool {
  claim result == meaning.is_full(song, chord, pitches)

  chord.tones.all(
    tone => pitches.any(pitch => pitch % 12 == tone.class()) or song.allows_missing(chord, tone)
  )
}

fn has_enough_open_parts(song: Song, beat: Beat) -> Bool {
  claim result == meaning.has_enough_open_parts(song, beat)

  bass = song.required_bass(beat.chord)
  needed = beat.chord.tones.count(tone => not beat.fixes(tone.class()) or bass == tone.class())
  beat.fixed.count(fixed => fixed is none) >= needed
}

// Whether an open part does all that it can for a chord that has a note left out.
fn is_needed(song: Song, beat: Beat, pitches: [u8], part: Size) -> Bool {
  require part < pitches.size == beat.fixed.size
  claim result
    == (meaning.is_alone(pitches, part) or meaning.doubles_the_bass(song, beat, pitches, part))

  own = pitches[part]
  if every other, pitch in pitches { other == part or pitch % 12 != own % 12 } { return true }
  may_join = beat.fixed[..part].any(fixed => fixed?.pitch == own)
  song.required_bass(beat.chord) == own % 12
    and beat.fixes(own % 12)
    and every other, pitch in pitches {
      other == part
        or own < pitch
        or (may_join and own == pitch and beat.fixed[other]?.pitch == own)
    }
}

pub fn is_candidate(song: Song, beat: Beat, pitches: [u8]) -> Bool {
  proved require beat.fixed.size == song.parts.size
  claim result == meaning.is_candidate(song, beat, pitches)

  if not is_singable(song, beat, pitches) or not has_its_bass(beat.chord, pitches) { return false }
  is_full = has_its_tones(song, beat.chord, pitches)
  if not is_full and has_enough_open_parts(song, beat) { return false }

  for part, fixed in beat.fixed {
    if fixed is not none { continue }
    if beat.chord.tone_of(pitches[part] % 12) is none { return false }
    if not is_full and not is_needed(song, beat, pitches, part) { return false }
  }

  true
}
