// The search's answer, once plain code has checked it against the song.
import ./search { Path }
import ./songs { Beat, Part, Song }
import ./tally

// What one rule added to the cost.
pub data Charge { rule: Text, count: Int, cost: Int }

pub type Arrangement { pub readonly path: Path, pub readonly charges: List<Charge> }

// Every part has a note at every chord. It's in the part's range, and is the fixed one if any is.
fn suits_the_singers(song: Song, voicings: [List<u8>]) -> Bool {
  voicings.size == song.order.size and every at, pitches in voicings {
    pitches.size == song.parts.size and every part, pitch in pitches {
      song.parts[part].low <= pitch <= song.parts[part].high
        and if song.beat(at).fixed[part] is some(note) { pitch == note.pitch } else { true }
    }
  }
}

// Every tone is sung, unless the open parts are too few for the unfixed ones and the required bass.
fn is_full_enough(song: Song, beat: Beat, pitches: [u8]) -> Bool {
  tones = beat.chord.tones
  if tones.all(tone => pitches.any(pitch => pitch % 12 == tone.class())) { return true }

  bass = song.required_bass(beat.chord)
  needed = tones.count(tone => not beat.fixes(tone.class()) or bass == tone.class())
  beat.fixed.count(fixed => fixed is none) < needed
}

fn fills_the_chords(song: Song, voicings: [List<u8>]) -> Bool {
  voicings.size == song.order.size
    and every at, pitches in voicings { is_full_enough(song, song.beat(at), pitches) }
}

// Returns the path's charges, or none if it breaks a rule of the song's or has the wrong cost.
fn audit(song: Song, path: Path) -> List<Charge>? {
  claim if result is not none { suits_the_singers(song, path.voicings) }
  claim if result is not none { fills_the_chords(song, path.voicings) }

  if not suits_the_singers(song, path.voicings) { return none }
  if not fills_the_chords(song, path.voicings) { return none }

  var charges = List<Charge>()
  for rule in song.rules {
    count = tally.count(rule.feature, song, path.voicings)
    match rule.verdict {
      :forbid => if count > 0 { return none }
      :charge(points) => charges.push(Charge { rule: rule.text, count, cost: count * points })
    }
  }

  if charges.sum(charge => charge.cost) == path.cost { charges } else { none }
}

pub fn arrange(song: Song) -> Arrangement {
  claim if succeeds { suits_the_singers(song, result.path.voicings) }
  claim if succeeds { fills_the_chords(song, result.path.voicings) }

  path = search.cheapest_path(song)
  charges = audit(song, path) else panic("the search's path doesn't fit the song")
  Arrangement { path, charges }
}
