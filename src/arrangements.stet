// The search's answer, once plain code has checked it against the song.
import ./paths { Path }
import ./search
import ./songs { Beat, Part, Song }
import ./tally

// What one rule added to the cost.
pub data Charge { rule: Text, count: Int, cost: Int }

pub type Arrangement { pub readonly path: Path, pub readonly charges: List<Charge> }

// Every beat has a voicing, and it's one for that kind of beat. So what holds for each of the
// path's voicings holds all through the song.
fn covers_the_song(song: Song, path: Path) -> Bool {
  path.steps.size == song.order.size and every at, step in path.steps {
    step < path.voicings.size and path.voicings[step].kind == song.order[at]
  }
}

// Every part has a note. It's in the part's range, and is the fixed one if any is.
fn is_singable(song: Song, beat: Beat, pitches: [u8]) -> Bool {
  pitches.size == song.parts.size and every part, pitch in pitches {
    song.parts[part].low <= pitch <= song.parts[part].high
      and if beat.fixed[part] is some(note) { pitch == note.pitch } else { true }
  }
}

fn suits_the_singers(song: Song, path: Path) -> Bool {
  covers_the_song(song, path) and path.voicings.all(voicing => {
    voicing.kind < song.kinds.size and is_singable(song, song.kinds[voicing.kind], voicing.pitches)
  })
}

// Every tone is sung, unless the open parts are too few for the unfixed ones and the required bass.
fn is_full_enough(song: Song, beat: Beat, pitches: [u8]) -> Bool {
  tones = beat.chord.tones
  if tones.all(tone => pitches.any(pitch => pitch % 12 == tone.class())) { return true }

  bass = song.required_bass(beat.chord)
  needed = tones.count(tone => not beat.fixes(tone.class()) or bass == tone.class())
  beat.fixed.count(fixed => fixed is none) < needed
}

fn fills_the_chords(song: Song, path: Path) -> Bool {
  path.voicings.all(voicing => {
    voicing.kind < song.kinds.size
      and is_full_enough(song, song.kinds[voicing.kind], voicing.pitches)
  })
}

// Returns the path's charges, or none if it breaks a rule of the song's or has the wrong cost.
fn audit(song: Song, path: Path) -> List<Charge>? {
  claim if result is not none { suits_the_singers(song, path) }
  claim if result is not none { fills_the_chords(song, path) }

  if not suits_the_singers(song, path) { return none }
  if not fills_the_chords(song, path) { return none }

  var charges = List<Charge>()
  for index, count in tally.count(song, path, song.rules.map(rule => rule.feature)) {
    rule = song.rules[index]
    match rule.verdict {
      :forbid => if count > 0 { return none }
      :charge(points) => charges.push(Charge { rule: rule.text, count, cost: count * points })
    }
  }

  if charges.sum(charge => charge.cost) == path.cost { charges } else { none }
}

pub fn arrange(song: Song) -> Arrangement {
  claim if succeeds { suits_the_singers(song, result.path) }
  claim if succeeds { fills_the_chords(song, result.path) }

  path = search.cheapest_path(song)
  charges = audit(song, path) else panic("the search's path doesn't fit the song")
  Arrangement { path, charges }
}
