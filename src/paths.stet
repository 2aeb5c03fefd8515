// A search's answer.
import ./songs { Song }

// One way to sing one kind of beat.
pub data Voicing { kind: u32, pitches: List<u8> }

pub data Path {
  voicings: List<Voicing>,  // Some of these may go unused.
  steps: List<u32>,         // For each beat, its position in `voicings`.
  cost: Int,
  movement: Int,  // In semitones, over all parts.
}

// Makes a path from each part's pitch at each beat.
pub fn Path.of(song: Song, beats: [List<u8>], cost: Int, movement: Int) -> Path {
  var voicings = Map<Voicing, u32>(), steps = List<u32>()
  for at, pitches in beats {
    voicing = Voicing { kind: song.order[at], pitches }
    steps.push(voicings.get_or_insert(voicing, u32(voicings.size)))
  }

  Path { voicings: voicings.keys(), steps, cost, movement }
}

// A faster search has given up, and leaves the song to the next. They also give up at a chord that
// can't be reached, and leave search.stet to name it.
pub data Unsuited {}
