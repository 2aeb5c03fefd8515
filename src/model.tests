// A slow and obvious voicer, which the tests compare the real one with. It shares nothing with that
// but the parsed song.
import ./songs { Beat, Song }

pub type Voicing = List<Int>

fn classes(beat: Beat) -> List<Int> {
  beat.chord.tones.map(tone => (tone.fifths * 7).floor_mod(12))
}

// Every chord tone is sung, or else no free part could add one: each is alone on its tone.
fn is_fully_dealt(beat: Beat, voicing: Voicing) -> Bool {
  if classes(beat).all(class => voicing.any(pitch => pitch % 12 == class)) { return true }
  for part, pitch in voicing {
    is_doubled = voicing.count(other => other % 12 == pitch % 12) > 1
    if beat.fixed[part] is none and is_doubled { return false }
  }

  true
}

pub fn candidates(song: Song, beat: Beat) -> List<Voicing> {
  tones = classes(beat)
  var all: List<Voicing> = [[]]
  for index, part in song.parts {
    in_range =
      List.filled_by(128, pitch => Int(pitch)).filter(pitch => part.low <= pitch <= part.high)
    allowed = in_range.filter(pitch => match beat.fixed[index] {
      some(fixed) => pitch == fixed.pitch
      none => tones.has(pitch % 12)
    })

    all = all.flat_map(start => allowed.map(pitch => start + [pitch]))
  }

  all.filter(voicing => is_fully_dealt(beat, voicing))
}
