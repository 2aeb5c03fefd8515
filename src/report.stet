// What the composer reads. The singers' lines are in the song file's own form, so that she can
// paste them back and fix the notes that she likes.
import unicode
import ./arrangements { Arrangement }
import ./notes { NamedPitch }
import ./search { Unreachable }
import ./songs { Beat, Song }

// A fixed note is spelled as she wrote it, and any other as its chord spells it.
fn pitch_name(beat: Beat, part: Size, pitch: u8) -> Text {
  if beat.fixed[part] is some(fixed) { return NamedPitch { ..fixed, pitch }.name() }
  note = beat.chord.tone_of(pitch % 12) else panic("a free part sings a tone of the chord")
  NamedPitch { note, pitch }.name()
}

// One line of chords, with each part's notes under it.
fn system(song: Song, beats: [Beat], voicings: [List<u8>]) -> Text {
  var table: List<List<Text>> = [["chords"] + beats.map(beat => beat.chord.symbol)]
  for index, part in song.parts {
    names = List.filled_by(beats.size, at => pitch_name(beats[at], index, voicings[at][index]))
    table.push([part.name] + names)
  }

  unicode.format_table(table, [])
}

pub fn arrangement_text(song: Song, arrangement: Arrangement) -> Text {
  path = arrangement.path
  var text = "", start = 0
  for index in 0..song.lines.size {
    end = song.lines.get(index + 1)?.start else song.order.size
    beats = song.order[start..end].map(kind => song.kinds[kind])
    text.add(
      "{system(song, beats, path.steps[start..end].map(step => path.voicings[step].pitches))}\n"
    )
    start += beats.size
  }

  text.add(
    "# Cost {path.cost}, with {path.movement.with_noun("semitone", "semitones")} of movement\n"
  )
  var charges = List<List<Text>>()
  for charge in arrangement.charges {
    charges.push(["#", "{charge.cost}", "{charge.rule} (x{charge.count})"])
  }

  text.add(unicode.format_table(charges, [:left, :right]))
  text
}

pub fn unreachable_text(song: Song, unreachable: Unreachable) -> Text {
  beat = song.beat(unreachable.beat)
  reason = match unreachable.obstacle {
    :out_of_range(part) => "the fixed note for {song.parts[part].name} is outside that part's range"
    :no_voicing => "no voicing of it fits the ranges, the fixed notes and the rules"
    :no_move(count) => "it has {count.with_noun("voicing", "voicings")}, but every way there needs a forbidden leap or parallel"
  }

  line = song.line_of(unreachable.beat)
  place = unreachable.beat - line.start + 1
  "chord {unreachable.beat + 1} ({beat.chord.symbol}, number {place} on line {line.number}) can't be reached: {reason}"
}
