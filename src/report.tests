import ./arrangements
import ./samples { beats_of, song_of, sung }

// The plain way to print the singers' lines, which hands each line of chords to `format_table`.
fn plain_systems(song: Song, path: Path) -> Text {
  (beats, voicings) = (beats_of(song), sung(path))
  var text = ""
  for index, line in song.lines {
    (start, end) = (line.start, song.lines.get(index + 1)?.start else beats.size)
    var table: List<List<Text>> = [["chords"] + beats[start..end].map(beat => beat.chord.symbol)]
    for singer in song.singers {
      part = singer.part
      names = List.filled_by(end - start, at => {
        (beat, pitch) = (beats[start + at], voicings[start + at][part])
        note = beat.fixed[part]?.note else beat.chord.tone_of(pitch % 12) else panic("it's a tone")
        NamedPitch { note, pitch: if singer.is_descant { pitch + 12 } else { pitch } }.name()
      })

      table.push([singer.name] + names)
    }

    // `format_table` leaves out a name's direction marks, so they go through it as another
    // invisible character.
    hidden = table.map(row => row.map(word => word.replace("\u{200e}", "\u{200b}")))
    text.add("{unicode.format_table(hidden, []).replace("\u{200b}", "\u{200e}")}\n")
  }

  text
}

fn expect_same_as_plain(song: Song, batch_size: Size) {
  arrangement = arrangements.arrange(song) catch _ { return }
  var printed = List<u8>()
  print(song, arrangement, bytes => printed.extend(bytes), batch_size)
  expect printed.utf8_lossy() == plain_systems(song, arrangement.path) + summary(arrangement)
}

test "the lines are laid out as a plain table would be" (_run: u16) {
  expect_same_as_plain(samples.any_song(), each(1, 2, 100))
}

test "long words, names in other scripts and uneven lines are laid out as a plain table would be" {
  name = each("A", "Mezzo-sopraño", "低音低音", "e\u{301}", "\u{200e}")
  lines = "chords C (C,D,E,F#,G#,Bb)/Cbbbbbbbbbbbbbbbbbbbbbbbb G\nB . . F{"#".repeat(19)}-1\n"
    + "chords Bbmaj7/F\nchords Cb F#m7b5 (A,B,C,D,E,Gb) C\nB Cb0 . . C-1\n"
  descant = each("", "part A-descant-with-a-long-name C0 C4 octave above B\n")
  song = song_of("{descant}part {name} C4 C5\npart B C-1 C3\n{lines.repeat(5)}")
  expect arrangements.arrange(song) succeeds
  expect_same_as_plain(song, each(1, 7, 100))
}
