// How the command is given a song, and how it refuses one that it can't read. What it makes of a
// song is tested by subject, in src/command.
import server/scenarios { CommandResult, run_command }
import ./command/runs { duet, evening, evening_voiced, quartet, refusal, with_files, with_tool }

test "the example is voiced, from a file or standard input" with scenarios {
  with_files([("evening", evening)], () => {
    voiced = CommandResult { stdout: evening_voiced }
    expect run_command("evening") == voiced
    expect run_command("", input: evening) == voiced
    expect run_command("-", input: evening) == voiced
  })
}

test "a file may have comments and tabs, and its parts and rules at the end" with scenarios {
  song = """
    # An amen, with its choir and rules at the end.
    chords D G/D D   # a sharp inside a word isn't a comment
    Soprano F#4 G4 F#4
    Alto\tD4\t.\t.
    part Soprano C4 A5
    part Alto G3 D5
    part Tenor C3 G4
    part Bass F2 C4
    forbid crossing
    charge 1 for leaps over 0
    forbid inversions
    charge 2 for gaps under 1

    """
  lines = """
    chords   D    G/D  D
    Soprano  F#4  G4   F#4
    Alto     D4   D4   D4
    Tenor    A3   B3   A3
    Bass     D3   D3   D3

    # Cost 6, with 6 semitones of movement
    #  6  charge 1 for leaps over 0 (x6)
    #  0  charge 2 for gaps under 1 (x0)

    """
  with_files([("amen.song", song.bytes)], () => {
    expect run_command("amen.song") == CommandResult { stdout: lines }
  })
}

test "a song that can't be read or added up is refused" with scenarios {
  with_files([("evening", evening), ("binary", [0xff])], () => {
    expect run_command("missing") == refusal(2, "missing: no such file or folder")
    expect run_command("binary") == refusal(2, "the song isn't UTF-8 text")
    expect run_command("", input: "{duet}chords") == refusal(2, "line 3: expected some chords")
    expect run_command("", input: "{duet}charge 4294967295 for crossing\nchords{" C".repeat(300)}")
      == refusal(2, "the points are too high to add up over so long a song. Scale them down")
    expect run_command("evening evening").exit_code == 2
  })
}

test "a melody that's a note short is refused, with its line" with scenarios {
  with_tool(() => {
    expect run_command("", input: "{quartet}chords F Bb C7 F\nSoprano A4 Bb4 G4\n")
      == refusal(2, "line 6: Soprano has 3 notes for 4 chords. Write . for a note that isn't fixed")
  })
}

test "the highest points are refused for four parts and 200 chords" with scenarios {
  song = "{quartet}charge 4294967295 for crossing\nchords{" C".repeat(200)}\n"
  with_tool(() => {
    expect run_command("", input: song)
      == refusal(2, "the points are too high to add up over so long a song. Scale them down")
  })
}

fn read_outcome(path: Path, batch_size: Size) -> Text {
  song = read_song(path, batch_size) catch reading.SongError(e) { return e.message() }
  "{song.parts.map(part => part.name)} {song.singers} {song.rules.size} {song.order} {song.lines}"
}

test "a file that's read in batches gives the same song, or the same mistake"
    with Fs, Disk, FileInfo, FileControl = system.FakeDisk.new() {
  ending = each(
    List<u8>(),
    copy "part Late C2 C3".bytes,
    copy "chords H".bytes,
    copy "part Late C3 C5 octave above Bass".bytes,
    copy "part Late C3 C5 octave above Nobody".bytes,
    concat(["chords H\n", "part Late"]),
    concat(["part Late\n", evening[300..], [0xff]]),
  )
  io.save("song", concat([evening, ending]))
  expect read_outcome("song", each(1, 50, 400)) == read_outcome("song", 1 << 20)
}
