// How the command is given a song, and how it refuses one that it can't read. What it makes of a
// song is tested by subject, in src/command.
import server/scenarios { CommandResult, run_command }
import ./command/runs { duet, evening, evening_voiced, refusal, with_files }

test "the example is voiced, from a file or standard input" with scenarios {
  with_files([("evening", evening)], () => {
    voiced = CommandResult { stdout: evening_voiced }
    expect run_command("evening") == voiced
    expect run_command("", input: evening) == voiced
    expect run_command("-", input: evening) == voiced
  })
}

test "a song that can't be read or added up is refused" with scenarios {
  with_files([("evening", evening), ("binary", [0xff])], () => {
    expect run_command("missing") == refusal(2, "missing: no such file or folder")
    expect run_command("binary") == refusal(2, "the song isn't UTF-8 text")
    expect run_command("", input: "{duet}chords") == refusal(2, "line 3: expected some chords")
    expect run_command("", input: "{duet}charge 4294967295 for crossing\nchords{" C".repeat(300)}")
      == refusal(2, "the points are too high to add up over so long a song. Scale them down")
    expect run_command("evening evening").exit_code == 2
  })
}

fn read_outcome(path: Path, batch_size: Size) -> Text {
  song = read_song(path, batch_size) catch songs.SongError(e) { return e.message() }
  "{song.parts.map(part => part.name)} {song.singers} {song.rules.size} {song.order} {song.lines}"
}

test "a file that's read in batches gives the same song, or the same mistake"
    with Fs, Disk, FileInfo, FileControl = system.FakeDisk.new() {
  ending = each(
    List<u8>(),
    copy "part Late C2 C3".bytes,
    copy "chords H".bytes,
    copy "part Late C3 C5 octave above Bass".bytes,
    copy "part Late C3 C5 octave above Nobody".bytes,
    concat(["chords H\n", "part Late"]),
    concat(["part Late\n", evening[300..], [0xff]]),
  )
  io.save("song", concat([evening, ending]))
  expect read_outcome("song", each(1, 50, 400)) == read_outcome("song", 1 << 20)
}
