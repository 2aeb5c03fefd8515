import cli
import io
import system
import ./arrangements
import ./moves
import ./reading
import ./report
import ./search
import ./songs

// Deals each chord's notes among a choir's parts, and prints the smoothest lines that your own
// preferences allow. A song file looks like this:
//
//     part Soprano C4 A5
//     part Alto G3 D5
//     part Bass E2 C4
//     forbid crossing
//     forbid leaps over 7 in Alto
//     charge 5 for upper gaps over 12
//     reward 2 for parallel thirds
//     chords  F  Bb  F/C C7
//     Soprano A4 Bb4 .   G4
data Options {
  song: cli.FileOrDash?,  // the song file, or else standard input
}

Options is cli.Cli { song as "SONG" }

table Failure | exit_code: u8 {
  unreachable | 1
  bad_song    | 2
  lost_output | 3
}

fn complain(failure: Failure, message: Str) -> u8 {
  io.report(failure.exit_code, "voicer: {system.unquoted_line(message)}")
}

// A file that's longer than `batch_size` is read about that much at a time, to save memory.
fn read_song(path: Path?, batch_size: Size = 512 * 1024) -> songs.Song {
  var input = io.reader_or_stdin(path)
  if (input.size() else 0) <= batch_size { return reading.parse(input.read_all()) }

  start = input.position()
  reading.read(visit => {
    _ = input.seek(start)
    var wanted = batch_size
    while input.fill(wanted) >= wanted {
      if input.buffered().find_last_bytes(reading.joint) is some(at) {
        visit(input.buffered()[..at + 1])
        input.skip(at + 1)
        wanted = batch_size
      } else {
        wanted = 2 * input.buffered().size
      }
    }

    visit(input.buffered())
  })
}

fn main() -> u8 {
  options = cli.read<Options>("voicer") catch e { return cli.report(e) }
  song = read_song(options.song?.path()) catch e {
    return match e {
      io.Error(problem) => complain(:bad_song, problem.unquoted())
      reading.SongError(mistake) => complain(:bad_song, mistake.message())
    }
  }

  arrangement = arrangements.arrange(song) catch e {
    return match e {
      search.Unreachable(chord) => complain(:unreachable, report.unreachable_text(song, chord))
      moves.TooCostly(_) => complain(
        :bad_song,
        "the points are too high to add up over so long a song. Scale them down",
      )
    }
  }

  report.print(song, arrangement, lines => io.write_stdout(lines)) catch e {
    return complain(:lost_output, "the output is incomplete: {e.reason}")
  }

  0
}
